[
  {"name": "Zoë Young", "mail": "zoe.example.com", "meals": "soup, fish"},
  {"name": "Bob Gone", "mail": "nonsense", "meals": "", "cancelled": true},
  {"name": "Ann Lee", "mail": "ann@example.com", "meals": "fish, stake, cake"},
  {"name": "Max de Mol-Brinkerhoff", "mail": "max@example.com", "meals": "cake"}
]
