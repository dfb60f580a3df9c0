import unicode

test plain_name {
  "\tUnit -_ Price " => "unit_price"
  "_ID_"             => "id"
  "No. (€)"          => "no._(€)"
  "firstName"        => "firstname"
  "ÉTÉ 2"            => "été_2"
  "ÉTÉ\u{a0}2"       => "été_2"
  ""                 => ""
  " - "              => " - "
  "__"               => "__"
  "ΟΔΟΣ İL"          => "οδοσ_il"
  "A–B\u{200b}C"     => "a–b\u{200b}c"  // A dash isn't a hyphen, nor a zero-width space whitespace.
}

// The rule as it's worded, in one pass for each of its clauses.
fn slow_plain_name(name: Str) -> Text {
  var marked = name.char_list()
    .map(char => if char == '-' or unicode.trim("{char}").is_empty() { "_" } else { "{char}" })
    .join("")

  while marked.contains("__") { marked = marked.replace("__", "_") }
  lower = unicode.lower_simple(marked.trim_prefix("_").trim_suffix("_"))
  if lower.is_empty() { name } else { lower }
}

fn check(name: Str) {
  plain = plain_name(name)
  expect plain == slow_plain_name(name)
  expect plain_name(plain) == plain
}

test "a drawn name is made plain by the rule, and then stays so" (name: Text) { check(name) }

test "so is every short name" {
  var names: List<Text> = [""]
  for _ in 0..5 {
    names = names.flat_map(name => ["a", "É", " ", "\u{a0}", "-", "_"].map(next => name + next))
    for name in names { check(name) }
  }
}

test "so is a name with any character in it" {
  for code in 0..0x11_0000 {
    if Char.of(u32(code)) is some(char) { check("A{char}b") }
  }
}

// The proof that a second step changes nothing assumes this.
test "every character's lower case is stable" {
  for code in 0..0x11_0000 {
    if Char.of(u32(code)) is some(char) {
      expect is_gap(char) or is_stable(unicode.lower_char(char))
    }
  }
}
