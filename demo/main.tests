import system { FakeLog, FakeStdout }

test "each complaint points at what was typed" {
  var stdout = FakeStdout.new()
  code = with Console = edit stdout, Log = FakeLog.new() { main() }
  expect code == 0
  expect stdout.out.utf8_lossy().lines() == [
    "[0].meals[1] isn't on the menu",
    "  guests.json:4:66: [2].meals: stake",
    "[1].email isn't an address",
    "  guests.json:2:33: [0].mail: zoe.example.com",
    "[2].badge won't fit on a badge",
    "  guests.json:5:13: [3].name: Max",
    "  guests.json:5:17: [3].name: de Mol-Brinkerhoff",
    "[0].table isn't a table's number",
    "  The program supplied that.",
  ]
}
