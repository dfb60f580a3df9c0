import scan
import traced { Region }

import ./helpers { blame, item_blames }

test "a piece of a file has its line and column" {
  rows =
    traced.read_text("pets.txt", "Rex,4\r\nMüsli,x\r\n").split("\r\n").map(row => row.split(","))
  expect item_blames(rows) == "pets.txt:1:1; pets.txt:2:1; pets.txt:3:1"
  expect rows.locate("[1][1]")[0].region == Region { start: 14, end: 15, line: 2, column: 7 }
}

test "an empty file has a place too" { expect blame(traced.read_text("empty", "")) == "empty:1:1" }

test "a byte order mark takes no column" {
  words = traced.read_text("f", "\u{feff}a b\nc d").split(" ")
  expect item_blames(words) == "f:1:1; f:1:3; f:2:3"
}

test "positions agree with counting from the top, across many blocks" {
  text = each("é😀 ".repeat(300), "ab\né ".repeat(300), " ".repeat(512))
  for word in traced.read_text("f", text).split(" ").items() {
    region = try word.locations()[0].region
    expect text[region.start..region.end] == word.text()
    expect scan.position(text, region.start)
      == scan.Position { line: region.line, column: region.column }
  }
}
