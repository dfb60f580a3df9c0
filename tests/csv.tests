import traced { CsvFault, Location, Range, Value }

import ./helpers { refusal, tree }

// Shows each region as its bytes, line and column.
fn regions(locations: [Location]) -> Text {
  locations
    .map(location => {
      region = location.region else panic("an input that was read has regions")
      "{region.start}..{region.end} at {region.line}:{region.column}"
    })
    .join("; ")
}

fn region_at(value: Value, path: Str) -> Text { regions(value.locate(path)) }

test "with no header, each row is a list of its cells, just as they were typed" {
  (separator, between) = each((traced.Separator.semicolon, ";"), (traced.Separator.tab, "\t"))
  rows = traced.read_csv("f", "\u{feff}é{between}5\" nail{between}1,5\n x", separator)
  expect rows.tree() == tree(`[["é","5\" nail","1,5"],[" x"]]`)
  expect region_at(rows, "") == "3..20 at 1:1"
  expect region_at(rows, "[0][0]") == "3..5 at 1:1"
  expect region_at(rows, "[0][1]") == "6..13 at 1:3"
  expect region_at(rows, "[1][0]") == "18..20 at 2:1"
}

test "a whole cell's region has its quotes, and a piece's has just what was typed for it" {
  cell = traced.read_csv("f", `""",a,"`).at("[0][0]")
  expect cell.text() == `",a,` and region_at(cell, "") == "0..7 at 1:1"
  expect cell.split(",").items().map(piece => region_at(piece, ""))
    == ["1..3 at 1:2", "4..5 at 1:5", "6..6 at 1:7"]
}

test "an empty line is skipped, unless it's inside quotes" {
  rows = traced.read_csv("f", "\r\n\n\"a\r\n\n\r\"\r\n\r\n,")
  expect rows.tree() == tree(`[["a\r\n\n\r"],["",""]]`)
  expect region_at(rows, "[0]") == "3..10 at 3:1" and region_at(rows, "[1][1]") == "15..15 at 7:2"
}

test "only the first byte order mark is left out" {
  expect traced.read_csv("f", "\u{feff}\"a\"").tree() == tree(`[["a"]]`)
  expect traced.read_csv("f", "\u{feff}\u{feff}\"a\"").tree() == tree(`[["\ufeff\"a\""]]`)
}

test "a file with no rows is an empty list" {
  expect traced.read_csv("f", each("", "\u{feff}", "\n\r\n")).tree() == tree("[]")
}

fn fault_of(file: Str) -> (CsvFault, Text)? {
  _ = traced.read_csv("f", file) catch e {
    expect e.locations is [Location { input: "f", path: [], range: none, excerpt: none, .. }]
    :not_csv(fault) = e.problem else fail e
    return (fault, regions(e.locations))
  }

  none
}

test fault_of {
  "a\n\"x\ny"   => (:unclosed_quote, "2..3 at 2:1")
  "\"x\r\"\""   => (:unclosed_quote, "0..1 at 1:1")
  "\u{feff}\""  => (:unclosed_quote, "3..4 at 1:1")
  "a\r1\r"      => (:lone_carriage_return, "1..2 at 1:2")
  "a\n\r\r\n"   => (:lone_carriage_return, "2..3 at 2:1")
  "\"x\"\rz"    => (:lone_carriage_return, "3..4 at 1:4")
  "\"x\"y\rz"   => (:text_after_quote, "3..4 at 1:4")
  "\"x\" ,\""   => (:text_after_quote, "3..4 at 1:4")
  "a\n1,\"x\"é" => (:text_after_quote, "7..9 at 2:6")
}

fn message_for(file: Str) -> Text { refusal(() => traced.read_csv("f", file)) }

test message_for {
  "\"a"  => "f:1:1: this quote is never closed, so add one at the end of its cell"
  "a\r"  => "f:1:2: a carriage return must be followed by a line feed, or be in quotes"
  `"a"b` => "f:1:4: a cell must end at its closing quote, so double any quote inside it"
}
