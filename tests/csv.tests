import traced { CsvFault, Location, Range, Value }

import ./helpers { refusal, region_at, regions, tree }

const orders = "name,qty\r\n\"Lee, Bob\",x\r\n\r\nAnn,3\r\n"

test "each row after the header is a record, and an error in a cell has its line and column" {
  rows = traced.read_csv("o.csv", orders)
  expect rows.tree() == tree(`[{"name":"Lee, Bob","qty":"x"},{"name":"Ann","qty":"3"}]`)
  expect region_at(rows, "") == "0..33 at 1:1"
  expect region_at(rows, "[0]") == "10..22 at 2:1"
  expect region_at(rows, "[0].name") == "10..20 at 2:1"
  expect region_at(rows, "[1]") == "26..31 at 4:1"

  expect with_numbers(rows) fails traced.Error { problem: :not_a_number, locations }
    and regions(locations) == "21..22 at 2:12"
  expect refusal(() => with_numbers(rows)) == "o.csv:2:12: [0].qty: must be a number"
}

fn with_numbers(rows: Value) -> Value { rows.map(row => row.update("qty", qty => qty.to_number())) }

test "a piece of a cell is found after the rows are split and sorted" {
  rows = traced.read_csv("o.csv", orders)
    .map(row => row.split_field("name", ", ", into: ["last", "first"]))
    .sort_by(row => row.field("last").text())

  expect rows.locate("[1].first") is [first]
    and traced.format_path(first.path) == "[0].name"
    and first.range == Range { start: 5, end: 8 }
    and first.excerpt == "Bob"
    and regions([first]) == "16..19 at 2:7"

  expect rows.locate("[0].qty") is [qty]
    and traced.format_path(qty.path) == "[1].qty"
    and regions([qty]) == "30..31 at 4:5"
}

test "a range of a cell is found among its doubled quotes and line breaks" {
  rows = traced.read_csv("f", "note,n\n\"say \"\"hi\"\"\nnow\",7")
  expect rows.tree() == tree(`[{"note":"say \"hi\"\nnow","n":"7"}]`)
  expect region_at(rows, "[0].note") == "7..23 at 2:1"
  expect rows.locate_range("[0].note", 4, 8)[0].excerpt == `"hi"`
  expect regions(rows.locate_range("[0].note", 4, 8)) == "12..18 at 2:6"
  expect regions(rows.locate_range("[0].note", 5, 7)) == "14..16 at 2:8"
  expect regions(rows.locate_range("[0].note", 9, 12)) == "19..22 at 3:1"
  expect region_at(rows, "[0].n") == "24..25 at 3:6"
}

test "an empty cell has a place, and a missing one is blamed on its row" {
  rows = traced.read_csv("f", "a,b,c\n,\"\"\n")
  expect rows.tree() == tree(`[{"a":"","b":""}]`)

  joined = rows.at("[0]").join_fields(["a", "b"], each("", " "), into: "both")
  expect region_at(joined, "both") == "6..6 at 2:1; 7..9 at 2:2"
  expect rows.locate_nearest("[0].c") == rows.locate("[0]")
  expect region_at(rows, "[0]") == "6..9 at 2:1"
  expect rows.at("[0]").with_default("c", traced.constant_text("x")).locate("c").is_empty()
}

test "an empty cell with no name is left out" {
  rows = traced.read_csv("f", "a,,b,\n1,,2,\"\",\n")
  expect rows.tree() == tree(`[{"a":"1","b":"2"}]`)
  expect region_at(rows, "[0]") == "6..14 at 2:1" and region_at(rows, "[0].b") == "9..10 at 2:4"
}

test "a line that has anything on it isn't skipped" {
  rows = traced.read_csv("f", "a\n\n\"\"\n \n")
  expect rows.tree() == tree(`[{"a":""},{"a":" "}]`)
  expect region_at(rows, "[0].a") == "3..5 at 3:1" and region_at(rows, "[1].a") == "6..7 at 4:1"
  expect traced.read_csv("f", ",\n,").tree() == tree(`[{}]`)
}

test "names are compared exactly" {
  expect traced.read_csv("f", "a,A, a, \n1,2,3,4").tree()
    == tree(`[{"a":"1","A":"2"," a":"3"," ":"4"}]`)
}

test "with no header, each row is a list of its cells, just as they were typed" {
  (separator, between) = each((traced.Separator.semicolon, ";"), (traced.Separator.tab, "\t"))
  rows =
    traced.read_csv("f", "\u{feff}é{between}5\" nail{between}1,5\n x", separator, has_header: false)
  expect rows.tree() == tree(`[["é","5\" nail","1,5"],[" x"]]`)
  expect region_at(rows, "") == "3..20 at 1:1"
  expect region_at(rows, "[0][0]") == "3..5 at 1:1"
  expect region_at(rows, "[0][1]") == "6..13 at 1:3"
  expect region_at(rows, "[1][0]") == "18..20 at 2:1"
}

fn without_header(file: Str) -> Value { traced.read_csv("f", file, has_header: false) }

test "a whole cell's region has its quotes, and a piece's has just what was typed for it" {
  cell = without_header(`""",a,"`).at("[0][0]")
  expect cell.text() == `",a,` and region_at(cell, "") == "0..7 at 1:1"
  expect cell.split(",").items().map(piece => region_at(piece, ""))
    == ["1..3 at 1:2", "4..5 at 1:5", "6..6 at 1:7"]
}

test "any other quote is read as it was typed" {
  expect traced.read_csv("f", "a\t\"b\"", :tab, has_header: false).tree() == tree(`[["a","b"]]`)
  expect traced.read_csv("f", " \t\"b\"", :tab, has_header: false).tree() == tree(`[[" ","b"]]`)
  expect traced.read_csv("f", "Name, Size\nAnn, 5\" disk\n").at("[0]. Size").text() == ` 5" disk`
  expect traced.read_csv("f", "a\n\" \"\"x\"\"\"\n").at("[0].a").text() == ` "x"`
  expect without_header("\u{a0}\"a\"").at("[0][0]").text() == "\u{a0}\"a\""
}

test "an empty line is skipped, unless it's inside quotes" {
  rows = without_header("\r\n\n\"a\r\n\n\r\"\r\n\r\n,")
  expect rows.tree() == tree(`[["a\r\n\n\r"],["",""]]`)
  expect region_at(rows, "[0]") == "3..10 at 3:1" and region_at(rows, "[1][1]") == "15..15 at 7:2"
}

test "only the first byte order mark is left out" {
  expect without_header("\u{feff}\"a\"").tree() == tree(`[["a"]]`)
  expect without_header("\u{feff}\u{feff}\"a\"").tree() == tree(`[["\ufeff\"a\""]]`)
}

test "a file with no rows, or only a header, is an empty list" {
  expect traced.read_csv("f", each("", "\u{feff}", "\na,b\n")).tree() == tree("[]")
  expect without_header(each("", "\u{feff}", "\n\r\n")).tree() == tree("[]")
}

fn fault_of(file: Str) -> (CsvFault, Text)? {
  _ = traced.read_csv("f", file) catch e {
    expect e.locations is [Location { input: "f", path: [], range: none, excerpt: none, .. }]
    :not_csv(fault) = e.problem else fail e
    return (fault, regions(e.locations))
  }

  none
}

const space_before_quote = "a quoted cell must begin at its quote, so remove the space before it"

// If these were read as they're typed, Paris and TX would be in different columns.
const padded_short_row = "Name, City, Zip\nAnn, \"Paris, TX\"\n"
const padded_full_row = "Name, City, Zip\nAnn, \"Paris, TX\", 75460\n"

test fault_of {
  "a\n \t\"x\""         => (:space_before_quote, "4..5 at 2:3")
  "\u{feff} \""         => (:space_before_quote, "4..5 at 1:2")
  padded_short_row      => (:space_before_quote, "21..22 at 2:6")
  padded_full_row       => (:space_before_quote, "21..22 at 2:6")
  "\"Name\", \"Qty\"\n" => (:space_before_quote, "8..9 at 1:9")
  "a\n\"x\ny"           => (:unclosed_quote, "2..3 at 2:1")
  "\"x\r\"\""           => (:unclosed_quote, "0..1 at 1:1")
  "\u{feff}\""          => (:unclosed_quote, "3..4 at 1:1")
  "a\r1\r"              => (:lone_carriage_return, "1..2 at 1:2")
  "a\n\r\r\n"           => (:lone_carriage_return, "2..3 at 2:1")
  "\"x\"\rz"            => (:lone_carriage_return, "3..4 at 1:4")
  "\"x\"y\rz"           => (:text_after_quote, "3..4 at 1:4")
  "\"x\" ,\""           => (:text_after_quote, "3..4 at 1:4")
  "a\n1,\"x\"é"         => (:text_after_quote, "7..9 at 2:6")
  "a,b,\"a\"\n1,2,3,4"  => (:repeated_name("a"), "4..7 at 1:5")
  "a,b\nLee, Bob,3"     => (:unnamed_cell, "13..14 at 2:10")
  "a,,b\n1,x,2"         => (:unnamed_cell, "7..8 at 2:3")
  "a\n1,\" \""          => (:unnamed_cell, "4..7 at 2:3")
}

test "the first bad cell is told, and how it's written comes before its name" {
  expect fault_of("a,a,\"") == (:repeated_name("a"), "2..3 at 1:3")
  expect fault_of("a\n1,x,\"") == (:unnamed_cell, "4..5 at 2:3")
  expect fault_of("a,a\r") == (:lone_carriage_return, "3..4 at 1:4")
  expect fault_of("a\n1,x\r") == (:lone_carriage_return, "5..6 at 2:4")
}

test "a space before a quote comes before that cell's other faults" {
  expect fault_of(" \"a\rb") == (:space_before_quote, "1..2 at 1:2")
  expect fault_of("a\n1, \"x\"") == (:space_before_quote, "5..6 at 2:4")
  expect fault_of("\" \"\"a\", \"a") == (:space_before_quote, "8..9 at 1:9")
  expect fault_of("a,a, \"") == (:repeated_name("a"), "2..3 at 1:3")
}

test "a space before a quote is refused with another separator too, and with no header" {
  expect traced.read_csv("f", "a; \t\"b\"", :semicolon, has_header: false) fails traced.Error {
    problem,
    locations,
  }
    and "{problem}" == space_before_quote
    and regions(locations) == "4..5 at 1:5"
}

test "with no header, no cell is refused for its name" {
  expect without_header("a,b,\"a\"\n1,2,3,4").tree() == tree(`[["a","b","a"],["1","2","3","4"]]`)
  expect without_header("a,b\nLee, Bob,3").tree() == tree(`[["a","b"],["Lee"," Bob","3"]]`)
  expect without_header("a,,b\n1,x,2").tree() == tree(`[["a","","b"],["1","x","2"]]`)
}

fn message_for(file: Str) -> Text { refusal(() => traced.read_csv("f", file)) }

test message_for {
  padded_short_row      => "f:2:6: {space_before_quote}"
  padded_full_row       => "f:2:6: {space_before_quote}"
  "\"Name\", \"Qty\"\n" => "f:1:9: {space_before_quote}"
  "\"a"                 => "f:1:1: this quote is never closed, so add one at the end of its cell"
  "a\r"                 => "f:1:2: a carriage return must be followed by a line feed, or be in quotes"
  `"a"b`                => "f:1:4: a cell must end at its closing quote, so double any quote inside it"
  "a,a"                 => `f:1:3: another column is named "a", so rename one of them`
  "a\n1,2"              => "f:2:3: this cell's column needs a name in the header, or a cell before it needs quotes"
}
