import json
import scan
import traced { Location, Range, Region }

import ./helpers { blame, item_blames, refusal, shown, tree }

test "a piece of a file has its line and column" {
  rows =
    traced.read_text("pets.txt", "Rex,4\r\nMüsli,x\r\n").split("\r\n").map(row => row.split(","))
  expect item_blames(rows) == "pets.txt:1:1; pets.txt:2:1; pets.txt:3:1"
  expect rows.locate("[1][1]")[0].region == Region { start: 14, end: 15, line: 2, column: 7 }
}

test "an empty file has a place too" { expect blame(traced.read_text("empty", "")) == "empty:1:1" }

test "a byte order mark takes no column" {
  words = traced.read_text("f", "\u{feff}a b\nc d").split(" ")
  expect item_blames(words) == "f:1:1; f:1:3; f:2:3"
}

// A location on the first line of the text file "f".
fn on_first_line(range: Range?, excerpt: Str, start: Size, end: Size, column: Int) -> Location {
  Location { input: "f", path: [], range, excerpt, region: Region { start, end, line: 1, column } }
}

test "a file's byte order mark isn't part of its first cell" {
  row = traced.read_text("f", "\u{feff}12,7")
  numbers = row.split(",").map(cell => cell.to_number())
  expect row.text() == "12,7" and numbers.tree() == tree("[12, 7]")
  expect row.locations() == [on_first_line(none, "12,7", 3, 7, column: 1)]
  expect numbers.locate("[0]") == [on_first_line(Range { start: 0, end: 2 }, "12", 3, 5, column: 1)]
  expect numbers.locate("[1]") == [on_first_line(Range { start: 3, end: 4 }, "7", 6, 7, column: 4)]
}

test "an empty file or first cell is just after the byte order mark" {
  empty = traced.read_text("f", "\u{feff}")
  expect empty.text() == "" and empty.locations() == [on_first_line(none, "", 3, 3, column: 1)]

  cells = traced.read_text("f", "\u{feff},7").split(",")
  expect cells.tree() == tree(`["", "7"]`)
  expect cells.locate("[0]") == [on_first_line(Range { start: 0, end: 0 }, "", 3, 3, column: 1)]
}

test "any other U+FEFF is an ordinary character" {
  twice = traced.read_text("f", "\u{feff}\u{feff}a")
  expect twice.text() == "\u{feff}a"
  expect twice.locate_range("", 3, 4)
    == [on_first_line(Range { start: 3, end: 4 }, "a", 6, 7, column: 2)]

  expect traced.read_text("f", "a\n\u{feff}b").text() == "a\n\u{feff}b"
  expect traced.input("f", json.from_text("\u{feff}a")).text() == "\u{feff}a"
  expect traced.constant_text("\u{feff}a").text() == "\u{feff}a"
}

table Written | text: Str {
  letter      | "a"
  accent      | "é"
  line_end    | "\r\n"
  mark        | "\u{feff}"
}

type Contents = List<Written> where it.size <= 10

// The padding puts what's drawn at the start of the file, or across the end of its first block.
test "a file is read as an editor shows it, and each range is found there" (contents: Contents) {
  visible = " ".repeat(each(0, 250)) + contents.map(written => written.text).join("")
  hidden = if visible.starts_with("\u{feff}") { "\u{feff}" } else { each("", "\u{feff}") }
  file = traced.read_text("f", "{hidden}{visible}")
  expect file.text() == visible

  for start in 0..=visible.size {
    before = visible.slice(0, start) else continue
    lines = before.split('\n').list()
    for end in [start, start + 1, start + 2, start + 3, visible.size] {
      excerpt = visible.slice(start, end) else continue
      range: Range? = if excerpt == visible { none } else { Range { start, end } }
      region = Region {
        start: hidden.size + start,
        end: hidden.size + end,
        line: lines.size,
        column: lines[lines.size - 1].char_count() + 1,
      }

      expect file.locate_range("", start, end)
        == [Location { input: "f", path: [], range, excerpt, region }]
    }
  }
}

test "positions agree with counting from the top, across many blocks" {
  text = each("é😀 ".repeat(300), "ab\né ".repeat(300), " ".repeat(512))
  for word in traced.read_text("f", text).split(" ").items() {
    region = try word.locations()[0].region
    expect text[region.start..region.end] == word.text()
    expect scan.position(text, region.start)
      == scan.Position { line: region.line, column: region.column }
  }
}

const party = """
  \{
    "host": "Ann Lee",
    "guests": [\{"age": -1.5e3}, [], null]
  }
  """

// Returns the source text of the first location.
fn written(source: Str, locations: [Location]) -> Text {
  region = locations[0].region else panic("an input that was read has regions")
  source[region.start..region.end]
}

test "each value of a JSON file is found where it's written" {
  (path, expected, text) = each(
    ("host", "party.json:2:11: host", `"Ann Lee"`),
    ("guests[0]", "party.json:3:14: guests[0]", `{"age": -1.5e3}`),
    ("guests[0].age", "party.json:3:22: guests[0].age", "-1.5e3"),
    ("guests[1]", "party.json:3:31: guests[1]", "[]"),
    ("guests[2]", "party.json:3:35: guests[2]", "null"),
  )

  found = traced.read_json("party.json", party).locate(path)
  expect shown(found) == expected and written(party, found) == text
}

test "a stretch of a JSON string is found among its escapes" {
  source = `["\u00e9\n,\ud83d\ude00\\,\ud800\u0041,é\",x"]`
  pieces = traced.read_json("f", source).at("[0]").split(",")
  expect pieces.items().map(piece => written(source, piece.locations()))
    == [`\u00e9\n`, `\ud83d\ude00\\`, `\ud800\u0041`, `é\"`, "x"]
}

// Checks that each value, and each character of a text, is written where it's said to be.
fn check_regions(source: Str, value: traced.Value) {
  expect tree(written(source, value.locations())) == value.tree()
  match value.kind() {
    :list => for item in value.items() { check_regions(source, item) }
    :record => for _, field in value.fields() { check_regions(source, field) }
    :text => if value.text().char_count() > 1 {
      var start = 0
      for c in value.text().chars {
        found = value.locate_range("", start, start + c.utf8_size())
        expect json.unquote("\"{written(source, found)}\"") == "{c}"
        start += c.utf8_size()
      }
    }
    :null | :bool | :number => {}
  }
}

test "what's written at any value's region is that value" (sample: json.Sample, is_pretty: Bool) {
  compact = sample.tree().json()
  source = if is_pretty { "\u{feff}{json.pretty(compact)}\r\n" } else { compact }
  document = traced.read_json("f", source)
  expect document.tree() == sample.tree()
  check_regions(source, document)
}

test "damaged JSON is refused at a place in it, or else each value is found where it's written" {
  whole = `{"a": [1.5, "\u00e9\n", {}], "b": null}`
  at = each(0..whole.size)
  patch = each("", " ", "\"", "\\", ",", ":", "[", "]", "\{", "}", "a", "é", "\u{feff}")
  source = "{whole[..at]}{patch}{whole[at + each(0, 1)..]}"
  document = traced.read_json("f", source) catch e {
    expect json.Tree.read_json(source) is none or e.problem is :name_taken(_)
    expect e.locations is [only] and only.region is some(region) and region.end <= source.size
    return
  }

  check_regions(source, document)
}

test "a syntax error has its line and column" {
  expect refusal(() => traced.read_json("f", "[1,\n 2,]"))
    == "f:2:4: must be JSON, but has a syntax error at line 2, column 4"

  expect refusal(() => traced.read_json("f", "")) == "f:1:1: must be JSON, but is empty"
}

test "a byte order mark moves the bytes of an error in JSON, but not its line or column" {
  (source, start, line, column) =
    each(("", 0, 1, 1), ("[1,]", 3, 1, 4), ("[1,\n2,]", 6, 2, 3), (`{"a":1,"a":2}`, 7, 1, 8))
  mark = each("", "\u{feff}")
  expect traced.read_json("f", "{mark}{source}") fails traced.Error { locations: [only], .. }
    and only.region is some(region)
    and (region.start, region.line, region.column) == (mark.size + start, line, column)
}

test "a repeated name is refused at its second use, however it's spelled" {
  expect refusal(() => traced.read_json("f", `{"a": {"a": 1}, "\u0061": 2}`))
    == `f:1:17: there would be two fields named "a"`
}

test "the deepest JSON that std reads is traced, and anything deeper is refused" {
  deepest = "[".repeat(10_000) + "]".repeat(10_000)
  document = traced.read_json("f", deepest)
  expect document.tree().json() == deepest and blame(document) == "f:1:1"
  expect document.locate("[0]".repeat(9999))[0].region?.column == 10_000
  expect traced.read_json("f", "[{deepest}]") fails traced.Error { problem: :not_json(_), .. }
}
