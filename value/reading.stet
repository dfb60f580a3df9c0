// Inputs that are read from text, so that their locations have lines and columns.

part of traced

// Starts tracing a whole file as one text, for you to split. A byte order mark at its very start
// isn't part of that text, though a region's bytes still count it.
pub fn read_text(name: Str, text: Str) -> Value {
  claim result.is_typed_at(name, [])
  claim result.text() == if text.starts_with("\u{feff}") { text[3..] } else { text }

  start = content_start(text)
  trace_input(name, json.from_text(text[start..]), Source.of_text(text, start))
}

// This is as deep as std's parser can go.
const max_json_depth = 10_000

// Starts tracing a JSON text. A repeated name is refused, since one of its values would be lost.
pub fn read_json(name: Str, text: Str) -> Value fails Error {
  claim if succeeds { result.is_typed_at(name, []) }

  // std doesn't say where a repeated name is, so those are left to json_spans.
  options = json.Options { max_depth: max_json_depth, allow_duplicates: true }
  tree = json.parse_with(text, options).tree() catch e {
    range = e.offset.map(at => Range { start: at, end: at })
    fail unreadable(name, text, range, :not_json("{e.reason}"))
  }

  spans = json_spans.find(text) catch e {
    fail unreadable(name, text, e.range, :name_taken(e.name))
  }

  trace_input(name, tree, Source.new(text, spans))
}

// Starts tracing a spreadsheet's CSV export, as a list of rows in which every cell is a text. Each
// row after the header is a record with the header's names, or with no header, a list of its cells.
// A repeated name is refused, as is a cell that has a text but no name, since a cell would be lost.
pub fn read_csv(
  name: Str,
  text: Str,
  separator: Separator = :comma,
  has_header: Bool = true,
) -> Value fails Error {
  claim if succeeds { result.is_typed_at(name, []) }

  cells = Sheet.read(text, separator, has_header) catch e {
    fail unreadable(name, text, e.range, :not_csv(e.fault))
  }

  tree = cells.tree()
  trace_input(name, tree, Source.new(text, cells.into_spans()))
}

fn unreadable(name: Str, text: Str, range: Range?, take problem: Problem) -> Error {
  region = range.map(part => Source.new(text, []).region(part))
  Error { problem, locations: [Location { input: name, path: [], region }] }
}
