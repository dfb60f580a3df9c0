// Reads a spreadsheet's CSV export, and finds where each row and cell is written, which Stet's csv
// package doesn't say.

import json

import ./origin { Range }
import ./source { Anchor, Span, content_start }

pub table Separator | byte: u8 {
  comma             | ','
  semicolon         | ';'
  tab               | '\t'
}

pub type Fault =
  | unclosed_quote
  | lone_carriage_return
  | text_after_quote
  | repeated_name(Text)
  | unnamed_cell

pub Fault is Shown {
  fn text(self) -> Text {
    match self {
      :unclosed_quote => "this quote is never closed, so add one at the end of its cell"
      :lone_carriage_return => "a carriage return must be followed by a line feed, or be in quotes"
      :text_after_quote => "a cell must end at its closing quote, so double any quote inside it"
      :repeated_name(name) => "another column is named {json.quote(name)}, so rename one of them"
      :unnamed_cell =>
        "this cell's column needs a name in the header, or a cell before it needs quotes"
    }
  }
}

pub data Refusal { fault: Fault, range: Range }

pub type Sheet { header: Row?, rows: List<Row>, range: Range }

type Row { cells: List<Cell>, range: Range }
type Cell { text: Text, span: Span }

pub fn Sheet.read(file: Str, separator: Separator, has_header: Bool) -> Sheet fails Refusal {
  range = Range { start: content_start(file), end: file.size }
  var header: Row? = none, rows = List<Row>(), at = skip_line_endings(file, range.start)
  if has_header and at < file.size {
    row = read_header(file, at, separator)
    at = skip_line_endings(file, row.range.end)
    header = row
  }

  while at < file.size {
    row = read_row(file, at, separator, (column, cell) => {
      if not is_kept(column, header) and not cell.text.is_empty() {
        fail Refusal { fault: :unnamed_cell, range: cell.span.range }
      }
    })

    at = skip_line_endings(file, row.range.end)
    rows.push(row)
  }

  Sheet { header, rows, range }
}

// If there's a header, a column with no name in it is left out.
fn is_kept(column: Size, header: Row?) -> Bool {
  names = header else return true
  names.cells.get(column) is some(name) and not name.text.is_empty()
}

// Returns the list of rows, each of which is a record if there's a header.
pub fn Sheet.tree(self) -> json.Tree { :list(@rows.map(row => row.tree(@header))) }

fn Row.tree(self, header: Row?) -> json.Tree {
  names = header else return :list(@cells.map(cell => json.from_text(cell.text)))
  var members = List<(Str, json.Tree)>()
  for column, cell in @cells {
    if is_kept(column, header) { members.push((names.cells[column].text, :text(cell.text))) }
  }

  json.from_members(members)
}

// Returns a span for each value of the tree, in the order that they start.
pub fn Sheet.into_spans(take self) -> List<Span> {
  var spans: List<Span> = [Span { range: @range }]
  for row in take @rows {
    spans.push(Span { range: row.range })
    for column, cell in take row.cells {
      if is_kept(column, @header) { spans.push(cell.span) }
    }
  }

  spans
}

fn read_header(file: Str, start: Size, separator: Separator) -> Row fails Refusal {
  var names = Set<Text>()
  read_row(file, start, separator, (_, cell) => {
    if names.has(cell.text) {
      fail Refusal { fault: :repeated_name(cell.text), range: cell.span.range }
    }

    if not cell.text.is_empty() { names.add(cell.text) }
  })
}

// Each cell is checked, with its column, before the next is read, so the first bad one is told.
fn read_row(
  file: Str,
  start: Size,
  separator: Separator,
  check_cell: fn(Size, Cell) fails Refusal,
) -> Row fails Refusal {
  var cells = List<Cell>(), at = start
  loop {
    cell = read_cell(file, at, separator)
    check_cell(cells.size, cell)
    end = cell.span.range.end
    cells.push(cell)
    if file.get(end) != separator.byte { return Row { cells, range: Range { start, end } } }
    at = end + 1
  }
}

// Fails unless a separator or the row's end comes after the cell.
fn read_cell(file: Str, start: Size, separator: Separator) -> Cell fails Refusal {
  cell = if file.get(start) == '"' {
    quoted_cell(file, start)
  } else {
    plain_cell(file, start, separator)
  }

  end = cell.span.range.end
  if end == file.size or file[end] == separator.byte or line_ending_size(file, end) is not none {
    return cell
  }

  (next, size) = file.bytes.decode_char(end) else panic("a cell ends between two characters")
  fault: Fault = if next == '\r' { :lone_carriage_return } else { :text_after_quote }
  fail Refusal { fault, range: Range { start: end, end: end + size } }
}

fn plain_cell(file: Str, start: Size, separator: Separator) -> Cell {
  rest = file.bytes[start..]
  size = rest.find_where(byte => byte == separator.byte or byte is '\r' | '\n') else rest.size
  range = Range { start, end: start + size }
  anchor = Anchor { in_text: 0, in_source: start }
  Cell { text: file[start..range.end], span: Span { range, anchors: [anchor] } }
}

// There's an anchor after the opening quote, and one after each doubled quote.
fn quoted_cell(file: Str, start: Size) -> Cell fails Refusal {
  var text = "", anchors = List<Anchor>(), at = start + 1
  loop {
    anchors.push(Anchor { in_text: text.size, in_source: at })
    size = file.bytes[at..].find('"')
      else fail Refusal { fault: :unclosed_quote, range: Range { start, end: start + 1 } }

    text.add(file[at..at + size])
    end = at + size + 1
    if file.get(end) != '"' {
      return Cell { text, span: Span { range: Range { start, end }, anchors } }
    }

    text.push('"')
    at = end + 1
  }
}

// Returns where the next row starts, or else the file's size.
fn skip_line_endings(file: Str, start: Size) -> Size {
  var at = start
  while line_ending_size(file, at) is some(size) { at += size }
  at
}

fn line_ending_size(file: Str, at: Size) -> Size? {
  match file.bytes[at..] {
    ['\n', ..] => 1
    ['\r', '\n', ..] => 2
    else => none
  }
}
