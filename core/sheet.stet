// Reads a spreadsheet's CSV export, and finds where each row and cell is written, which Stet's csv
// package doesn't say.

import json

import ./origin { Range }
import ./source { Anchor, Source, Span, content_start, maps }

pub table Separator | byte: u8 {
  comma             | ','
  semicolon         | ';'
  tab               | '\t'
}

pub type Fault =
  | space_before_quote
  | unclosed_quote
  | lone_carriage_return
  | text_after_quote
  | repeated_name(Text)
  | unnamed_cell

pub Fault is Shown {
  fn text(self) -> Text {
    match self {
      :space_before_quote => "a quoted cell must begin at its quote, so remove the space before it"
      :unclosed_quote => "this quote is never closed, so add one at the end of its cell"
      :lone_carriage_return => "a carriage return must be followed by a line feed, or be in quotes"
      :text_after_quote => "a cell must end at its closing quote, so double any quote inside it"
      :repeated_name(name) => "another column is named {json.quote(name)}, so rename one of them"
      :unnamed_cell =>
        "this cell's column needs a name in the header, or a cell before it needs quotes"
    }
  }
}

pub data Refusal { fault: Fault, range: Range }

pub type Sheet { header: Row?, rows: List<Row>, range: Range }

type Row { cells: List<Cell>, range: Range }
type Cell { text: Text, span: Span }

pub fn Sheet.read(file: Str, separator: Separator, has_header: Bool) -> Sheet fails Refusal {
  claim if succeeds { result.is_written_in(file, separator) }

  // A cell that's left out is empty.
  claim if succeeds and result.header is some(names) {
    names.has_distinct_names() and every row in result.rows { row.is_named_by(names) }
  }

  range = Range { start: content_start(file), end: file.size }
  var header: Row? = none, rows = List<Row>(), at = skip_line_endings(file, range.start)
  if has_header and at < file.size {
    row = read_header(file, at, separator)
    at = skip_line_endings(file, row.range.end)
    header = row
  }

  while at < file.size {
    row = read_row(file, at, separator, header)
    at = skip_line_endings(file, row.range.end)
    rows.push(row)
  }

  Sheet { header, rows, range }
}

// If there's a header, a column with no name in it is left out.
fn is_kept(column: Size, header: Row?) -> Bool {
  names = header else return true
  names.cells.get(column) is some(name) and not name.text.is_empty()
}

// Returns the list of rows, each of which is a record if there's a header.
pub fn Sheet.tree(self) -> json.Tree { :list(@rows.map(row => row.tree(@header))) }

fn Row.tree(self, header: Row?) -> json.Tree {
  // Whatever was typed in a cell is in that cell's own column.
  claim if header is none {
    result is :list(items)
      and items.size == @cells.size
      and every i, cell in @cells { items[i] == :text(cell.text) }
  }

  claim if header is some(names) and names.has_distinct_names() and @is_named_by(names) {
    every i, cell in @cells {
      cell.text.is_empty() or result.member_named(names.cells[i].text) == :text(cell.text)
    }
  }

  names = header else return :list(@cells.map(cell => json.from_text(cell.text)))
  var members = List<(Str, json.Tree)>()
  for column, cell in @cells {
    invariant if names.has_distinct_names() {
      every i in 0..column {
        not is_kept(i, header)
          or json.last_value_of(members, names.cells[i].text) == :text(@cells[i].text)
      }
    }

    if is_kept(column, header) { members.push((names.cells[column].text, :text(cell.text))) }
  }

  json.from_members(members)
}

// Returns a span for each value of the tree, in the order that they start.
pub fn Sheet.into_spans(take self) -> List<Span> {
  var spans: List<Span> = [Span { range: @range }]
  for row in take @rows {
    spans.push(Span { range: row.range })
    for column, cell in take row.cells {
      if is_kept(column, @header) { spans.push(cell.span) }
    }
  }

  spans
}

fn read_header(file: Str, start: Size, separator: Separator) -> Row fails Refusal {
  claim if succeeds {
    result.range.start == start and result.is_written_in(file, separator)
  }

  claim if succeeds { result.has_distinct_names() }

  var row = Row.starting_at(start), names = Set<Text>()
  while row.next_cell(file, separator) is some(cell) {
    invariant row.range.start == start and row.is_begun_in(file, separator)
    invariant every earlier in row.cells { earlier.text.is_empty() or names.has(earlier.text) }

    if names.has(cell.text) {
      fail Refusal { fault: :repeated_name(cell.text), range: cell.span.range }
    }

    if not cell.text.is_empty() { names.add(cell.text) }
    row.push(cell)
  }

  row
}

fn read_row(file: Str, start: Size, separator: Separator, header: Row?) -> Row fails Refusal {
  claim if succeeds {
    result.range.start == start and result.is_written_in(file, separator)
  }

  claim if succeeds and header is some(names) { result.is_named_by(names) }

  var row = Row.starting_at(start)
  while row.next_cell(file, separator) is some(cell) {
    invariant row.range.start == start and row.is_begun_in(file, separator)

    if not is_kept(row.cells.size, header) and not cell.text.is_empty() {
      fail Refusal { fault: :unnamed_cell, range: cell.span.range }
    }

    row.push(cell)
  }

  row
}

fn Row.starting_at(start: Size) -> Row { Row { cells: [], range: Range { start, end: start } } }

// Returns none at the row's end. Callers check each cell before they read the next, so that the
// first bad one is told.
fn Row.next_cell(self, file: Str, separator: Separator) -> Cell? fails Refusal {
  if @cells.is_empty() { return read_cell(file, @range.start, separator) }
  if file.get(@range.end) != separator.byte { return none }
  read_cell(file, @range.end + 1, separator)
}

fn Row.push(edit self, take cell: Cell) {
  @range.end = cell.span.range.end
  @cells.push(cell)
}

// Fails unless a separator or the row's end comes after the cell.
fn read_cell(file: Str, start: Size, separator: Separator) -> Cell fails Refusal {
  claim if succeeds {
    result.span.range.start == start and result.is_written_in(file, separator)
  }

  claim if succeeds {
    file.get(result.span.range.end) == separator.byte or ends_row(file, result.span.range.end)
  }

  cell = if file.get(start) == '"' {
    quoted_cell(file, start)
  } else {
    plain_cell(file, start, separator)
  }

  end = cell.span.range.end
  if end == file.size or file[end] == separator.byte or line_ending_size(file, end) is not none {
    return cell
  }

  (next, size) = file.bytes.decode_char(end) else panic("a cell ends between two characters")
  fault: Fault = if next == '\r' { :lone_carriage_return } else { :text_after_quote }
  fail Refusal { fault, range: Range { start: end, end: end + size } }
}

// A quote after only spaces or tabs may or may not be meant to open the cell. Either guess could
// put a part of it in another column.
fn plain_cell(file: Str, start: Size, separator: Separator) -> Cell fails Refusal {
  rest = file.bytes[start..]
  size = rest.find_where(byte => byte == separator.byte or byte is '\r' | '\n') else rest.size
  if rest[..size].find_where(byte => byte is not ' ' | '\t') is some(at) and rest[at] == '"' {
    fail Refusal {
      fault: :space_before_quote,
      range: Range { start: start + at, end: start + at + 1 },
    }
  }

  range = Range { start, end: start + size }
  anchor = Anchor { in_text: 0, in_source: start }
  Cell { text: file[start..range.end], span: Span { range, anchors: [anchor] } }
}

// There's an anchor after the opening quote, and one after each doubled quote.
fn quoted_cell(file: Str, start: Size) -> Cell fails Refusal {
  proved require file.get(start) == '"'

  claim if succeeds {
    result.span.range.start == start and result.is_quoted_in(file)
  }

  var text = "", anchors = List<Anchor>(), at = start + 1
  loop {
    invariant start < at <= file.size and file.bytes[start + 1..at] == doubled(text.bytes)
    invariant every anchor in anchors { anchor.in_text < text.size }

    anchors.push(Anchor { in_text: text.size, in_source: at })
    size = file.bytes[at..].find('"')
      else fail Refusal { fault: :unclosed_quote, range: Range { start, end: start + 1 } }

    text.add(file[at..at + size])

    // What was just added has no quote, so it moves in step with the last anchor.
    prove every i in 0..=text.size { maps(anchors, i, start + 1 + doubled(text.bytes[..i]).size) }

    end = at + size + 1
    if file.get(end) != '"' {
      return Cell { text, span: Span { range: Range { start, end }, anchors } }
    }

    text.push('"')
    at = end + 1
  }
}

// Returns where the next row starts, or else the file's size.
fn skip_line_endings(file: Str, start: Size) -> Size {
  claim is_line_endings(file, start, result)
  claim result == file.size or not ends_row(file, result)

  var at = start
  while line_ending_size(file, at) is some(size) { at += size }
  at
}

fn line_ending_size(file: Str, at: Size) -> Size? {
  match file.bytes[at..] {
    ['\n', ..] => 1
    ['\r', '\n', ..] => 2
    else => none
  }
}

// The claims above are written in terms of these definitions, which are never compiled.

// Whether the range is just the header and the rows, in order, with only line endings around them.
spec fn Sheet.is_written_in(self, file: [u8], separator: Separator) -> Bool {
  @range.end == file.size and match @header {
    none => are_rows(file, @range.start, file.size, @rows, separator)
    some(header) => is_line_endings(file, @range.start, header.range.start)
      and header.is_written_in(file, separator)
      and are_rows(file, header.range.end, file.size, @rows, separator)
  }
}

spec fn are_rows(file: [u8], start: Int, end: Int, rows: [Row], separator: Separator) -> Bool {
  is_line_endings(file, rows.last()?.range.end else start, end) and every i, row in rows {
    row.is_written_in(file, separator)
      and is_line_endings(file, if i == 0 { start } else { rows[i - 1].range.end }, row.range.start)
  }
}

spec fn is_line_endings(file: [u8], start: Int, end: Int) -> Bool {
  0 <= start <= end <= file.size and every at in start..end { ends_row(file, at) }
}

spec fn ends_row(file: [u8], at: Int) -> Bool {
  at == file.size or file.get(at) == '\n' or (file.get(at) == '\r' and file.get(at + 1) == '\n')
}

// Whether the range is just the cells, with a separator between each two, up to the end of a line.
spec fn Row.is_written_in(self, file: [u8], separator: Separator) -> Bool {
  are_cells(file, @range.start, @cells, separator)
    and @cells.last()?.span.range.end == @range.end
    and ends_row(file, @range.end)
}

// The same for a row that may have more cells to come.
spec fn Row.is_begun_in(self, file: [u8], separator: Separator) -> Bool {
  last = @cells.last() else return true
  are_cells(file, @range.start, @cells, separator)
    and last.span.range.end == @range.end
    and (ends_row(file, @range.end) or file.get(@range.end) == separator.byte)
}

spec fn are_cells(file: [u8], start: Int, cells: [Cell], separator: Separator) -> Bool {
  every i, cell in cells {
    cell.is_written_in(file, separator)
      and cell.span.range.start == (if i == 0 { start } else { cells[i - 1].span.range.end + 1 })
      and (i == 0 or file.get(cells[i - 1].span.range.end) == separator.byte)
  }
}

spec fn Row.has_distinct_names(self) -> Bool {
  every i, cell in @cells {
    cell.text.is_empty() or every j in 0..i { @cells[j].text != cell.text }
  }
}

spec fn Row.is_named_by(self, header: Row) -> Bool {
  every i, cell in @cells {
    cell.text.is_empty() or (i < header.cells.size and not header.cells[i].text.is_empty())
  }
}

spec fn Cell.is_written_in(self, file: [u8], separator: Separator) -> Bool {
  if file.get(@span.range.start) == '"' {
    @is_quoted_in(file)
  } else {
    @is_plain_in(file, separator)
  }
}

spec fn Cell.is_plain_in(self, file: [u8], separator: Separator) -> Bool {
  Range { start, end } = @span.range
  end <= file.size
    and file[start..end] == @text.bytes
    and (every byte in @text.bytes { byte != separator.byte and byte != '\r' and byte != '\n' })
    and not looks_quoted(@text.bytes)
    and every at in 0..=@text.size { maps(@span.anchors, at, start + at) }
}

// Whether the first thing that a person sees in a cell is a quote.
spec fn looks_quoted(text: [u8]) -> Bool {
  any at, byte in text {
    byte == '"' and every i in 0..at { text[i] is ' ' | '\t' }
  }
}

spec fn Cell.is_quoted_in(self, file: [u8]) -> Bool {
  Range { start, end } = @span.range
  end <= file.size
    and file[start..end] == ['"'] + doubled(@text.bytes) + ['"']
    and every at in 0..=@text.size {
      maps(@span.anchors, at, start + 1 + doubled(@text.bytes[..at]).size)
    }
}

// A text as it's written inside quotes.
spec fn doubled(text: [u8]) -> [u8] {
  text.flat_map(byte => if byte == '"' { [byte, byte] } else { [byte] })
}

// The bytes at the region of a cell, or of a part of it, are that text with the cell's quoting.
pub proof fn a_region_holds_its_text(
  file: [u8],
  separator: Separator,
  cell: Cell,
  source: Source,
  node: Size,
  part: Range,
) {
  require cell.is_written_in(file, separator) and source.has_span(node, cell.span)
  require part.end <= cell.text.size

  spec is_quoted = file.get(cell.span.range.start) == '"'
  spec text = cell.text.bytes
  spec excerpt = text[part.start..part.end]

  claim if source.region_of(node, none) returns region {
    file[region.start..region.end] == if is_quoted { ['"'] + doubled(text) + ['"'] } else { text }
  }

  claim if source.region_of(node, part) returns region {
    file[region.start..region.end] == if is_quoted { doubled(excerpt) } else { excerpt }
  } by {
    // Quoting goes byte by byte, so what follows the part doesn't move it.
    prove doubled(text) == doubled(text[..part.end]) + doubled(text[part.end..])
  }
}
