// Compares `read_csv` with a slow reader, in which each character of a cell has its own offset.

import json
import traced { CsvFault, Location, Range, Region, Separator, Step, Value }

// `places` pairs each offset between the text's characters, or at its ends, with that in the file.
type Cell { text: Text, start: Size, end: Size, places: List<(Size, Size)> }
type Row { start: Size, end: Size, cells: List<(Step, Cell)> }
type Refused { fault: CsvFault, start: Size, end: Size }

fn char_at(file: Str, at: Size) -> Text { "{file[at..].char_list()[0]}" }

fn ends_row(rest: Str) -> Bool {
  rest == "" or rest.starts_with("\n") or rest.starts_with("\r\n")
}

fn model_cell(file: Str, start: Size, separator: Str) -> Cell fails Refused {
  is_quoted = file[start..].starts_with(`"`)
  var text = "", places = List<(Size, Size)>(), at = if is_quoted { start + 1 } else { start }
  loop {
    places.push((text.size, at))
    rest = file[at..]
    if not is_quoted {
      if ends_row(rest) or rest.starts_with(separator) or rest.starts_with("\r") { break }
      if rest.starts_with(`"`) and text.replace(" ", "").replace("\t", "") == "" {
        fail Refused { fault: :space_before_quote, start: at, end: at + 1 }
      }
    } else if rest == "" {
      fail Refused { fault: :unclosed_quote, start, end: start + 1 }
    } else if rest.starts_with(`"`) {
      at += 1
      if not rest.starts_with(`""`) { break }
    }

    text.add(char_at(file, at))
    at += char_at(file, at).size
  }

  if ends_row(file[at..]) or char_at(file, at) == separator {
    return Cell { text, start, end: at, places }
  }

  next = char_at(file, at)
  if next == "\r" {
    fail Refused { fault: :lone_carriage_return, start: at, end: at + 1 }
  }

  fail Refused { fault: :text_after_quote, start: at, end: at + next.size }
}

fn model_rows(file: Str, separator: Str, has_header: Bool) -> List<Row> fails Refused {
  var rows = List<Row>(), names = List<Text>(), column = 0, at = hidden_size(file)
  while at < file.size or column > 0 {
    if column == 0 and ends_row(file[at..]) {
      at += 1
      continue
    }

    if column == 0 { rows.push(Row { start: at, end: at, cells: [] }) }
    is_header = has_header and rows.size == 1
    edit row = rows[rows.size - 1]
    cell = model_cell(file, at, separator)
    if is_header {
      if cell.text != "" and names.has(cell.text) {
        fail Refused { fault: :repeated_name(cell.text), start: at, end: cell.end }
      }

      names.push(cell.text)
    } else if not has_header {
      row.cells.push((:item(column), cell))
    } else if column < names.size and names[column] != "" {
      row.cells.push((:field(names[column]), cell))
    } else if cell.text != "" {
      fail Refused { fault: :unnamed_cell, start: at, end: cell.end }
    }

    row.end = cell.end
    column = if ends_row(file[cell.end..]) { 0 } else { column + 1 }
    at = cell.end + 1
  }

  if has_header and not rows.is_empty() { _ = rows.remove(0) }
  rows
}

fn hidden_size(file: Str) -> Size {
  if file.starts_with("\u{feff}") { 3 } else { 0 }
}

fn model_tree(row: Row, has_header: Bool) -> json.Tree {
  var tree: json.Tree = if has_header { json.from_members([]) } else { :list([]) }
  for (step, cell) in row.cells {
    _ = match step {
      :field(name) => tree.put(name, :text(cell.text))
      :item(_) => tree.push(:text(cell.text))
    }
  }

  tree
}

fn location_in(file: Str, path: [Step], start: Size, end: Size) -> Location {
  lines = file[hidden_size(file)..start].split('\n').list()
  column = lines[lines.size - 1].char_count() + 1
  Location { input: "f", path, region: Region { start, end, line: lines.size, column } }
}

// Checks the whole cell, and every range of it.
fn check_cell(file: Str, sheet: Value, path: [Step], cell: Cell) {
  written = traced.format_path(path)
  whole = Location { ..location_in(file, path, cell.start, cell.end), excerpt: cell.text }
  expect sheet.locate(written) == [whole]

  for index, (start, from) in cell.places {
    for (end, to) in cell.places[index..] {
      excerpt = cell.text[start..end]
      part = Location { ..location_in(file, path, from, to), range: Range { start, end }, excerpt }
      expect sheet.locate_range(written, start, end)
        == [if excerpt == cell.text { whole } else { part }]
    }
  }
}

fn check_file(file: Str, separator: Separator, has_header: Bool) {
  rows = model_rows(file, spelling(separator), has_header) catch e {
    expect traced.read_csv("f", file, separator, has_header) fails traced.Error {
      problem,
      locations,
    }
      and problem == :not_csv(e.fault)
      and locations == [location_in(file, [], e.start, e.end)]
    return
  }

  sheet = traced.read_csv("f", file, separator, has_header)
  expect sheet.tree() == :list(rows.map(row => model_tree(row, has_header)))
  expect sheet.locations() == [location_in(file, [], hidden_size(file), file.size)]
  for index, row in rows {
    expect sheet.locate("[{index}]") == [location_in(file, [:item(index)], row.start, row.end)]
    for (step, cell) in row.cells { check_cell(file, sheet, [:item(index), step], cell) }
  }
}

table spelling(separator: Separator) -> Str {
  :comma     => ","
  :semicolon => ";"
  :tab       => "\t"
}

test "every short file is read or refused as the model says" {
  var files: List<Text> = [""]
  for _ in 0..6 {
    files = files.flat_map(file => ["é", ",", "\"", "\r", "\n"].map(next => "{file}{next}"))
    for file in files {
      for has_header in [true, false] { check_file(file, :comma, has_header) }
    }
  }
}

test "so is every short file that has spaces or tabs" {
  var files: List<Text> = [""]
  for _ in 0..5 {
    files = files.flat_map(file => [" ", "\t", "é", ",", "\"", "\r"].map(next => "{file}{next}"))
    for file in files {
      for separator in [Separator.comma, :tab] { check_file(file, separator, has_header: true) }
    }
  }
}

table Typed       | text: Str {
  letter          | "a"
  accent          | "é"
  space           | " "
  quote           | "\""
  comma           | ","
  semicolon       | ";"
  tab             | "\t"
  carriage_return | "\r"
  line_feed       | "\n"
  mark            | "\u{feff}"
}

type Contents = List<Typed> where it.size <= 5
type DrawnCell { contents: Contents, is_always_quoted: Bool }
type DrawnRow { cells: List<DrawnCell>, ending: Ending } where 1 <= cells.size <= 4
type DrawnRows = List<DrawnRow> where it.size <= 4

table Ending  | text: Str {
  unix        | "\n"
  windows     | "\r\n"
  empty_lines | "\n\r\n\n"
}

fn DrawnCell.text(self) -> Text { @contents.map(typed => typed.text).join("") }

fn DrawnCell.exported(self, separator: Str, is_alone: Bool) -> Text {
  text = @text()
  needs_quotes = text.replace(" ", "").replace("\t", "").starts_with(`"`)
    or [separator, "\r", "\n"].any(special => text.contains(special))
    or (is_alone and text == "")

  if needs_quotes or @is_always_quoted { `"` + text.replace(`"`, `""`) + `"` } else { text }
}

fn exported(rows: [DrawnRow], separator: Str) -> Text {
  var file = "\u{feff}"
  for row in rows {
    file.add(row.cells.map(cell => cell.exported(separator, row.cells.size == 1)).join(separator))
    file.add(row.ending.text)
  }

  file
}

test "each cell of an export is read back in its own row and column" (rows: DrawnRows) {
  separator = each(Separator.all)
  file = exported(rows, spelling(separator))
  sheet = traced.read_csv("f", file, separator, has_header: false)
  expect sheet.decode<List<List<Text>>>() == rows.map(row => row.cells.map(cell => cell.text()))
}

test "an export is read as the model says, even with the wrong separator" (
  rows: DrawnRows,
  separator: Separator,
) {
  check_file(
    exported(rows, spelling(separator)),
    each(Separator.all),
    has_header: each(true, false),
  )
}

// Some programs, and most people, put a space after each separator.
test "a padded export is refused, or has each cell whole and in its own column" (rows: DrawnRows) {
  (separator, padding) =
    each((Separator.comma, " "), (Separator.semicolon, " \t "), (Separator.tab, "  "))

  var file = "\u{feff}"
  for row in rows {
    cells = row.cells.map(cell => cell.exported(spelling(separator), row.cells.size == 1))
    file.add(cells.join("{spelling(separator)}{padding}") + row.ending.text)
  }

  sheet = traced.read_csv("f", file, separator, has_header: false) catch e {
    expect e.locations is [Location { region: some(region), .. }]
      and file[region.start..region.end] == `"`
    return
  }

  expect sheet.decode<List<List<Text>>>().map(row => row.map(cell => copy cell.trim()))
    == rows.map(row => row.cells.map(cell => copy cell.text().trim()))
}
