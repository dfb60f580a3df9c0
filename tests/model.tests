// Compares the package with a model in which each character, and each empty part, carries its own
// origin.

import json
import traced { Location, Value }
import unicode

// There are few letters, so that separators match often. The last changes its size in upper case.
table Letter | char: Char {
  a          | 'a'
  comma      | ','
  space      | ' '
  accent     | 'é'
  dotless    | 'ı'
}

type Word = List<Letter> where it.size <= 8
type Separator = List<Letter> where 1 <= it.size <= 2

// Each step reshapes a list of texts.
type Step =
  | add_typed(Word)
  | add_constant(Word)
  | split(Separator)
  | join(Word)
  | trim
  | drop_first_char
  | replace(Separator, Separator)
  | upper
  | keep_even_sizes
  | sort
  | reverse

type Steps = List<Step> where it.size <= 12

// An input's name, and a range of bytes in it.
type Span = (Text, Int, Int)

// One character, or an empty part if it has none. A stub is the edge of something that was cut
// away, which only an empty text is blamed on. An empty part that's cut off belongs to the whole
// line, wherever its cell is.
data Cell {
  char: Char?,
  typed_at: List<Span> = [],
  is_stub: Bool = false,
  is_cut_off: Bool = false,
}

type Line = List<Cell>

// `typed_at` is what the list itself traces to, apart from its lines.
data Model { lines: List<Line> = [], typed_at: List<Span> = [] }

fn spelled(letters: [Letter]) -> Text { Text.from_chars(letters.map(letter => letter.char)) }

fn chars_of(line: [Cell]) -> List<Char> { line.filter_map(cell => cell.char) }

fn text_of(line: [Cell]) -> Text { Text.from_chars(chars_of(line)) }

fn spans_of(line: [Cell]) -> List<Span> {
  line.filter(cell => not cell.is_stub).flat_map(cell => cell.typed_at)
}

fn empty_line(take typed_at: List<Span>) -> Line { [Cell { char: none, typed_at }] }

fn constant_line(letters: [Letter]) -> Line { letters.map(letter => Cell { char: letter.char }) }

fn typed_line(name: Str, letters: [Letter]) -> Line {
  if letters.is_empty() { return empty_line([(copy name, 0, 0)]) }

  var line = Line(), start = 0
  for letter in letters {
    end = start + letter.char.utf8_size()
    line.push(Cell { char: letter.char, typed_at: [(copy name, start, end)] })
    start = end
  }

  line
}

// The characters from `from` up to `to`, with the empty parts among them and at both edges, and a
// stub of the character on either side. Here and below, a position counts characters.
fn stretch(line: [Cell], from: Int, to: Int) -> Line {
  var kept = Line(), at = 0
  for cell in line {
    if cell.is_cut_off { continue }
    if from <= at < to or (at == to and cell.char is none) {
      kept.push(cell)
    } else if cell.char is not none and (at == from - 1 or at == to) {
      kept.push(stub_of(cell, is_before: at < from))
    }

    if cell.char is not none { at += 1 }
  }

  kept
}

fn stub_of(cell: Cell, is_before: Bool) -> Cell {
  typed_at = cell.typed_at.map(((name, start, end)) => {
    edge = if is_before { end } else { start }
    (copy name, edge, edge)
  })

  Cell { char: none, typed_at, is_stub: true }
}

// An empty piece traces to the place where it is: the edges of the characters on either side, and
// the empty parts between those.
fn piece(line: [Cell], from: Int, to: Int) -> Line {
  cells = stretch(line, from, to)
  placed = if from < to { cells } else { empty_line(cells.flat_map(cell => cell.typed_at)) }
  if to - from == chars_of(line).size { placed + cut_off_cells(line) } else { placed }
}

fn cut_off_cells(line: [Cell]) -> Line { line.filter(cell => cell.is_cut_off) }

// The empty parts that none of the stretches has, which are cut off from now on.
fn left_out(line: [Cell], stretches: [(Int, Int)]) -> Line {
  var parts = Line(), at = 0
  for cell in line {
    if cell.char is not none {
      at += 1
    } else if cell.is_cut_off
        or not (cell.is_stub or stretches.any(((from, to)) => from <= at <= to)) {
      parts.push(Cell { ..cell, is_cut_off: true })
    }
  }

  parts
}

// A slice isn't blamed on the empty parts that it only touches, unless it's empty or the whole
// line. If there's nothing typed inside it, it's a constant.
fn sliced(line: [Cell], from: Int, to: Int) -> Line {
  cells = piece(line, from, to)
  if from == to or to - from == chars_of(line).size { return cells }

  first = cells.find_where(cell => cell.char is not none) else panic("it isn't empty")
  last = cells.find_last_where(cell => cell.char is not none) else first
  inside = copy cells[first..last + 1]
  if inside.all(cell => cell.typed_at.is_empty()) { return inside }
  as_stubs(cells[..first]) + inside + as_stubs(cells[last + 1..])
}

fn as_stubs(cells: [Cell]) -> Line { cells.map(cell => Cell { ..cell, is_stub: true }) }

// What's left empty traces to all that was there, or if that's nothing, to the stubs. What was cut
// off stays so.
fn emptied(line: [Cell]) -> Line {
  placed = line.filter(cell => not cell.is_cut_off)
  spans = spans_of(placed)
  empty_line(if spans.is_empty() { placed.flat_map(cell => cell.typed_at) } else { spans })
    + cut_off_cells(line)
}

// Where each stretch between the separators starts and ends.
fn between(line: [Cell], separator: [Letter]) -> List<(Int, Int)> {
  chars = chars_of(line)
  var found = List<(Int, Int)>(), from = 0, at = 0
  while at < chars.size {
    if chars[at..].first_items(separator.size) == separator.map(letter => letter.char) {
      found.push((from, at))
      at += separator.size
      from = at
    } else {
      at += 1
    }
  }

  found + [(from, chars.size)]
}

fn trimmed(line: [Cell]) -> Line {
  first = chars_of(line).find_where(char => char != ' ') else return emptied(line)
  last = chars_of(line).find_last_where(char => char != ' ') else first
  stretch(line, first, last + 1) + left_out(line, [(first, last + 1)])
}

fn replaced(line: [Cell], part: [Letter], by: [Letter]) -> Line {
  kept = between(line, part)
  cells = kept.map(((from, to)) => stretch(line, from, to)).join(constant_line(by))
  if chars_of(cells).is_empty() { emptied(line) } else { cells + left_out(line, kept) }
}

fn in_upper_case(cell: Cell) -> Cell { Cell { ..cell, char: cell.char.map(unicode.upper_char) } }

fn Model.map(self, reshape: fn([Cell]) -> Line) -> Model {
  Model { ..self, lines: @lines.map(line => reshape(line)) }
}

fn Model.spans(self) -> List<Span> { @typed_at + @lines.flat_map(line => spans_of(line)) }

fn Model.after(self, step: Step, name: Str) -> Model {
  match step {
    :add_typed(word) => Model { lines: @lines + [typed_line(name, word)] }
    :add_constant(word) => Model { lines: @lines + [constant_line(word)] }
    :split(separator) => Model {
      lines: @lines.flat_map(line => {
        between(line, separator).map(((from, to)) => piece(line, from, to))
      }),
      typed_at: @spans(),
    }
    :join(_) if @lines.is_empty() => Model { lines: [empty_line(@typed_at)] }
    :join(separator) => Model { lines: [@lines.join(constant_line(separator))] }
    :trim => @map(trimmed)
    :drop_first_char => @map(line => sliced(line, min(1, chars_of(line).size), chars_of(line).size))
    :replace(part, by) => @map(line => replaced(line, part, by))
    :upper => @map(line => line.map(in_upper_case))
    :keep_even_sizes => {
      lines = @lines.filter(line => text_of(line).size % 2 == 0)
      Model { lines, typed_at: if lines.is_empty() { @spans() } else { @typed_at } }
    }
    :sort => Model { ..self, lines: @lines.sorted_by(line => text_of(line)) }
    :reverse => Model { ..self, lines: @lines.reversed() }
  }
}

fn value_after(take list: Value, step: Step, name: Str) -> Value {
  match step {
    :add_typed(word) =>
      traced.list(list.items() + [traced.input(name, json.from_text(spelled(word)))])
    :add_constant(word) => traced.list(list.items() + [traced.constant_text(spelled(word))])
    :split(separator) => list.map(item => item.split(spelled(separator))).flatten()
    :join(separator) => traced.list([list.join(spelled(separator))])
    :trim => list.map(item => item.trim())
    :drop_first_char =>
      list.map(item => item.slice(item.text().first_chars(1).size, item.text().size))
    :replace(part, by) => list.map(item => item.replace(spelled(part), spelled(by)))
    :upper => list.map(item => item.map_chars(unicode.upper_char))
    :keep_even_sizes => list.filter(item => item.text().size % 2 == 0)
    :sort => list.sort_by(item => item.text())
    :reverse => list.reverse()
  }
}

// Sorts the spans, and makes one of any that overlap or touch.
fn merged(spans: [Span]) -> List<Span> {
  var kept = List<Span>()
  for span in spans.sorted() {
    if edit kept.last() is some(last) and last.0 == span.0 and span.1 <= last.2 {
      last.2 = max(last.2, span.2)
    } else {
      kept.push(span)
    }
  }

  kept
}

fn spans_at(locations: [Location]) -> List<Span> {
  locations.map(location => {
    start = location.range?.start else 0
    size = location.excerpt?.size else panic("each input is a text")
    (copy location.input, start, start + size)
  })
}

fn expect_same(item: Value, line: [Cell]) {
  expect item.text() == text_of(line)
  expect spans_at(item.locations()) == merged(spans_of(line))
  expect item.locate_range("", 0, item.text().size) == item.locations()

  // Each place between characters, each character, and each pair, which may surround an empty part.
  offsets = unicode.char_indices(item.text()).map(((at, _)) => Int(at)) + [item.text().size]
  for from in 0..offsets.size {
    for to in from..min(from + 3, offsets.size) {
      found = item.locate_range("", offsets[from], offsets[to])
      expect spans_at(found) == merged(spans_of(sliced(line, from, to)))
    }
  }
}

fn expect_same_after_each(steps: [Step]) {
  var list = traced.list([]), model = Model {}
  for index, step in steps {
    list = value_after(list, step, "input {index}")
    model = model.after(step, "input {index}")
    expect list.items().size == model.lines.size
    expect spans_at(list.locations()) == merged(model.spans())
    for at, line in model.lines { expect_same(list.items()[at], line) }
  }
}

test "each character traces to where it was typed, after any steps" (
  first: Word,
  second: Word,
  steps: Steps,
) {
  expect_same_after_each([Step.add_typed(first), :add_typed(second)] + steps)
}

// Few generated series join an empty part and then reshape it, so these all start that way.
test "an empty part keeps its place in a joined text, after any steps" (
  first: Word,
  second: Word,
  steps: Steps,
) {
  parts: List<Word> = [[], first, [], second, []]
  expect_same_after_each(parts.map(word => Step.add_typed(word)) + [:join([])] + steps)
}

// These all start by cutting off the empty parts at the ends, or the one in the middle.
test "an empty part that's cut off belongs to the whole text, after any steps" (
  first: Word,
  second: Word,
  steps: Steps,
) {
  parts: List<Word> = [[], first, [], second, []]
  cut = each(Step.trim, Step.replace([:space, :space], [:comma]))
  expect_same_after_each(parts.map(word => Step.add_typed(word)) + [:join([:space]), cut] + steps)
}

type Tidying = trim | replace(Separator, Separator) | remove(Letter) | upper | surround(Word)
type Tidyings = List<Tidying> where it.size <= 12

// This doesn't use the model, which could lose a part in the same way as the package.
test "a joined text points at each part that was left empty, however it's tidied" (
  first: Word,
  second: Word,
  separator: Separator,
  tidyings: Tidyings,
) {
  parts = ["", spelled(first), "", spelled(second), ""].map(part => json.from_text(part))
  var text = traced.input("form", :list(parts)).join(spelled(separator))
  for tidying in tidyings {
    text = match tidying {
      :trim => text.trim()
      :replace(part, by) => text.replace(spelled(part), spelled(by))
      :remove(letter) => text.replace(spelled([letter]), "")
      :upper => text.map_chars(unicode.upper_char)
      :surround(word) => {
        edge = traced.constant_text(spelled(word))
        traced.list([edge, text, edge]).join(" ")
      }
    }

    for index in [0, 2, 4] {
      expect text.locations().any(location => traced.format_path(location.path) == "[{index}]")
    }
  }
}

// This doesn't use the model, since the answer is known from how the row was put together.
test "each cell is found where it was typed, however its separators are respelled" (
  first: Word,
  others: List<Word>,
) {
  (typed, respelled) = each((";", "|"), ("\r\n", "\n"), ("\t", " | "), ("§", "|"), (";", "§"))
  cells = ([first] + others).map(word => spelled(word))
  row = traced.read_text("row", cells.join(typed))
  changed = if [typed.char_list(), respelled.char_list()] is [[from], [to]] and each(true, false) {
    row.map_chars(char => if char == from { to } else { char })
  } else {
    row.replace(typed, respelled)
  }

  pieces = changed.split(respelled)
  expect pieces.items().size == cells.size

  var start = 0
  for index, cell in cells {
    expect spans_at(pieces.items()[index].locations()) == [("row", start, start + cell.size)]
    start += cell.size + typed.size
  }
}

test "a split of a join gives back each part's origin" (words: List<(Word, Bool)>) {
  parts = List.filled_by(words.size, at => {
    (word, is_typed) = words[at]
    text = spelled(word)
    if is_typed {
      traced.input("input {at}", json.from_text(text))
    } else {
      traced.constant_text(text)
    }
  })

  joined = traced.list(parts).join("|")
  expect Set.of(joined.locations()) == Set.of(parts.flat_map(part => part.locations()))
  if parts.is_empty() { return }
  expect joined.split("|").items().map(piece => piece.locations())
    == parts.map(part => part.locations())
}

test "nothing that's made from constants alone traces to an input" (steps: Steps) {
  var list = traced.list([])
  for step in steps {
    list = value_after(list, if step is :add_typed(word) { :add_constant(word) } else { step }, "")
    expect list.locations().is_empty()
  }
}
