// Compares the package with a model in which each character carries its own origin.

import json
import traced { Location, Value }
import unicode

// There are few letters, so that separators match often. The last changes its size in upper case.
table Letter | char: Char {
  a          | 'a'
  comma      | ','
  space      | ' '
  accent     | 'é'
  dotless    | 'ı'
}

type Word = List<Letter> where it.size <= 8
type Separator = List<Letter> where 1 <= it.size <= 2

// Each step reshapes a list of texts.
type Step =
  | add_typed(Word)
  | add_constant(Word)
  | split(Separator)
  | join(Word)
  | trim
  | drop_first_char
  | replace(Separator, Separator)
  | upper
  | keep_even_sizes
  | sort
  | reverse

type Steps = List<Step> where it.size <= 12

// An input's name, and the offset of one byte in it.
type Byte = (Text, Int)

data Cell { char: Char, typed_at: List<Byte> }

// An empty text has no characters to carry its origin, so it may add locations that the model
// lacks.
data Line { cells: List<Cell>, has_empty_part: Bool = false }

fn spelled(letters: [Letter]) -> Text { Text.from_chars(letters.map(letter => letter.char)) }

fn Line.text(self) -> Text { Text.from_chars(@cells.map(cell => cell.char)) }

fn constant_cells(letters: [Letter]) -> List<Cell> {
  letters.map(letter => Cell { char: letter.char, typed_at: [] })
}

fn typed_cells(name: Str, letters: [Letter]) -> List<Cell> {
  var cells = List<Cell>(), offset = 0
  for letter in letters {
    size = letter.char.utf8_size()
    cells.push(Cell {
      char: letter.char,
      typed_at: List.filled_by(size, i => (copy name, offset + i)),
    })

    offset += size
  }

  cells
}

fn split_cells(cells: [Cell], separator: [Letter]) -> List<List<Cell>> {
  var pieces: List<List<Cell>> = [[]], at = 0
  while at < cells.size {
    if cells[at..].first_items(separator.size).map(cell => cell.char)
        == separator.map(l => l.char) {
      pieces.push([])
      at += separator.size
    } else {
      pieces[pieces.size - 1].push(cells[at])
      at += 1
    }
  }

  pieces
}

fn trim_cells(cells: [Cell]) -> List<Cell> {
  first = cells.find_where(cell => cell.char != ' ') else return []
  last = cells.find_last_where(cell => cell.char != ' ') else return []
  copy cells[first..last + 1]
}

fn model_after(lines: [Line], step: Step, name: Str) -> List<Line> {
  match step {
    :add_typed(word) => lines + [Line { cells: typed_cells(name, word) }]
    :add_constant(word) => lines + [Line { cells: constant_cells(word) }]
    :split(separator) => lines.flat_map(line => {
      split_cells(line.cells, separator).map(cells => Line { ..line, cells })
    })
    :join(separator) => [
      Line {
        cells: lines.map(line => line.cells).join(constant_cells(separator)),
        has_empty_part: lines.any(line => line.has_empty_part),
      },
    ]
    :trim => lines.map(line => Line { ..line, cells: trim_cells(line.cells) })
    :drop_first_char =>
      lines.map(line => Line { ..line, cells: line.cells[min(1, line.cells.size)..] })
    :replace(part, by) => lines.map(line => {
      Line { ..line, cells: split_cells(line.cells, part).join(constant_cells(by)) }
    })
    :upper => lines.map(line => {
      Line {
        ..line,
        cells: line.cells.map(cell => Cell { ..cell, char: unicode.upper_char(cell.char) }),
      }
    })
    :keep_even_sizes => lines.filter(line => line.text().size % 2 == 0)
    :sort => lines.sorted_by(line => line.text())
    :reverse => lines.reversed()
  }
}

fn value_after(take list: Value, step: Step, name: Str) -> Value {
  match step {
    :add_typed(word) =>
      traced.list(list.items() + [traced.input(name, json.from_text(spelled(word)))])
    :add_constant(word) => traced.list(list.items() + [traced.constant_text(spelled(word))])
    :split(separator) => list.map(item => item.split(spelled(separator))).flatten()
    :join(separator) => traced.list([list.join(spelled(separator))])
    :trim => list.map(item => item.trim())
    :drop_first_char =>
      list.map(item => item.slice(item.text().first_chars(1).size, item.text().size))
    :replace(part, by) => list.map(item => item.replace(spelled(part), spelled(by)))
    :upper => list.map(item => item.map_chars(unicode.upper_char))
    :keep_even_sizes => list.filter(item => item.text().size % 2 == 0)
    :sort => list.sort_by(item => item.text())
    :reverse => list.reverse()
  }
}

fn bytes_of(locations: [Location]) -> List<Byte> {
  locations.flat_map(location => {
    start = location.range?.start else 0
    size = location.excerpt?.size else panic("each input is a text")
    List.filled_by(size, i => (copy location.input, start + i))
  })
}

fn expect_same(item: Value, line: Line) {
  expect item.text() == line.text()

  var start = 0
  for cell in line.cells {
    end = start + cell.char.utf8_size()
    found = item.locate_range("", start, end)
    if line.cells.size > 1 or not line.has_empty_part {
      expect bytes_of(found) == cell.typed_at and found.is_empty() == cell.typed_at.is_empty()
    }

    start = end
  }

  wanted = line.cells.flat_map(cell => cell.typed_at).sorted()
  found = bytes_of(item.locations())
  expect wanted.all(byte => found.has(byte))
  if not line.has_empty_part { expect found == wanted }
}

test "each character traces to where it was typed, after any steps" (
  first: Word,
  second: Word,
  steps: Steps,
) {
  var list = traced.list([]), lines = List<Line>()
  for index, step in [Step.add_typed(first), :add_typed(second)] + steps {
    list = value_after(list, step, "input {index}")
    lines = model_after(lines, step, "input {index}")
    for edit line in lines {
      if line.cells.is_empty() { line.has_empty_part = true }
    }

    expect list.items().size == lines.size
    for at, line in lines { expect_same(list.items()[at], line) }
  }
}

test "a split of a join gives back each part's origin" (words: List<(Word, Bool)>) {
  parts = List.filled_by(words.size, at => {
    (word, is_typed) = words[at]
    text = spelled(word)
    if is_typed {
      traced.input("input {at}", json.from_text(text))
    } else {
      traced.constant_text(text)
    }
  })

  joined = traced.list(parts).join("|")
  expect Set.of(joined.locations()) == Set.of(parts.flat_map(part => part.locations()))
  if parts.is_empty() { return }
  expect joined.split("|").items().map(piece => piece.locations())
    == parts.map(part => part.locations())
}

test "nothing that's made from constants alone traces to an input" (steps: Steps) {
  var list = traced.list([])
  for step in steps {
    list = value_after(list, if step is :add_typed(word) { :add_constant(word) } else { step }, "")
    expect list.locations().is_empty()
  }
}
