// The text that an input was read from, and where each of its values is written in it.

import ./origin { Range }

// The bytes of a source from `start` up to `end`. The line and the column are those of its start,
// and count from 1. A column counts characters.
pub data Region { start: Size, end: Size, line: Int, column: Int }

// Where a value is written. For a text, the anchors are in order, and the first is at its start.
pub data Span { range: Range, anchors: List<Anchor> = [] }

// From here up to the next anchor, an offset in a text moves in step with the one in the source.
pub data Anchor { in_text: Size, in_source: Size }

// The spans are in the order of Input's numbers. There's a position for the start of each block, so
// that finding a column takes no longer in a document that's all on one line.
pub type Source { text: Text, spans: List<Span>, blocks: List<Position> }

type Position { line: Int, column: Int }

const block_size = 256

pub const byte_order_mark = "\u{feff}"

// Returns the offset after a file's byte order mark, or 0 if it doesn't begin with one.
pub fn content_start(text: Str) -> Size {
  if text.starts_with(byte_order_mark) { byte_order_mark.size } else { 0 }
}

pub fn Source.new(text: Str, take spans: List<Span>) -> Source {
  var blocks = List<Position>(), position = Position { line: 1, column: 1 }
  for block in text.bytes.chunks(block_size) {
    blocks.push(position)
    position = position.after(block)
  }

  blocks.push(position)
  Source { text, spans, blocks }
}

// A source that is all one text from `start` on, with nothing escaped.
pub fn Source.of_text(text: Str, start: Size) -> Source {
  anchor = Anchor { in_text: 0, in_source: start }
  Source.new(text, [Span { range: Range { start, end: text.size }, anchors: [anchor] }])
}

pub fn Source.bytes(self) -> [u8] { @text.bytes }

// Returns where a value is written, or just a range of it if it's a text.
pub fn Source.region_of(self, node: Size, range: Range?) -> Region {
  span = @spans[node]
  part = range else return @region(span.range)
  @region(Range { start: span.offset_of(part.start), end: span.offset_of(part.end) })
}

fn Span.offset_of(self, in_text: Size) -> Size {
  claim every at: Int { not maps(@anchors, in_text, at) or result == at }

  anchor = @anchors[@anchors.partition_point(anchor => anchor.in_text <= in_text) - 1]
  anchor.in_source + (in_text - anchor.in_text)
}

pub fn Source.region(self, range: Range) -> Region {
  block = range.start / block_size
  var position = @blocks[block].after(@text.bytes[block * block_size..range.start])

  // An editor doesn't show a byte order mark.
  if position.line == 1 and range.start > 0 and @text.starts_with(byte_order_mark) {
    position.column -= 1
  }

  Region { start: range.start, end: range.end, line: position.line, column: position.column }
}

fn Position.after(self, bytes: [u8]) -> Position {
  var line = @line, column = @column
  for byte in bytes {
    if byte == '\n' {
      line += 1
      column = 1
    } else if byte is not 0x80..=0xbf {  // Those only continue a character.
      column += 1
    }
  }

  Position { line, column }
}

// These definitions are for claims, and are never compiled.

pub spec fn Source.has_span(self, node: Size, span: Span) -> Bool { @spans.get(node) == span }

// Whether the anchors put this offset in the text at that one in the source.
pub spec fn maps(anchors: [Anchor], in_text: Int, in_source: Int) -> Bool {
  every i, anchor in anchors {
    if anchor.in_text <= in_text and (i + 1 == anchors.size or in_text < anchors[i + 1].in_text) {
      in_source == anchor.in_source + (in_text - anchor.in_text)
    }
  }
}
