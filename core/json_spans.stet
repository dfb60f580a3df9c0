// Finds where each value of a JSON text is written, which std's parser doesn't say.

import json
import scan

import ./origin { Range }
import ./source { Anchor, Span, byte_order_mark }

// The range is that of the second one.
pub data RepeatedName { name: Text, range: Range }

// A list or an object whose end hasn't been reached.
type Open { node: Size, names: Set<Text> = Set() }

const string_stops = ascii_set("\"\\")
const word_ends = ascii_set(",]} \t\r\n")

// Returns a span for each value, in the order that they start. The text has to be valid JSON, apart
// from repeated names.
pub fn find(text: Str) -> List<Span> fails RepeatedName {
  var scanner = scan.new(text), spans = List<Span>(), open = List<Open>()
  _ = scanner.eat(byte_order_mark)
  while scanner.skip_to_token() is some(first) {
    start = scanner.offset()
    _ = scanner.next()
    match first {
      ',' => {}
      '[' | '{' => {
        open.push(Open { node: spans.size })
        spans.push(Span { range: Range { start, end: start } })
      }
      ']' | '}' => {
        closed = open.pop() else panic("valid JSON's brackets match")
        spans[closed.node].range.end = scanner.offset()
      }
      '"' => {
        anchors = scan_string(edit scanner)
        range = Range { start, end: scanner.offset() }
        if scanner.eat_token(":") {
          open[open.size - 1].add_name(text, range)
        } else {
          spans.push(Span { range, anchors })
        }
      }
      else => {
        _ = scanner.eat_until_one_of(word_ends)
        spans.push(Span { range: Range { start, end: scanner.offset() } })
      }
    }
  }

  spans
}

fn Open.add_name(edit self, text: Str, range: Range) fails RepeatedName {
  name = json.unquote(text[range.start..range.end]) else panic("a name in valid JSON is a string")
  if @names.has(name) { fail RepeatedName { name, range } }
  @names.add(name)
}

// Reads from just after a string's opening quote. Returns an anchor for there, and one for the end
// of each escape.
fn scan_string(edit scanner: scan.Scanner) -> List<Anchor> {
  var anchors = List<Anchor>(), in_text = 0
  loop {
    anchors.push(Anchor { in_text, in_source: scanner.offset() })
    in_text += scanner.eat_until_one_of(string_stops).size
    if scanner.eat("\"") { return anchors }
    (decoded_size, written_size) = escape_sizes(scanner.rest)
    in_text += decoded_size
    _ = scanner.eat(scanner.rest[..written_size])
  }
}

// Returns how many bytes the escape at the start of `rest` stands for, and how many it's written
// in.
fn escape_sizes(rest: Str) -> (Size, Size) {
  if not rest.starts_with("\\u") { return (1, 2) }

  // std reads half of a surrogate pair as the replacement character.
  (decoded, written_size) = scan.unicode_escape(rest) else ('\u{fffd}', 6)
  (decoded.utf8_size(), written_size)
}
