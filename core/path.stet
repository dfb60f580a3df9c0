// Paths into a document, and their written form, such as guests[2].name or prices["1.5 kg"].

import json
import scan

pub type Step = field(Text) | item(Size)

const name_ends = ascii_set(".[]\"")
const string_stops = ascii_set("\"\\")

// Writes a path so that `parse` reads it back. The path of the whole document is empty.
pub fn format(path: [Step]) -> Text {
  var written = ""
  for step in path {
    match step {
      :item(index) => written.add("[{index}]")
      :field(name) if needs_quotes(name) => written.add("[{json.quote(name)}]")
      :field(name) => written.add(if written.is_empty() { name } else { ".{name}" })
    }
  }

  written
}

// Names come from the input and end up in messages, so control characters are escaped too.
fn needs_quotes(name: Str) -> Bool {
  name.is_empty() or name.find_in(name_ends) is not none or name.has_controls()
}

// Returns none if the text isn't a path.
pub fn parse(written: Str) -> List<Step>? {
  var scanner = scan.new(written), path = List<Step>()
  while not scanner.is_at_end() {
    if scanner.eat("[") {
      path.push(try parse_bracketed(edit scanner))
      if not scanner.eat("]") { return none }
    } else {
      if not path.is_empty() and not scanner.eat(".") { return none }
      name = scanner.eat_until_one_of(name_ends)
      if name.is_empty() { return none }
      path.push(:field(name))
    }
  }

  path
}

fn parse_bracketed(edit scanner: scan.Scanner) -> Step? {
  start = scanner.offset()
  if not scanner.eat("\"") {
    index = try scanner.eat_until(']').to_u64()
    return :item(try Size.of(index))
  }

  loop {
    _ = scanner.eat_until_one_of(string_stops)
    if (try scanner.next()) == '"' { break }
    _ = try scanner.next()  // This is the character that a backslash escapes.
  }

  :field(try json.unquote(scanner.text_since(start)))
}
