// Inputs that are read from text, so that their locations have lines and columns.

part of traced

// Starts tracing a whole file as one text, for you to split.
pub fn read_text(name: Str, text: Str) -> Value {
  trace_input(name, json.from_text(text), Source.of_text(text))
}
