// The plain spelling of a field's name, such as unit_price for "Unit Price" or "unit-price".

import unicode

// Returns the name's words in lower case, with one underscore between each two. A name that has no
// words stays as it is.
pub fn plain_name(name: Str) -> Text {
  var plain = "", is_after_gap = false
  for char in name.chars {
    if is_gap(char) {
      is_after_gap = true
    } else {
      if is_after_gap and not plain.is_empty() { plain.push_char('_') }
      plain.push_char(unicode.lower_char(char))
      is_after_gap = false
    }
  }

  if plain.is_empty() { name } else { plain }
}

fn is_gap(char: Char) -> Bool { char.is_space() or char is '-' | '_' }
