// The plain spelling of a field's name, such as unit_price for "Unit Price" or "unit-price".

import unicode

// Returns the name's words in lower case, with one underscore between each two. A name that has no
// words stays as it is.
pub fn plain_name(name: Str) -> Text {
  claim if is_settled(name) { result == name }
  claim if lower_case_is_stable() { is_settled(result) }

  spec typed = name.chars.remaining()
  var plain = "", is_after_gap = false
  for char in name.chars {
    invariant if lower_case_is_stable() { is_plain(plain.chars.remaining()) }
    invariant word_size(_rest.chars.remaining()) <= word_size(typed)
    invariant plain.is_empty() == (word_size(_rest.chars.remaining()) == word_size(typed))
    invariant if is_plain(typed) {
      typed
        == plain.chars.remaining()
          + (if is_after_gap { ['_'] } else { [] })
          + _rest.chars.remaining()
    }

    if is_gap(char) {
      is_after_gap = true
    } else {
      if is_after_gap and not plain.is_empty() { plain.push_char('_') }
      plain.push_char(unicode.lower_char(char))
      is_after_gap = false
    }
  }

  prove if is_plain(typed) { not is_after_gap and plain.chars.remaining() == typed }
  prove if is_plain(typed) { plain == name } by { same_chars(plain, name) }
  if plain.is_empty() { name } else { plain }
}

fn is_gap(char: Char) -> Bool { char.is_space() or char is '-' | '_' }

// Whether a name is plain already, or has no words.
pub spec fn is_settled(name: Str) -> Bool {
  chars = name.chars.remaining()
  is_plain(chars) or word_size(chars) == 0
}

spec fn word_size(chars: [Char]) -> Int { chars.count(char => not is_gap(char)) }

// Whether these are words in lower case, with one underscore between each two.
spec fn is_plain(chars: [Char]) -> Bool {
  every i, char in chars {
    if is_gap(char) {
      char == '_' and 0 < i < chars.size - 1 and not is_gap(chars[i + 1])
    } else {
      unicode.lower_char(char) == char
    }
  }
}

// Whether a character of a word still is one in lower case, and then has no lower case but itself.
// The prover can't go through Unicode's tables, so a test tries this on every character.
pub spec fn lower_case_is_stable() -> Bool {
  every char: Char { is_gap(char) or is_stable(unicode.lower_char(char)) }
}

fn is_stable(char: Char) -> Bool { not is_gap(char) and unicode.lower_char(char) == char }

proof fn same_chars(one: Str, other: Str) {
  claim if one.chars.remaining() == other.chars.remaining() { one == other }
}
