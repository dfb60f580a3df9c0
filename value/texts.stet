// Reshaping texts. Each stretch keeps its own origin through any number of these.

part of traced

pub type PartCount = Int where it >= 1

// Returns the bytes of a text from `start` up to but not including `end`. Fails if that leaves the
// text or splits a character.
pub fn Value.slice(self, start: Int, end: Int) -> Value fails Error {
  claim succeeds == (@content is :text(whole) and whole.text.slice(start, end) is not none)
  claim if succeeds {
    result.text().size == end - start and @marked().has_stretch(start, result.marked())
  }

  claim if succeeds {
    every origin: Origin {
      result.cites(origin) == @marked().slice_cites(start, end, origin)
    }
  }

  claim if succeeds and 0 < end - start < @text().size and @marked().is_unmarked(start, end) {
    result.is_constant()
  }

  stretch = @marked().slice(start, end)
    else fail Error { problem: :bad_range(start, end), locations: @locations() }

  Value.of_text(stretch)
}

// Removes the whitespace around a text. If that's all there was, the result traces to all of it.
// An empty part that this cuts off belongs to the whole result, and to no shorter range of it.
pub fn Value.trim(self) -> Value fails Error {
  claim succeeds == (@kind() == :text)
  claim if succeeds { result.marked() == @marked().trimmed() }
  claim if succeeds {
    every origin: Origin { result.cites(origin) == result.marked().cites(origin) }
  }

  Value.of_text(@marked().trimmed())
}

// Replaces each occurrence of `part` in a text, as Str.replace does. The replacement is a constant,
// and the rest keeps its origins. If nothing is left, the empty text traces to all that was there.
// An empty part inside an occurrence belongs to the whole result, and to no shorter range of it.
pub fn Value.replace(self, part: Str, replacement: Str) -> Value fails Error {
  claim succeeds == (@kind() == :text)
  claim if succeeds { result.marked() == @marked().replaced(part, replacement) }

  Value.of_text(@marked().replaced(part, replacement))
}

// Changes each character of a text, as with unicode.lower_char. Each traces to the one that it was.
pub fn Value.map_chars(self, change: fn(Char) -> Char) -> Value fails Error {
  claim succeeds == (@kind() == :text)
  claim if succeeds and @is_constant() { result.is_constant() }
  claim if succeeds { result.marked().has_same_cut_off(@marked()) }
  claim if succeeds {
    every origin: Origin {
      not @marked().has_any_empty_part(origin) or result.cites(origin)
    }
  }

  Value.of_text(@marked().map_chars(change))
}

// Splits a text into a list, which traces to the whole text. Each piece traces to its own stretch,
// and an empty one to the place where it is. If there would be more than `max_parts`, the last
// piece has the rest. An empty separator matches nowhere.
pub fn Value.split(self, separator: Str, max_parts: PartCount = Int.max_value()) -> Value
    fails Error {
  claim succeeds == (@kind() == :text)
  claim if succeeds {
    @content is :text(whole)
      and result.content is :list(items)
      and items.size == whole.split(separator, max_parts).size
      and every i, item in items {
        item.content is :text(piece) and piece == whole.split(separator, max_parts)[i]
      }
  }

  claim if succeeds {
    every i, range in @marked().between(separator, max_parts) {
      every origin: Origin {
        result.items()[i].cites(origin) == @marked().piece_cites(range.start, range.end, origin)
      }
    }
  }

  claim if succeeds and @has_distinct_digests() {
    sums_up(kept => result.origins.cites(kept), origin => @cites(origin))
  }

  var pieces = List<Value>()
  for piece in take @marked().split(separator, max_parts) { pieces.push(Value.of_text(piece)) }
  Value { content: :list(pieces), origins: @all_origins() }
}

// Joins a list's texts, numbers and Bools into one text. The separator is a constant. If there are
// no items, the empty text traces to the list.
pub fn Value.join(self, separator: Str) -> Value fails Error {
  claim if @content is :list(items) and items.all(item => item.kind() == :text) { succeeds }
  claim if succeeds and not @items().is_empty() {
    result.marked() == marked.joined(@items().map(item => item.spelled()), separator)
  }

  claim if succeeds {
    every origin: Origin {
      result.cites(origin)
        == if @items().is_empty() {
          @cites(origin)
        } else {
          any item in @items() { item.cites(origin) }
        }
    }
  }

  items = @items()
  if items.is_empty() { return Value.of_text(Marked.computed("", @origins)) }
  Value.of_text(marked.joined(items.map(item => item.spelled()), separator))
}

fn Value.spelled(self) -> Marked fails Error {
  claim if @content is :text(marked) { succeeds and result == marked }
  claim if succeeds {
    every origin: Origin { result.cites(origin) == @cites(origin) }
  }

  match @content {
    :text(marked) => marked
    :number(number) => Marked.computed(number.source, @origins)
    :bool(flag) => Marked.computed("{flag}", @origins)
    :null | :list(_) | :record(_) => fail @wrong_kind(:text)
  }
}
