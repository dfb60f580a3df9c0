// Splitting and joining texts. Each stretch keeps its own origin through any number of these.

part of traced

pub type PartCount = Int where it >= 1

// Returns the bytes of a text from `start` up to but not including `end`. Fails if that leaves the
// text or splits a character.
pub fn Value.slice(self, start: Int, end: Int) -> Value fails Error {
  claim succeeds == (@content is :text(whole) and whole.text.slice(start, end) is not none)
  claim if succeeds {
    result.text().size == end - start and @marked().has_stretch(start, result.marked())
  }

  claim if succeeds {
    every origin: Origin {
      result.cites(origin) == @marked().range_cites(start, end, origin)
    }
  }

  claim if succeeds and 0 < end - start < @text().size and @marked().is_unmarked(start, end) {
    result.is_constant()
  }

  stretch = @marked().slice(start, end)
    else fail Error { problem: :bad_range(start, end), locations: @locations() }

  Value.of_text(stretch)
}

// Removes the whitespace around a text. If that's all there was, the result traces to all of it.
// An empty part that this cuts off belongs to the whole result, and to no shorter range of it.
pub fn Value.trim(self) -> Value fails Error {
  claim succeeds == (@kind() == :text)
  claim if succeeds { result.marked() == @marked().trimmed() }
  claim if succeeds {
    every origin: Origin { result.cites(origin) == result.marked().cites(origin) }
  }

  Value.of_text(@marked().trimmed())
}

// Splits a text into a list, which traces to the whole text. Each piece traces to its own stretch,
// and an empty one to the place where it is. If there would be more than `max_parts`, the last
// piece has the rest. An empty separator matches nowhere.
pub fn Value.split(self, separator: Str, max_parts: PartCount = Int.max_value()) -> Value
    fails Error {
  claim succeeds == (@kind() == :text)
  claim if succeeds {
    @content is :text(whole)
      and result.content is :list(items)
      and items.size == whole.split(separator, max_parts).size
      and every i, item in items {
        item.content is :text(piece) and piece == whole.split(separator, max_parts)[i]
      }
  }

  claim if succeeds {
    every i, range in @marked().between(separator, max_parts) {
      every origin: Origin {
        result.items()[i].cites(origin) == @marked().piece_cites(range.start, range.end, origin)
      }
    }
  }

  claim if succeeds and @has_distinct_digests() {
    sums_up(kept => result.origins.cites(kept), origin => @cites(origin))
  }

  var pieces = List<Value>()
  for piece in take @marked().split(separator, max_parts) { pieces.push(Value.of_text(piece)) }
  Value { content: :list(pieces), origins: @all_origins() }
}

// Joins a list's texts, numbers and Bools into one text. The separator is a constant. If there are
// no items, the empty text traces to the list.
pub fn Value.join(self, separator: Str) -> Value fails Error {
  claim if @content is :list(items) and items.all(item => item.kind() == :text) { succeeds }
  claim if succeeds and not @items().is_empty() {
    result.marked() == marked.joined(@items().map(item => item.spelled()), separator)
  }

  claim if succeeds {
    every origin: Origin {
      result.cites(origin)
        == if @items().is_empty() {
          @cites(origin)
        } else {
          any item in @items() { item.cites(origin) }
        }
    }
  }

  items = @items()
  if items.is_empty() { return Value.of_text(Marked.computed("", @origins)) }
  Value.of_text(marked.joined(items.map(item => item.spelled()), separator))
}

fn Value.spelled(self) -> Marked fails Error {
  claim if @content is :text(marked) { succeeds and result == marked }
  claim if succeeds {
    every origin: Origin { result.cites(origin) == @cites(origin) }
  }

  match @content {
    :text(marked) => marked
    :number(number) => Marked.computed(number.source, @origins)
    :bool(flag) => Marked.computed("{flag}", @origins)
    :null | :list(_) | :record(_) => fail @wrong_kind(:text)
  }
}

// Replaces a record's text field with one field for each of its pieces, at the end of the record.
// The last has the rest of the text. If there are too few pieces, the fields that are left over
// are empty, and trace to the whole text.
pub fn Value.split_field(take self, name: Str, separator: Str, into: [Str]) -> Value fails Error {
  require not into.is_empty()

  claim succeeds
    == ((old self).has(name)
      and (old self).field(name).kind() == :text
      and every i, new_name in into {
        (new_name == name or not (old self).has(new_name))
          and every j in 0..i { into[j] != new_name }
      })

  claim if succeeds { result.is_same_except(old self, [name] + into) }
  claim if succeeds { result.has(name) == into.has(name) }
  claim if succeeds {
    every i, piece in (old self).field(name).marked().split(separator, into.size) {
      result.field(into[i]).marked() == piece
    }
  }

  // No other field is overwritten, whatever names are asked for.
  claim if succeeds { result.keeps_fields_of(old self, given_up: [name]) }

  whole = copy @field(name).marked()
  pieces = whole.split(separator, into.size)
  var rest = @remove(name)
  for index, new_name in into {
    invariant rest.is_same_except(old self, [name] + into[..index])
    invariant rest.keeps_fields_of(old self, [name])
    invariant rest.has(name) == into[..index].has(name)
    invariant every i in 0..index {
      (into[i] == name or not (old self).has(into[i])) and every j in 0..i { into[j] != into[i] }
    }

    invariant every i in 0..index {
      rest.content is :record(fields)
        and fields.by_name.get(into[i]) is some(field)
        and field.content is :text(piece)
        and (i >= pieces.size or piece == pieces[i])
    }

    rest.add(new_name, Value.of_text(pieces.get(index) else Marked.computed("", whole.origins())))
  }

  rest
}

// Replaces some fields of a record with one that joins them, at the end of the record.
pub fn Value.join_fields(take self, names: [Str], separator: Str, into: Str) -> Value fails Error {
  claim if (old self).kind() == :record
      and (names.has(into) or not (old self).has(into))
      and every name in names {
        (old self).has(name) and (old self).field(name).kind() == :text
      } {
    succeeds
  }

  claim if succeeds { result.is_same_except(old self, names + [into]) }
  claim if succeeds {
    every name in names { result.has(name) == (name == into) }
  }

  claim if succeeds {
    identical(result.field(into), list(names.map(name => (old self).field(name))).join(separator))
  }

  claim if succeeds {
    every origin: Origin {
      result.field_cites(into, origin) == any name in names { (old self).field_cites(name, origin) }
    }
  }

  // No other field is overwritten, whatever name is asked for.
  claim if succeeds { result.keeps_fields_of(old self, given_up: names) }

  joined = list(names.map(name => @field(name))).join(separator)
  :record(fields) = edit @content else fail @wrong_kind(:record)
  fields.remove(names)
  add_field(edit fields, into, joined)
  self
}

fn Value.add(edit self, name: Str, take value: Value) fails Error {
  :record(fields) = edit @content else fail @wrong_kind(:record)
  add_field(edit fields, name, value)
}
