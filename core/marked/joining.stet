// Joining texts. Each byte and each empty part keeps its origin, at its new position.

part of marked

pub fn Marked.append(edit self, other: Marked) {
  claim @text == old @text + other.text
  claim @has_stretch(0, old self) and @has_stretch(old @text.size, other)
  claim @is_constant() == ((old self).is_constant() and other.is_constant())
  claim every origin: Origin {
    @cites(origin) == ((old self).cites(origin) or other.cites(origin))
  }

  claim every origin: Origin {
    @marks_cite(origin) == ((old self).marks_cite(origin) or other.marks_cite(origin))
  }

  claim every origin: Origin {
    @has_cut_off(origin) == ((old self).has_cut_off(origin) or other.has_cut_off(origin))
  }

  claim every origin: Origin {
    @has_positioned_empty_part(origin)
      == ((old self).has_positioned_empty_part(origin) or other.has_positioned_empty_part(origin))
  }

  claim every start in 0..=old @text.size {
    every end in start..=old @text.size {
      not (old self).is_unmarked(start, end) or @is_unmarked(start, end)
    }
  }

  claim if other.is_constant() { @is_unmarked(old @text.size, @text.size) }
  claim every at: Int {
    every origin: Origin {
      @is_at(at, origin)
        == ((old self).is_at(at, origin) or other.is_at(at - old @text.size, origin))
    }
  }

  shift = @text.size
  @text.add(other.text)
  @marks.append(other.marks.map(mark => mark.shifted(shift)))
  @cut_off.extend(other.cut_off)
}

// The separator is supplied by the program.
pub fn joined(parts: [Marked], separator: Str) -> Marked {
  claim every i, part in parts { result.has_stretch(offset_of(parts, i, separator), part) }
  claim every i, part in parts { result.has_positions(offset_of(parts, i, separator), part) }
  claim every i in 1..parts.size {
    result.supplies(offset_of(parts, i, separator) - separator.size, separator)
  }

  claim parts.is_empty()
    or result.text.size == offset_of(parts, parts.size, separator) - separator.size

  // No part is forgotten, even if it's empty, and nothing else is blamed.
  claim every origin: Origin {
    result.cites(origin) == any part in parts { part.cites(origin) }
  }

  // What was cut off from a part belongs to the whole, and gets no position in it.
  claim every origin: Origin {
    result.has_cut_off(origin) == any part in parts { part.has_cut_off(origin) }
  }

  claim every origin: Origin {
    result.marks_cite(origin) == any part in parts { part.marks_cite(origin) }
  }

  claim every origin: Origin {
    result.has_positioned_empty_part(origin)
      == any part in parts { part.has_positioned_empty_part(origin) }
  }

  var whole = Marked.supplied("")
  for index, part in parts {
    invariant whole.text.size
      == if index == 0 { 0 } else { offset_of(parts, index, separator) - separator.size }
    invariant every i in 0..index { whole.has_stretch(offset_of(parts, i, separator), parts[i]) }
    invariant every i in 1..index {
      whole.supplies(offset_of(parts, i, separator) - separator.size, separator)
    }

    if index > 0 { whole.append(Marked.supplied(separator)) }
    whole.append(part)
  }

  whole
}

fn Mark.shifted(self, shift: Size) -> Mark {
  Mark { ..self, start: @start + shift, end: @end + shift }
}
