// Trimming a text, and replacing some of it. None of these forgets an empty part, though a trim or
// a replacement may cut one off.

part of marked

pub fn Marked.trimmed(self) -> Marked {
  claim result.text.size == unicode.trim(@text).size
  claim if result.text.is_empty() {
    result.is_remnant_of(self)
  } else {
    @is_trimmed_to(leading_space(@text), result)
  }

  claim result.text.is_empty() or result.keeps_empty_parts_of(self)

  trimmed = unicode.trim(@text)
  if trimmed.is_empty() { return @emptied() }
  start = leading_space(@text)
  end = start + trimmed.size
  @cut(start, end, :parts).with_cut_off(@empty_parts_outside([Range { start, end }]))
}

// Returns how many bytes of whitespace a text starts with.
pub fn leading_space(text: Str) -> Size {
  unicode.split_prefix_where(text, c => c.is_space()).0.size
}

// The replacement is supplied by the program.
pub fn Marked.replaced(self, part: Str, replacement: Str) -> Marked {
  claim if result.text.is_empty() {
    result.is_remnant_of(self)
  } else {
    every origin: Origin {
      result.marks_cite(origin)
        == any range in @between(part) { @kept_stretch_cites(range.start, range.end, origin) }
    }
  }

  claim if not result.text.is_empty() {
    every origin: Origin {
      result.has_cut_off(origin) == @would_cut_off(@between(part), origin)
    }
  }

  claim result.text.is_empty() or result.keeps_empty_parts_of(self)

  spec ranges = @between(part)
  claim result.text.size == @text.size + (ranges.size - 1) * (replacement.size - part.size)
  claim if not result.text.is_empty() {
    every i in 0..ranges.size - 1 {
      result.supplies(ranges[i].end + i * (replacement.size - part.size), replacement)
    }
  }

  claim if not result.text.is_empty() {
    every i, range in ranges {
      every at in range.start..range.end {
        result.blame(at + i * (replacement.size - part.size)) == @blame(at)
      }
    }
  }

  claim if not result.text.is_empty() {
    every i, range in ranges {
      every at in range.start..=range.end {
        every origin: Origin {
          not @is_at(at, origin) or result.is_at(at + i * (replacement.size - part.size), origin)
        }
      }
    }
  }

  stretches = @between(part)
  kept = stretches.map(range => @cut(range.start, range.end, :parts))
  prove every i in 0..kept.size {
    offset_of(kept, i, replacement) == ranges[i].start + i * (replacement.size - part.size)
  }

  changed = joined(kept, replacement)
  prove every i in 0..ranges.size - 1 {
    changed.supplies(ranges[i].end + i * (replacement.size - part.size), replacement)
  }

  // An empty part that isn't cut off is in one of the stretches, and so is in their join.
  prove every range in ranges {
    every origin: Origin {
      not @has_empty_part_between(range.start, range.end, origin)
        or changed.has_positioned_empty_part(origin)
    }
  }

  prove every origin: Origin {
    not @has_any_empty_part(origin)
      or @would_cut_off(ranges, origin)
      or changed.has_positioned_empty_part(origin)
  } by {
    empty_part_is_in_or_outside(self, ranges, origin)
  }

  prove every i, range in ranges {
    every at in range.start..=range.end {
      every origin: Origin {
        not @is_at(at, origin) or changed.is_at(at + i * (replacement.size - part.size), origin)
      }
    }
  }

  if changed.text.is_empty() { return @emptied() }
  changed.with_cut_off(@empty_parts_outside(stretches))
}

// A character that changes may change its size too, so it gets a mark of its own.
pub fn Marked.map_chars(self, change: fn(Char) -> Char) -> Marked {
  claim every origin: Origin { not @has_any_empty_part(origin) or result.cites(origin) }
  claim result.has_same_cut_off(self)
  claim if @is_constant() { result.is_constant() }

  var changed = Marked.supplied(""), start = 0
  for (at, before) in unicode.char_indices(@text) {
    invariant every origin: Origin {
      not @has_empty_part_between(0, start - 1, origin) or changed.marks_cite(origin)
    }

    // No mark starts inside the character, since each starts at a boundary.
    prove utf8_whole(@text.bytes, at) and before.utf8_size() == utf8_width(@text.bytes[at])
    prove every inner in at + 1..at + before.utf8_size() { not @text.is_boundary(inner) }
    prove every mark in @marks { mark.start <= at or at + before.utf8_size() <= mark.start }

    after = change(before)
    if after == before { continue }
    changed.append(@cut(start, at, :parts))
    start = at + before.utf8_size()
    prove every origin: Origin {
      not @has_empty_part_between(0, at, origin) or changed.marks_cite(origin)
    }

    changed.append(@cut(at, start, :stubs).changed_to(after))
  }

  changed.append(@cut(start, @text.size, :parts))
  changed.with_cut_off(@cut_off)
}

// Returns a character that stands in for this text, which is one character too.
fn Marked.changed_to(self, char: Char) -> Marked {
  claim if @is_constant() { result.is_constant() }

  text = "{char}"
  mark = @marks.first_where(mark => mark.start < mark.end) else return Marked.supplied(text)
  provenance: Provenance = match mark.provenance {
    :copied(place, offset) => :changed(place, Range { start: offset, end: offset + @text.size })
    else => mark.provenance
  }

  Marked { text, marks: [Mark { start: 0, end: text.size, provenance }] }
}

// Returns an empty text that traces to all of this one, for when nothing is left of it.
fn Marked.emptied(self) -> Marked {
  claim result.text.is_empty() and result.is_remnant_of(self)

  if @marks.all(mark => mark.is_stub) { return @as_empty_piece().with_cut_off(@cut_off) }

  // What was cut off is kept out of the new mark, which has a position once this text is joined.
  var collector = Collector.new()
  @collect_marks(edit collector)
  origins = collector.finish()
  prove if @has_distinct_digests() {
    sums_up(kept => origins.cites(kept), origin => @marks_cite(origin))
  }

  Marked.computed("", origins).with_cut_off(@cut_off)
}

fn Marked.with_cut_off(take self, take parts: List<Origins>) -> Marked {
  claim result.text == old @text and result.marks == old @marks and result.cut_off == old parts
  claim every at: Int { result.blame(at) == (old self).blame(at) }
  claim every origin: Origin { result.marks_cite(origin) == (old self).marks_cite(origin) }
  claim every origin: Origin {
    result.has_positioned_empty_part(origin) == (old self).has_positioned_empty_part(origin)
  }

  claim every at: Int {
    every origin: Origin { result.is_at(at, origin) == (old self).is_at(at, origin) }
  }

  @cut_off = parts
  self
}

// Returns the empty parts that aren't in any of these stretches or at an edge of one, along with
// those that were cut off earlier.
fn Marked.empty_parts_outside(self, kept: [Range]) -> List<Origins> {
  proved require are_in_order(kept)

  claim every origin: Origin {
    (any part in result { part.cites(origin) }) == @would_cut_off(kept, origin)
  }

  var parts = copy @cut_off
  for mark in @marks {
    if mark.start < mark.end or mark.is_stub or is_within(kept, mark.start) { continue }
    parts.push(mark.origins())
  }

  parts
}

// Whether a position is in one of the ranges, or at an edge of it.
fn is_within(ranges: [Range], at: Size) -> Bool {
  proved require are_in_order(ranges)

  claim result == any range in ranges { range.start <= at <= range.end }

  ranges.get(ranges.partition_point(range => range.end < at)) is some(next) and next.start <= at
}
