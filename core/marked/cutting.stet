// Taking slices and pieces out of a text. Each traces to its own stretch.

part of marked

// Returns none unless both offsets are at characters' boundaries, and in order.
pub fn Marked.slice(self, start: Int, end: Int) -> Marked? {
  claim (result is none) == (@text.slice(start, end) is none)
  claim if result is some(part) { part.text.size == end - start and @has_stretch(start, part) }
  claim if result is some(part) {
    every origin: Origin { part.cites(origin) == @slice_cites(start, end, origin) }
  }

  claim if result is some(part) and 0 < end - start < @text.size and @is_unmarked(start, end) {
    part.is_constant()
  }

  claim if result is some(part) and not @is_unmarked(start, end) {
    part.keeps_positions(self, start)
  }

  if @text.slice(start, end) is none { return none }
  if start == end or end - start == @text.size { return @piece(start, end) }

  // A constant isn't blamed on what's only next to it, even if it's split later.
  part = @cut(start, end, :stubs)
  is_constant = part.marks.all(mark => mark.end == 0 or mark.start == part.text.size)
  if is_constant { Marked.supplied(part.text) } else { part }
}

// Splits at each separator, until there are `max_parts`. An empty separator matches nowhere.
pub fn Marked.split(self, separator: Str, max_parts: Int) -> List<Marked> {
  claim every i, piece in result { @has_stretch(offset_of(result, i, separator), piece) }
  claim offset_of(result, result.size, separator) == @text.size + separator.size
  claim result.size == @between(separator, max_parts).size
  claim every i, range in @between(separator, max_parts) {
    result[i].text.size == range.end - range.start and @has_piece(range.start, result[i])
  }

  claim 1 <= result.size <= max(max_parts, 1)

  var pieces = List<Marked>()
  ranges = @between(separator, max_parts)
  for done, range in ranges {
    invariant pieces.size == done
    invariant offset_of(pieces, done, separator)
      == if done == 0 { 0 } else { ranges[done - 1].end + separator.size }
    invariant every i, piece in pieces {
      offset_of(pieces, i, separator) == ranges[i].start
        and piece.text.size == ranges[i].end - ranges[i].start
        and @has_piece(ranges[i].start, piece)
    }

    pieces.push(@piece(range.start, range.end))
  }

  pieces
}

// Returns the stretches between the separators, until there are `max_parts`.
pub fn Marked.between(self, separator: Str, max_parts: Int = Int.max_value()) -> List<Range> {
  claim 1 <= result.size <= max(max_parts, 1)
  claim result[0].start == 0 and result[result.size - 1].end == @text.size
  claim every range in result { range.end <= @text.size }
  claim every i in 1..result.size {
    result[i].start == result[i - 1].end + separator.size
      and appears_at(@text.bytes, separator.bytes, result[i - 1].end)
  }

  // No separator is passed over, except in the last stretch when no more are allowed.
  claim if separator.is_empty() {
    result.size == 1
  } else {
    every i, range in result {
      i + 1 >= max_parts
        or every at in range.start..range.end { not appears_at(@text.bytes, separator.bytes, at) }
    }
  }

  var ranges = List<Range>(), start = 0
  while ranges.size + 1 < max_parts and @find(separator, start) is some(end) {
    invariant 0 <= start <= @text.size and ranges.size < max(max_parts, 1)
    invariant if ranges.last() is some(last) {
      ranges[0].start == 0 and start == last.end + separator.size and not separator.is_empty()
    } else {
      start == 0
    }

    invariant every range in ranges {
      range.end <= @text.size and appears_at(@text.bytes, separator.bytes, range.end)
    }

    invariant every i in 1..ranges.size { ranges[i].start == ranges[i - 1].end + separator.size }
    invariant every range in ranges {
      every at in range.start..range.end { not appears_at(@text.bytes, separator.bytes, at) }
    }

    ranges.push(Range { start, end })
    start = end + separator.size
  }

  ranges.push(Range { start, end: @text.size })
  ranges
}

// Returns where `part` next occurs, at or after `start`.
fn Marked.find(self, part: Str, start: Size) -> Size? {
  if part.is_empty() { return none }
  start + (try @text.bytes[start..].find_bytes(part))
}

// A piece has no neighbor that could claim an empty part at its edge, so it keeps those.
fn Marked.piece(self, start: Size, end: Size) -> Marked {
  claim result.text.size == end - start and @has_piece(start, result)

  part = @cut(start, end, :parts)
  piece = if start == end { part.as_empty_piece() } else { part }
  if end - start == @text.size { piece.with_cut_off(@cut_off) } else { piece }
}

// Returns an empty text that's blamed on each mark, even a stub.
fn Marked.as_empty_piece(self) -> Marked {
  proved require every mark in @marks { mark.start == mark.end }

  claim result.text.is_empty() and result.is_constant() == @marks.is_empty()
  claim every origin: Origin {
    result.cites(origin) == @touches(0, @text.size, origin)
      and result.is_at(0, origin) == @touches(0, @text.size, origin)
  }

  Marked {
    text: "",
    marks: @marks.map(mark => Mark { start: 0, end: 0, provenance: mark.provenance }),
  }
}

// What a cut makes of the empty parts at its two ends.
type Ends = parts | stubs

// This leaves out what was cut off, even if the stretch is the whole text.
fn Marked.cut(self, start: Size, end: Size, ends: Ends) -> Marked {
  require start <= end <= @text.size

  claim result.text.size == end - start and @has_stretch(start, result)
  claim result.keeps_positions(self, start)
  claim if @is_constant() { result.is_constant() }
  claim every origin: Origin {
    result.cites(origin) == match ends {
      :parts => @kept_stretch_cites(start, end, origin)
      :stubs =>
        @bytes_cite(start, end, origin) or @has_empty_part_between(start + 1, end - 1, origin)
    }
  }

  claim result.cut_off.is_empty()
  claim if ends == :parts {
    every origin: Origin {
      result.has_positioned_empty_part(origin) == @has_empty_part_between(start, end, origin)
    }
  }

  claim if start < end {
    result.is_unmarked(0, end - start) == @is_unmarked(start, end)
  }

  first = @marks.partition_point(mark => mark.end < start)
  after = @marks.partition_point(mark => mark.start <= end)
  marks = @marks[first..after].map(mark => mark.clipped(start, end, ends))
  Marked { text: @text[start..end], marks }
}

// Returns the part of this mark that's within a cut, with offsets from the start of the cut.
fn Mark.clipped(self, start: Size, end: Size, ends: Ends) -> Mark {
  (from, to) = (max(@start, start), min(@end, end))
  provenance: Provenance = match @provenance {
    :copied(place, offset) => :copied(place, offset + (from - @start))
    :changed(place, typed) if from == to =>
      :copied(place, if from == @start { typed.start } else { typed.end })
    else => @provenance
  }

  is_stub = if @start < @end {
    from == to
  } else {
    @is_stub or (ends == :stubs and (from == start or from == end))
  }

  Mark { start: from - start, end: to - start, provenance, is_stub }
}
