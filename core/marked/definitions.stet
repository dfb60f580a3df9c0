// The definitions that claims about a Marked are written in. They're never compiled. Something
// *cites* an origin if it traces to it.

part of marked

// ---- The whole text ----

pub spec fn Marked.is_constant(self) -> Bool { @marks.size == 0 and @cut_off.size == 0 }

// Whether this is one of the origins of the whole text.
pub spec fn Marked.cites(self, origin: Origin) -> Bool {
  @marks_cite(origin) or @has_cut_off(origin)
}

// Whether this is an origin of something that has a position in the text.
pub spec fn Marked.marks_cite(self, origin: Origin) -> Bool {
  any mark in @marks { mark.cites(origin) }
}

spec fn Mark.cites(self, origin: Origin) -> Bool {
  not @is_stub and @cites_within(@start, @end, origin)
}

// The same, for the part of a mark that's from `start` up to `end` in its text.
spec fn Mark.cites_within(self, start: Int, end: Int, origin: Origin) -> Bool {
  match @provenance {
    :copied(place, offset) => origin.place == place
      and origin.range is some(range)
      and range.start == offset + max(start - @start, 0)
      and range.end == offset + min(end, @end) - @start
    :changed(place, typed) => origin.place == place
      and origin.range is some(range)
      and range.start == (if start < @end { typed.start } else { typed.end })
      and range.end == (if @start < end { typed.end } else { typed.start })
    :computed(origins) => origins.list.has(origin)
  }
}

pub spec fn Marked.carries(self, list: Origins) -> Bool { @marks_carry(list) or @cut_off.has(list) }

// Whether some of the text was computed from this list.
spec fn Marked.marks_carry(self, list: Origins) -> Bool {
  any mark in @marks { not mark.is_stub and mark.provenance == :computed(list) }
}

pub spec fn Marked.has_distinct_digests(self) -> Bool {
  has_distinct_digests(origin => @cites(origin), list => @carries(list))
}

// ---- Each byte ----

// Where one byte of a text came from.
pub spec type Blame = supplied | typed(Place, Int) | changed(Place, Range) | computed(Origins)

pub spec fn Marked.blame(self, at: Int) -> Blame {
  index = @marks.find_where(mark => mark.start <= at < mark.end) else return :supplied
  @marks[index].blame(at)
}

spec fn Mark.blame(self, at: Int) -> Blame {
  match @provenance {
    :copied(place, offset) => :typed(place, offset + at - @start)
    :changed(place, typed) => :changed(place, typed)
    :computed(origins) => :computed(origins)
  }
}

spec fn Mark.is_truthful(self, bytes: [u8]) -> Bool {
  :copied(place, offset) = @provenance else return true
  @end <= bytes.size
    and every at in @start..@end { place.has_byte(offset + at - @start, bytes[at]) }
}

// Whether `part` is at this offset, and each of its bytes has the same origin there as in `part`.
pub spec fn Marked.has_stretch(self, start: Int, part: Marked) -> Bool {
  0 <= start and start + part.text.size <= @text.size and every at in 0..part.text.size {
    @text.bytes[start + at] == part.text.bytes[at] and @blame(start + at) == part.blame(at)
  }
}

// Whether `text` is at this offset, and none of it is blamed on any input.
pub spec fn Marked.supplies(self, start: Int, text: Str) -> Bool {
  0 <= start
    and start + text.size <= @text.size
    and @is_unmarked(start, start + text.size)
    and every at in 0..text.size {
      @text.bytes[start + at] == text.bytes[at] and @blame(start + at) == :supplied
    }
}

// Whether a stretch has nothing from an input in it, not even an empty part.
pub spec fn Marked.is_unmarked(self, start: Int, end: Int) -> Bool {
  every mark in @marks { mark.end <= start or end <= mark.start }
}

// Where a part starts when the parts are joined.
pub spec fn offset_of(parts: [Marked], index: Int, separator: Str) -> Int {
  require 0 <= index <= parts.size

  parts[..index].sum(part => part.text.size) + index * separator.size
}

// ---- Positions between bytes ----

// Whether this is an origin of the position between two bytes, and so of an empty piece there.
pub spec fn Marked.is_at(self, at: Int, origin: Origin) -> Bool { @touches(at, at, origin) }

// Whether this is an origin of anything in a stretch or at its edges. That counts stubs, and the
// edge of what's next to the stretch.
pub spec fn Marked.touches(self, start: Int, end: Int, origin: Origin) -> Bool {
  any mark in @marks {
    mark.start <= end and start <= mark.end and mark.cites_within(start, end, origin)
  }
}

// Whether each position in this text, and at both its ends, has just the origins that it had in
// `whole`, where this text began at `start`.
pub spec fn Marked.keeps_positions(self, whole: Marked, start: Int) -> Bool {
  every at in 0..=@text.size {
    every origin: Origin { @is_at(at, origin) == whole.is_at(start + at, origin) }
  }
}

// Whether each position in `part` still has its origins here, where it may have a neighbor's too.
pub spec fn Marked.has_positions(self, start: Int, part: Marked) -> Bool {
  every at in 0..=part.text.size {
    every origin: Origin { not part.is_at(at, origin) or @is_at(start + at, origin) }
  }
}

// ---- Empty parts ----
// An empty part either has a position in its text, or has been cut off. To ask about:
// - those at some positions, use `has_empty_part_between`
// - those at any position, use `has_positioned_empty_part`
// - those that were cut off, use `has_cut_off`
// - both kinds, use `has_any_empty_part`
// - those that would be cut off if only some ranges were kept, use `would_cut_off`

// Whether an empty part with this origin is at `first`, at `last` or between them.
pub spec fn Marked.has_empty_part_between(self, first: Int, last: Int, origin: Origin) -> Bool {
  any mark in @marks {
    mark.start == mark.end and first <= mark.start <= last and mark.cites(origin)
  }
}

pub spec fn Marked.has_positioned_empty_part(self, origin: Origin) -> Bool {
  @has_empty_part_between(0, @text.size, origin)
}

// Whether this is an origin of an empty part that was cut off.
pub spec fn Marked.has_cut_off(self, origin: Origin) -> Bool {
  any part in @cut_off { part.cites(origin) }
}

// Whether the text has an empty part with this origin, either at a position or cut off.
pub spec fn Marked.has_any_empty_part(self, origin: Origin) -> Bool {
  @has_positioned_empty_part(origin) or @has_cut_off(origin)
}

// Whether an empty part with this origin was cut off already, or isn't in any of the ranges or at
// an edge of one.
pub spec fn Marked.would_cut_off(self, ranges: [Range], origin: Origin) -> Bool {
  @has_cut_off(origin) or any mark in @marks { mark.is_empty_outside(ranges, origin) }
}

spec fn Mark.is_empty_outside(self, ranges: [Range], origin: Origin) -> Bool {
  @start == @end
    and @cites(origin)
    and not any range in ranges { range.start <= @start <= range.end }
}

proof fn empty_part_is_in_or_outside(text: Marked, ranges: [Range], origin: Origin) {
  claim if text.has_any_empty_part(origin) {
    text.would_cut_off(ranges, origin)
      or any range in ranges { text.has_empty_part_between(range.start, range.end, origin) }
  }
}

spec fn are_in_order(ranges: [Range]) -> Bool {
  every i in 0..ranges.size {
    every j in 0..i { ranges[j].end <= ranges[i].start }
  }
}

pub spec fn Marked.has_same_cut_off(self, other: Marked) -> Bool { @cut_off == other.cut_off }

pub spec fn Marked.keeps_empty_parts_of(self, before: Marked) -> Bool {
  every origin: Origin {
    not before.has_any_empty_part(origin) or @has_any_empty_part(origin)
  }
}

// ---- What a range traces to ----
// Each of these counts the origins of a range's bytes. They differ in what else they count, so use
// the one for the operation that made the range.
// - `bytes_cite` counts nothing else.
// - `kept_stretch_cites` is for what a trim or a replacement keeps. It adds the empty parts in the
//   range or at its edges.
// - `shorter_piece_cites` is for one of several pieces of a split. It's the same, except that an
//   empty range traces to its position.
// - `piece_cites` is for any piece. If that's all of the text, it adds what was cut off too.
// - `slice_cites` is for a slice, and so for `locate_range`. It's as for a piece, but leaves out
//   the empty parts at the edges unless the range is empty or all of the text.

// Whether this is where some of the bytes from `start` up to `end` came from.
pub spec fn Marked.bytes_cite(self, start: Int, end: Int, origin: Origin) -> Bool {
  start < end and any mark in @marks {
    mark.start < mark.end
      and mark.start < end
      and start < mark.end
      and mark.cites_within(start, end, origin)
  }
}

// Whether this is an origin of a stretch's bytes, or of an empty part in it or at either edge.
pub spec fn Marked.kept_stretch_cites(self, start: Int, end: Int, origin: Origin) -> Bool {
  @bytes_cite(start, end, origin) or @has_empty_part_between(start, end, origin)
}

// A piece traces to its stretch, or if it's empty, to its position.
pub spec fn Marked.shorter_piece_cites(self, start: Int, end: Int, origin: Origin) -> Bool {
  if start == end { @touches(start, end, origin) } else { @kept_stretch_cites(start, end, origin) }
}

// A piece that's all of the text traces to what was cut off too.
pub spec fn Marked.piece_cites(self, start: Int, end: Int, origin: Origin) -> Bool {
  @shorter_piece_cites(start, end, origin) or (end - start == @text.size and @has_cut_off(origin))
}

// Whether an error about a range is blamed on this origin.
pub spec fn Marked.slice_cites(self, start: Int, end: Int, origin: Origin) -> Bool {
  if start == end { return @piece_cites(start, end, origin) }
  if end - start == @text.size { return @cites(origin) }
  @bytes_cite(start, end, origin) or @has_empty_part_between(start + 1, end - 1, origin)
}

// ---- What an operation returns ----

// Whether `piece` is at this offset, and traces to all of that and nothing else.
pub spec fn Marked.has_piece(self, start: Int, piece: Marked) -> Bool {
  @has_stretch(start, piece) and piece.keeps_positions(self, start) and every origin: Origin {
    piece.cites(origin) == @piece_cites(start, start + piece.text.size, origin)
  }
}

// Whether `kept` is the stretch at this offset, with each empty part outside it cut off.
pub spec fn Marked.is_trimmed_to(self, start: Int, kept: Marked) -> Bool {
  end = start + kept.text.size
  @has_stretch(start, kept) and kept.keeps_positions(self, start) and every origin: Origin {
    kept.marks_cite(origin) == @kept_stretch_cites(start, end, origin)
      and kept.has_cut_off(origin)
        == (@has_cut_off(origin)
          or @has_empty_part_between(0, start - 1, origin)
          or @has_empty_part_between(end + 1, @text.size, origin))
  }
}

// Whether this traces to all that `whole` does, and to nothing else. If `whole` has only stubs, it
// traces to their positions too. What was cut off stays so.
pub spec fn Marked.is_remnant_of(self, whole: Marked) -> Bool {
  (not whole.is_constant() or @is_constant())
    and @has_same_cut_off(whole)
    and if every mark in whole.marks { mark.is_stub } {
      every origin: Origin {
        @marks_cite(origin) == whole.touches(0, whole.text.size, origin)
      }
    } else {
      not whole.has_distinct_digests()
        or sums_up(kept => @marks_cite(kept), origin => whole.marks_cite(origin))
    }
}
