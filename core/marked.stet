// A text that knows where each of its stretches came from.

import unicode

import ./input { Place }
import ./origin { Collector, Origin, Origins, Range, has_distinct_digests, sums_up }

// What no mark covers was supplied by the program.
//
// `cut_off` has the origins of each empty part that was inside what a trim or a replacement took
// away. Those belong to the whole text, and have no position in it.
pub type Marked { pub readonly text: Text, marks: List<Mark>, cut_off: List<Origins> = [] }
  claim every mark in @marks { mark.end <= @text.size }
  claim every i in 0..@marks.size {
    every j in 0..i { @marks[j].end <= @marks[i].start }
  }
  claim every mark in @marks {
    @text.is_boundary(mark.start) and @text.is_boundary(mark.end)
  }

  // A changed character is never cut in two.
  claim every mark in @marks {
    mark.provenance is not :changed(_, _)
      or every at in mark.start + 1..mark.end { not @text.is_boundary(at) }
  }

  // A stretch that's said to be copied from the input really is what was typed there.
  claim every mark in @marks { mark.is_truthful(@text.bytes) }

// A mark may be empty, so that an empty part of a text isn't forgotten.
//
// A stub is what's left of a mark when a cut takes all its bytes. The text isn't blamed on it, but
// it says where that position was typed, in case a later split leaves an empty piece there.
type Mark { start: Size, end: Size, provenance: Provenance, is_stub: Bool = false }
  where if start < end { not is_stub } else { start == end and provenance is not :changed(_, _) }

type Provenance =
  | copied(place: Place, offset: Size)   // Byte for byte, from this offset in an input's text.
  | changed(place: Place, typed: Range)  // One character, in place of the one that's there.
  | computed(Origins)                    // Each part of the stretch is due to all of these.

// What a cut makes of the empty parts at its two ends.
type Ends = parts | stubs

pub fn Marked.supplied(text: Str) -> Marked {
  claim result.text == text and result.is_constant()

  Marked { text, marks: [] }
}

pub fn Marked.of_input(place: Place) -> Marked {
  claim result.text == place.text()
  claim every at in 0..result.text.size { result.blame(at) == :typed(place, at) }
  claim result.cites(Origin { range: Range { start: 0, end: result.text.size }, place })
  claim every origin: Origin { not result.cites(origin) or origin.place == place }

  text = place.text() else panic("the place holds a text")
  Marked { text, marks: [Mark { start: 0, end: text.size, provenance: :copied(place, 0) }] }
}

pub fn Marked.computed(text: Str, origins: Origins) -> Marked {
  claim result.text == text and result.is_constant() == origins.is_empty()
  claim every origin: Origin { result.cites(origin) == origins.cites(origin) }
  claim every origin: Origin { result.marks_cite(origin) == origins.cites(origin) }

  if origins.is_empty() { return Marked.supplied(text) }
  Marked { text, marks: [Mark { start: 0, end: text.size, provenance: :computed(origins) }] }
}

pub fn Marked.collect(self, edit collector: Collector) {
  claim every origin: Origin {
    collector.cites(origin) == ((old collector).cites(origin) or @cites(origin))
  }

  claim every list: Origins {
    collector.carries(list) == ((old collector).carries(list) or @carries(list))
  }

  claim if @is_constant() { collector.is_empty() == (old collector).is_empty() }

  @collect_marks(edit collector)
  for part in @cut_off { collector.add_all(part) }
}

fn Marked.collect_marks(self, edit collector: Collector) {
  claim every origin: Origin {
    collector.cites(origin) == ((old collector).cites(origin) or @marks_cite(origin))
  }

  claim every list: Origins {
    collector.carries(list) == ((old collector).carries(list) or @marks_carry(list))
  }

  claim if @is_constant() { collector.is_empty() == (old collector).is_empty() }

  for done, mark in @marks {
    // So far, it has added just what the earlier marks cite.
    invariant every origin: Origin {
      collector.cites(origin)
        == ((old collector).cites(origin) or any i in 0..done { @marks[i].cites(origin) })
    }

    if mark.is_stub { continue }
    match mark.traced_to() {
      :typed(origin) => collector.add(origin)
      :computed(origins) => collector.add_all(origins)
    }
  }
}

pub fn Marked.origins(self) -> Origins {
  claim if @is_constant() { result.is_empty() }
  claim if @has_distinct_digests() {
    sums_up(kept => result.cites(kept), origin => @cites(origin))
  }

  var collector = Collector.new()
  @collect(edit collector)
  collector.finish()
}

// Most marks have one origin, which is collected without making a list for it.
type TracedTo = typed(Origin) | computed(Origins)

fn Mark.traced_to(self) -> TracedTo {
  match @provenance {
    :copied(place, offset) =>
      :typed(Origin { range: Range { start: offset, end: offset + (@end - @start) }, place })
    :changed(place, typed) => :typed(Origin { range: typed, place })
    :computed(origins) => :computed(origins)
  }
}

fn Mark.origins(self) -> Origins {
  claim every origin: Origin { result.cites(origin) == @cites_within(@start, @end, origin) }

  match @traced_to() {
    :typed(origin) => Origins.of([origin])
    :computed(origins) => origins
  }
}

pub fn Marked.append(edit self, other: Marked) {
  claim @text == old @text + other.text
  claim @has_stretch(0, old self) and @has_stretch(old @text.size, other)
  claim @is_constant() == ((old self).is_constant() and other.is_constant())
  claim every origin: Origin {
    @cites(origin) == ((old self).cites(origin) or other.cites(origin))
  }

  claim every origin: Origin {
    @marks_cite(origin) == ((old self).marks_cite(origin) or other.marks_cite(origin))
  }

  claim every origin: Origin {
    @has_cut_off(origin) == ((old self).has_cut_off(origin) or other.has_cut_off(origin))
  }

  claim every origin: Origin {
    @has_positioned_empty_part(origin)
      == ((old self).has_positioned_empty_part(origin) or other.has_positioned_empty_part(origin))
  }

  claim every start in 0..=old @text.size {
    every end in start..=old @text.size {
      not (old self).is_unmarked(start, end) or @is_unmarked(start, end)
    }
  }

  claim if other.is_constant() { @is_unmarked(old @text.size, @text.size) }
  claim every at: Int {
    every origin: Origin {
      @is_at(at, origin)
        == ((old self).is_at(at, origin) or other.is_at(at - old @text.size, origin))
    }
  }

  shift = @text.size
  @text.add(other.text)
  @marks.append(other.marks.map(mark => mark.shifted(shift)))
  @cut_off.extend(other.cut_off)
}

// The separator is supplied by the program.
pub fn joined(parts: [Marked], separator: Str) -> Marked {
  claim every i, part in parts { result.has_stretch(offset_of(parts, i, separator), part) }
  claim every i, part in parts { result.has_positions(offset_of(parts, i, separator), part) }
  claim every i in 1..parts.size {
    result.supplies(offset_of(parts, i, separator) - separator.size, separator)
  }

  claim parts.is_empty()
    or result.text.size == offset_of(parts, parts.size, separator) - separator.size

  // No part is forgotten, even if it's empty, and nothing else is blamed.
  claim every origin: Origin {
    result.cites(origin) == any part in parts { part.cites(origin) }
  }

  // What was cut off from a part belongs to the whole, and gets no position in it.
  claim every origin: Origin {
    result.has_cut_off(origin) == any part in parts { part.has_cut_off(origin) }
  }

  claim every origin: Origin {
    result.marks_cite(origin) == any part in parts { part.marks_cite(origin) }
  }

  claim every origin: Origin {
    result.has_positioned_empty_part(origin)
      == any part in parts { part.has_positioned_empty_part(origin) }
  }

  var whole = Marked.supplied("")
  for index, part in parts {
    invariant whole.text.size
      == if index == 0 { 0 } else { offset_of(parts, index, separator) - separator.size }
    invariant every i in 0..index { whole.has_stretch(offset_of(parts, i, separator), parts[i]) }
    invariant every i in 1..index {
      whole.supplies(offset_of(parts, i, separator) - separator.size, separator)
    }

    if index > 0 { whole.append(Marked.supplied(separator)) }
    whole.append(part)
  }

  whole
}

fn Mark.shifted(self, shift: Size) -> Mark {
  Mark { ..self, start: @start + shift, end: @end + shift }
}

// Returns none unless both offsets are at characters' boundaries, and in order.
pub fn Marked.slice(self, start: Int, end: Int) -> Marked? {
  claim (result is none) == (@text.slice(start, end) is none)
  claim if result is some(part) { part.text.size == end - start and @has_stretch(start, part) }
  claim if result is some(part) {
    every origin: Origin { part.cites(origin) == @slice_cites(start, end, origin) }
  }

  claim if result is some(part) and 0 < end - start < @text.size and @is_unmarked(start, end) {
    part.is_constant()
  }

  claim if result is some(part) and not @is_unmarked(start, end) {
    part.keeps_positions(self, start)
  }

  if @text.slice(start, end) is none { return none }
  if start == end or end - start == @text.size { return @piece(start, end) }

  // A constant isn't blamed on what's only next to it, even if it's split later.
  part = @cut(start, end, :stubs)
  is_constant = part.marks.all(mark => mark.end == 0 or mark.start == part.text.size)
  if is_constant { Marked.supplied(part.text) } else { part }
}

// Splits at each separator, until there are `max_parts`. An empty separator matches nowhere.
pub fn Marked.split(self, separator: Str, max_parts: Int) -> List<Marked> {
  claim every i, piece in result { @has_stretch(offset_of(result, i, separator), piece) }
  claim offset_of(result, result.size, separator) == @text.size + separator.size
  claim result.size == @between(separator, max_parts).size
  claim every i, range in @between(separator, max_parts) {
    result[i].text.size == range.end - range.start and @has_piece(range.start, result[i])
  }

  claim 1 <= result.size <= max(max_parts, 1)

  var pieces = List<Marked>()
  ranges = @between(separator, max_parts)
  for done, range in ranges {
    invariant pieces.size == done
    invariant offset_of(pieces, done, separator)
      == if done == 0 { 0 } else { ranges[done - 1].end + separator.size }
    invariant every i, piece in pieces {
      offset_of(pieces, i, separator) == ranges[i].start
        and piece.text.size == ranges[i].end - ranges[i].start
        and @has_piece(ranges[i].start, piece)
    }

    pieces.push(@piece(range.start, range.end))
  }

  pieces
}

// Returns the stretches between the separators, until there are `max_parts`.
pub fn Marked.between(self, separator: Str, max_parts: Int = Int.max_value()) -> List<Range> {
  claim 1 <= result.size <= max(max_parts, 1)
  claim result[0].start == 0 and result[result.size - 1].end == @text.size
  claim every range in result { range.end <= @text.size }
  claim every i in 1..result.size {
    result[i].start == result[i - 1].end + separator.size
      and appears_at(@text.bytes, separator.bytes, result[i - 1].end)
  }

  // No separator is passed over, except in the last stretch when no more are allowed.
  claim if separator.is_empty() {
    result.size == 1
  } else {
    every i, range in result {
      i + 1 >= max_parts
        or every at in range.start..range.end { not appears_at(@text.bytes, separator.bytes, at) }
    }
  }

  var ranges = List<Range>(), start = 0
  while ranges.size + 1 < max_parts and @find(separator, start) is some(end) {
    invariant 0 <= start <= @text.size and ranges.size < max(max_parts, 1)
    invariant if ranges.last() is some(last) {
      ranges[0].start == 0 and start == last.end + separator.size and not separator.is_empty()
    } else {
      start == 0
    }

    invariant every range in ranges {
      range.end <= @text.size and appears_at(@text.bytes, separator.bytes, range.end)
    }

    invariant every i in 1..ranges.size { ranges[i].start == ranges[i - 1].end + separator.size }
    invariant every range in ranges {
      every at in range.start..range.end { not appears_at(@text.bytes, separator.bytes, at) }
    }

    ranges.push(Range { start, end })
    start = end + separator.size
  }

  ranges.push(Range { start, end: @text.size })
  ranges
}

// Returns where `part` next occurs, at or after `start`.
fn Marked.find(self, part: Str, start: Size) -> Size? {
  if part.is_empty() { return none }
  start + (try @text.bytes[start..].find_bytes(part))
}

pub fn Marked.trimmed(self) -> Marked {
  claim result.text.size == unicode.trim(@text).size
  claim if result.text.is_empty() {
    result.is_remnant_of(self)
  } else {
    @is_trimmed_to(leading_space(@text), result)
  }

  claim result.text.is_empty() or result.keeps_empty_parts_of(self)

  trimmed = unicode.trim(@text)
  if trimmed.is_empty() { return @emptied() }
  start = leading_space(@text)
  end = start + trimmed.size
  @cut(start, end, :parts).with_cut_off(@empty_parts_outside([Range { start, end }]))
}

// Returns how many bytes of whitespace a text starts with.
pub fn leading_space(text: Str) -> Size {
  unicode.split_prefix_where(text, c => c.is_space()).0.size
}

// The replacement is supplied by the program.
pub fn Marked.replaced(self, part: Str, replacement: Str) -> Marked {
  claim if result.text.is_empty() {
    result.is_remnant_of(self)
  } else {
    every origin: Origin {
      result.marks_cite(origin)
        == any range in @between(part) { @kept_stretch_cites(range.start, range.end, origin) }
    }
  }

  claim if not result.text.is_empty() {
    every origin: Origin {
      result.has_cut_off(origin) == @would_cut_off(@between(part), origin)
    }
  }

  claim result.text.is_empty() or result.keeps_empty_parts_of(self)

  spec ranges = @between(part)
  claim result.text.size == @text.size + (ranges.size - 1) * (replacement.size - part.size)
  claim if not result.text.is_empty() {
    every i in 0..ranges.size - 1 {
      result.supplies(ranges[i].end + i * (replacement.size - part.size), replacement)
    }
  }

  claim if not result.text.is_empty() {
    every i, range in ranges {
      every at in range.start..range.end {
        result.blame(at + i * (replacement.size - part.size)) == @blame(at)
      }
    }
  }

  claim if not result.text.is_empty() {
    every i, range in ranges {
      every at in range.start..=range.end {
        every origin: Origin {
          not @is_at(at, origin) or result.is_at(at + i * (replacement.size - part.size), origin)
        }
      }
    }
  }

  stretches = @between(part)
  kept = stretches.map(range => @cut(range.start, range.end, :parts))
  prove every i in 0..kept.size {
    offset_of(kept, i, replacement) == ranges[i].start + i * (replacement.size - part.size)
  }

  changed = joined(kept, replacement)
  prove every i in 0..ranges.size - 1 {
    changed.supplies(ranges[i].end + i * (replacement.size - part.size), replacement)
  }

  // An empty part that isn't cut off is in one of the stretches, and so is in their join.
  prove every range in ranges {
    every origin: Origin {
      not @has_empty_part_between(range.start, range.end, origin)
        or changed.has_positioned_empty_part(origin)
    }
  }

  prove every origin: Origin {
    not @has_any_empty_part(origin)
      or @would_cut_off(ranges, origin)
      or changed.has_positioned_empty_part(origin)
  } by {
    empty_part_is_in_or_outside(self, ranges, origin)
  }

  prove every i, range in ranges {
    every at in range.start..=range.end {
      every origin: Origin {
        not @is_at(at, origin) or changed.is_at(at + i * (replacement.size - part.size), origin)
      }
    }
  }

  if changed.text.is_empty() { return @emptied() }
  changed.with_cut_off(@empty_parts_outside(stretches))
}

fn Marked.with_cut_off(take self, take parts: List<Origins>) -> Marked {
  claim result.text == old @text and result.marks == old @marks and result.cut_off == old parts
  claim every at: Int { result.blame(at) == (old self).blame(at) }
  claim every origin: Origin { result.marks_cite(origin) == (old self).marks_cite(origin) }
  claim every origin: Origin {
    result.has_positioned_empty_part(origin) == (old self).has_positioned_empty_part(origin)
  }

  claim every at: Int {
    every origin: Origin { result.is_at(at, origin) == (old self).is_at(at, origin) }
  }

  @cut_off = parts
  self
}

// Returns the empty parts that aren't in any of these stretches or at an edge of one, along with
// those that were cut off earlier.
fn Marked.empty_parts_outside(self, kept: [Range]) -> List<Origins> {
  proved require are_in_order(kept)

  claim every origin: Origin {
    (any part in result { part.cites(origin) }) == @would_cut_off(kept, origin)
  }

  var parts = copy @cut_off
  for mark in @marks {
    if mark.start < mark.end or mark.is_stub or is_within(kept, mark.start) { continue }
    parts.push(mark.origins())
  }

  parts
}

// Whether a position is in one of the ranges, or at an edge of it.
fn is_within(ranges: [Range], at: Size) -> Bool {
  proved require are_in_order(ranges)

  claim result == any range in ranges { range.start <= at <= range.end }

  ranges.get(ranges.partition_point(range => range.end < at)) is some(next) and next.start <= at
}

// A character that changes may change its size too, so it gets a mark of its own.
pub fn Marked.map_chars(self, change: fn(Char) -> Char) -> Marked {
  claim every origin: Origin { not @has_any_empty_part(origin) or result.cites(origin) }
  claim result.has_same_cut_off(self)
  claim if @is_constant() { result.is_constant() }

  var changed = Marked.supplied(""), start = 0
  for (at, before) in unicode.char_indices(@text) {
    invariant every origin: Origin {
      not @has_empty_part_between(0, start - 1, origin) or changed.marks_cite(origin)
    }

    // No mark starts inside the character, since each starts at a boundary.
    prove utf8_whole(@text.bytes, at) and before.utf8_size() == utf8_width(@text.bytes[at])
    prove every inner in at + 1..at + before.utf8_size() { not @text.is_boundary(inner) }
    prove every mark in @marks { mark.start <= at or at + before.utf8_size() <= mark.start }

    after = change(before)
    if after == before { continue }
    changed.append(@cut(start, at, :parts))
    start = at + before.utf8_size()
    prove every origin: Origin {
      not @has_empty_part_between(0, at, origin) or changed.marks_cite(origin)
    }

    changed.append(@cut(at, start, :stubs).changed_to(after))
  }

  changed.append(@cut(start, @text.size, :parts))
  changed.with_cut_off(@cut_off)
}

// Returns a character that stands in for this text, which is one character too.
fn Marked.changed_to(self, char: Char) -> Marked {
  claim if @is_constant() { result.is_constant() }

  text = "{char}"
  mark = @marks.first_where(mark => mark.start < mark.end) else return Marked.supplied(text)
  provenance: Provenance = match mark.provenance {
    :copied(place, offset) => :changed(place, Range { start: offset, end: offset + @text.size })
    else => mark.provenance
  }

  Marked { text, marks: [Mark { start: 0, end: text.size, provenance }] }
}

// Returns an empty text that traces to all of this one, for when nothing is left of it.
fn Marked.emptied(self) -> Marked {
  claim result.text.is_empty() and result.is_remnant_of(self)

  if @marks.all(mark => mark.is_stub) { return @as_empty_piece().with_cut_off(@cut_off) }

  // What was cut off is kept out of the new mark, which has a position once this text is joined.
  var collector = Collector.new()
  @collect_marks(edit collector)
  origins = collector.finish()
  prove if @has_distinct_digests() {
    sums_up(kept => origins.cites(kept), origin => @marks_cite(origin))
  }

  Marked.computed("", origins).with_cut_off(@cut_off)
}

// Returns an empty text that's blamed on each mark, even a stub.
fn Marked.as_empty_piece(self) -> Marked {
  proved require every mark in @marks { mark.start == mark.end }

  claim result.text.is_empty() and result.is_constant() == @marks.is_empty()
  claim every origin: Origin {
    result.cites(origin) == @touches(0, @text.size, origin)
      and result.is_at(0, origin) == @touches(0, @text.size, origin)
  }

  Marked {
    text: "",
    marks: @marks.map(mark => Mark { start: 0, end: 0, provenance: mark.provenance }),
  }
}

// A piece has no neighbor that could claim an empty part at its edge, so it keeps those.
fn Marked.piece(self, start: Size, end: Size) -> Marked {
  claim result.text.size == end - start and @has_piece(start, result)

  part = @cut(start, end, :parts)
  piece = if start == end { part.as_empty_piece() } else { part }
  if end - start == @text.size { piece.with_cut_off(@cut_off) } else { piece }
}

// This leaves out what was cut off, even if the stretch is the whole text.
fn Marked.cut(self, start: Size, end: Size, ends: Ends) -> Marked {
  require start <= end <= @text.size

  claim result.text.size == end - start and @has_stretch(start, result)
  claim result.keeps_positions(self, start)
  claim if @is_constant() { result.is_constant() }
  claim every origin: Origin {
    result.cites(origin) == match ends {
      :parts => @kept_stretch_cites(start, end, origin)
      :stubs =>
        @bytes_cite(start, end, origin) or @has_empty_part_between(start + 1, end - 1, origin)
    }
  }

  claim result.cut_off.is_empty()
  claim if ends == :parts {
    every origin: Origin {
      result.has_positioned_empty_part(origin) == @has_empty_part_between(start, end, origin)
    }
  }

  claim if start < end {
    result.is_unmarked(0, end - start) == @is_unmarked(start, end)
  }

  first = @marks.partition_point(mark => mark.end < start)
  after = @marks.partition_point(mark => mark.start <= end)
  marks = @marks[first..after].map(mark => mark.clipped(start, end, ends))
  Marked { text: @text[start..end], marks }
}

// Returns the part of this mark that's within a cut, with offsets from the start of the cut.
fn Mark.clipped(self, start: Size, end: Size, ends: Ends) -> Mark {
  (from, to) = (max(@start, start), min(@end, end))
  provenance: Provenance = match @provenance {
    :copied(place, offset) => :copied(place, offset + (from - @start))
    :changed(place, typed) if from == to =>
      :copied(place, if from == @start { typed.start } else { typed.end })
    else => @provenance
  }

  is_stub = if @start < @end {
    from == to
  } else {
    @is_stub or (ends == :stubs and (from == start or from == end))
  }

  Mark { start: from - start, end: to - start, provenance, is_stub }
}

// The claims above are written in terms of these definitions, which are never compiled.

// Where one byte of a text came from.
pub spec type Blame = supplied | typed(Place, Int) | changed(Place, Range) | computed(Origins)

pub spec fn Marked.blame(self, at: Int) -> Blame {
  index = @marks.find_where(mark => mark.start <= at < mark.end) else return :supplied
  @marks[index].blame(at)
}

spec fn Mark.blame(self, at: Int) -> Blame {
  match @provenance {
    :copied(place, offset) => :typed(place, offset + at - @start)
    :changed(place, typed) => :changed(place, typed)
    :computed(origins) => :computed(origins)
  }
}

// Whether `part` is at this offset, and each of its bytes has the same origin there as in `part`.
pub spec fn Marked.has_stretch(self, start: Int, part: Marked) -> Bool {
  0 <= start and start + part.text.size <= @text.size and every at in 0..part.text.size {
    @text.bytes[start + at] == part.text.bytes[at] and @blame(start + at) == part.blame(at)
  }
}

pub spec fn Marked.is_constant(self) -> Bool { @marks.size == 0 and @cut_off.size == 0 }

spec fn Mark.is_truthful(self, bytes: [u8]) -> Bool {
  :copied(place, offset) = @provenance else return true
  @end <= bytes.size
    and every at in @start..@end { place.has_byte(offset + at - @start, bytes[at]) }
}

// Whether `text` is at this offset, and none of it is blamed on any input.
pub spec fn Marked.supplies(self, start: Int, text: Str) -> Bool {
  0 <= start
    and start + text.size <= @text.size
    and @is_unmarked(start, start + text.size)
    and every at in 0..text.size {
      @text.bytes[start + at] == text.bytes[at] and @blame(start + at) == :supplied
    }
}

// Whether a stretch has nothing from an input in it, not even an empty part.
pub spec fn Marked.is_unmarked(self, start: Int, end: Int) -> Bool {
  every mark in @marks { mark.end <= start or end <= mark.start }
}

// Where a part starts when the parts are joined.
pub spec fn offset_of(parts: [Marked], index: Int, separator: Str) -> Int {
  require 0 <= index <= parts.size

  parts[..index].sum(part => part.text.size) + index * separator.size
}

// Whether this is one of the origins of the whole text.
pub spec fn Marked.cites(self, origin: Origin) -> Bool {
  @marks_cite(origin) or @has_cut_off(origin)
}

// Whether this is an origin of something that has a position in the text.
pub spec fn Marked.marks_cite(self, origin: Origin) -> Bool {
  any mark in @marks { mark.cites(origin) }
}

// Whether this is an origin of an empty part that was cut off.
pub spec fn Marked.has_cut_off(self, origin: Origin) -> Bool {
  any part in @cut_off { part.cites(origin) }
}

pub spec fn Marked.has_same_cut_off(self, other: Marked) -> Bool { @cut_off == other.cut_off }

spec fn Mark.cites(self, origin: Origin) -> Bool {
  not @is_stub and @cites_within(@start, @end, origin)
}

// The same, for the part of a mark that's from `start` up to `end` in its text.
spec fn Mark.cites_within(self, start: Int, end: Int, origin: Origin) -> Bool {
  match @provenance {
    :copied(place, offset) => origin.place == place
      and origin.range is some(range)
      and range.start == offset + max(start - @start, 0)
      and range.end == offset + min(end, @end) - @start
    :changed(place, typed) => origin.place == place
      and origin.range is some(range)
      and range.start == (if start < @end { typed.start } else { typed.end })
      and range.end == (if @start < end { typed.end } else { typed.start })
    :computed(origins) => origins.list.has(origin)
  }
}

// Whether this is where some of the bytes from `start` up to `end` came from.
pub spec fn Marked.bytes_cite(self, start: Int, end: Int, origin: Origin) -> Bool {
  start < end and any mark in @marks {
    mark.start < mark.end
      and mark.start < end
      and start < mark.end
      and mark.cites_within(start, end, origin)
  }
}

// Whether an empty part with this origin is at `first`, at `last` or between them.
pub spec fn Marked.has_empty_part_between(self, first: Int, last: Int, origin: Origin) -> Bool {
  any mark in @marks {
    mark.start == mark.end and first <= mark.start <= last and mark.cites(origin)
  }
}

pub spec fn Marked.has_positioned_empty_part(self, origin: Origin) -> Bool {
  @has_empty_part_between(0, @text.size, origin)
}

// Whether the text has an empty part with this origin, either at a position or cut off.
pub spec fn Marked.has_any_empty_part(self, origin: Origin) -> Bool {
  @has_positioned_empty_part(origin) or @has_cut_off(origin)
}

// The same, leaving out those that are in one of the ranges or at an edge of it.
pub spec fn Marked.would_cut_off(self, ranges: [Range], origin: Origin) -> Bool {
  @has_cut_off(origin) or any mark in @marks { mark.is_empty_outside(ranges, origin) }
}

spec fn Mark.is_empty_outside(self, ranges: [Range], origin: Origin) -> Bool {
  @start == @end
    and @cites(origin)
    and not any range in ranges { range.start <= @start <= range.end }
}

proof fn empty_part_is_in_or_outside(text: Marked, ranges: [Range], origin: Origin) {
  claim if text.has_any_empty_part(origin) {
    text.would_cut_off(ranges, origin)
      or any range in ranges { text.has_empty_part_between(range.start, range.end, origin) }
  }
}

spec fn are_in_order(ranges: [Range]) -> Bool {
  every i in 0..ranges.size {
    every j in 0..i { ranges[j].end <= ranges[i].start }
  }
}

pub spec fn Marked.keeps_empty_parts_of(self, before: Marked) -> Bool {
  every origin: Origin {
    not before.has_any_empty_part(origin) or @has_any_empty_part(origin)
  }
}

// Whether this is an origin of a stretch's bytes, or of an empty part in it or at either edge.
pub spec fn Marked.kept_stretch_cites(self, start: Int, end: Int, origin: Origin) -> Bool {
  @bytes_cite(start, end, origin) or @has_empty_part_between(start, end, origin)
}

// This also counts stubs, and the edge of what's next to the stretch.
pub spec fn Marked.touches(self, start: Int, end: Int, origin: Origin) -> Bool {
  any mark in @marks {
    mark.start <= end and start <= mark.end and mark.cites_within(start, end, origin)
  }
}

// Whether this is an origin of the position between two bytes, and so of an empty piece there.
pub spec fn Marked.is_at(self, at: Int, origin: Origin) -> Bool { @touches(at, at, origin) }

// Whether each position in this text, and at both its ends, has just the origins that it had in
// `whole`, where this text began at `start`.
pub spec fn Marked.keeps_positions(self, whole: Marked, start: Int) -> Bool {
  every at in 0..=@text.size {
    every origin: Origin { @is_at(at, origin) == whole.is_at(start + at, origin) }
  }
}

// Whether each position in `part` still has its origins here, where it may have a neighbor's too.
pub spec fn Marked.has_positions(self, start: Int, part: Marked) -> Bool {
  every at in 0..=part.text.size {
    every origin: Origin { not part.is_at(at, origin) or @is_at(start + at, origin) }
  }
}

// A piece traces to its stretch, or if it's empty, to its position.
pub spec fn Marked.shorter_piece_cites(self, start: Int, end: Int, origin: Origin) -> Bool {
  if start == end { @touches(start, end, origin) } else { @kept_stretch_cites(start, end, origin) }
}

// If it's all of the text, it traces to what was cut off too.
pub spec fn Marked.piece_cites(self, start: Int, end: Int, origin: Origin) -> Bool {
  @shorter_piece_cites(start, end, origin) or (end - start == @text.size and @has_cut_off(origin))
}

// Whether `piece` is at this offset, and traces to all of that and nothing else.
pub spec fn Marked.has_piece(self, start: Int, piece: Marked) -> Bool {
  @has_stretch(start, piece) and piece.keeps_positions(self, start) and every origin: Origin {
    piece.cites(origin) == @piece_cites(start, start + piece.text.size, origin)
  }
}

// Whether `kept` is the stretch at this offset, with each empty part outside it cut off.
pub spec fn Marked.is_trimmed_to(self, start: Int, kept: Marked) -> Bool {
  end = start + kept.text.size
  @has_stretch(start, kept) and kept.keeps_positions(self, start) and every origin: Origin {
    kept.marks_cite(origin) == @kept_stretch_cites(start, end, origin)
      and kept.has_cut_off(origin)
        == (@has_cut_off(origin)
          or @has_empty_part_between(0, start - 1, origin)
          or @has_empty_part_between(end + 1, @text.size, origin))
  }
}

// Whether an error about a range is blamed on this origin.
pub spec fn Marked.slice_cites(self, start: Int, end: Int, origin: Origin) -> Bool {
  if start == end { return @piece_cites(start, end, origin) }
  if end - start == @text.size { return @cites(origin) }
  @bytes_cite(start, end, origin) or @has_empty_part_between(start + 1, end - 1, origin)
}

pub spec fn Marked.carries(self, list: Origins) -> Bool { @marks_carry(list) or @cut_off.has(list) }

// Whether some of the text was computed from this list.
spec fn Marked.marks_carry(self, list: Origins) -> Bool {
  any mark in @marks { not mark.is_stub and mark.provenance == :computed(list) }
}

pub spec fn Marked.has_distinct_digests(self) -> Bool {
  has_distinct_digests(origin => @cites(origin), list => @carries(list))
}

// Whether this traces to all that `whole` does, and to nothing else. If `whole` has only stubs, it
// traces to their positions too. What was cut off stays so.
pub spec fn Marked.is_remnant_of(self, whole: Marked) -> Bool {
  (not whole.is_constant() or @is_constant())
    and @has_same_cut_off(whole)
    and if every mark in whole.marks { mark.is_stub } {
      every origin: Origin {
        @marks_cite(origin) == whole.touches(0, whole.text.size, origin)
      }
    } else {
      not whole.has_distinct_digests()
        or sums_up(kept => @marks_cite(kept), origin => whole.marks_cite(origin))
    }
}
