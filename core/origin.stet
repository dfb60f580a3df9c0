// Origins, which are what values carry, and locations, which are what callers are told.

import sha256

import ./input { Place }
import ./path { Step }
import ./source { Region }

// The bytes of a text from `start` up to but not including `end`.
pub data Range { start: Size, end: Size } where start <= end

// A value of an input. It has a range exactly when that value is a text.
pub data Origin { range: Range?, place: Place }

// Somewhere in an original input.
pub data Location {
  input: Text,  // The name that the input was given.
  path: List<Step>,
  range: Range? = none,    // This is none unless only part of a text is meant.
  excerpt: Text? = none,   // If the value is a text, this is the part of it that's meant.
  region: Region? = none,  // Where it's written, if the input was read from text.
}

// The excerpt is left out, since it may be private or very long.
Location is Shown {
  fn text(self) -> Text {
    var shown = copy @input
    if @region is some(region) { shown.add(":{region.line}:{region.column}") }
    if not @path.is_empty() { shown.add(": {path.format(@path)}") }
    if @region is none and @range is some(range) { shown.add(", bytes {range.start}..{range.end}") }
    shown
  }
}

pub fn Origin.location(self) -> Location {
  var location = Location { input: @place.input.name, path: @place.path() }
  if @range is some(range) {
    text = @place.text() else panic("an origin with a range is in a text")
    location.excerpt = text[range.start..range.end]
    if range.end - range.start < text.size { location.range = range }
  }

  if @place.input.source is some(source) {
    location.region = source.region_of(@place.node, location.range)
  }

  location
}

// Returns the fewest origins that cover the same input, in the input's order. Ranges that overlap
// or touch become one, and a value is left out if a list or a record around it is there too.
pub fn merged(take origins: List<Origin>) -> List<Origin> {
  origins.sort_by(origin => (origin.place.sort_key(), origin.range?.start else 0))

  var kept = List<Origin>()
  for origin in take origins {
    if edit kept.last() is some(last) and last.absorb(origin) { continue }
    kept.push(origin)
  }

  kept
}

// Grows to cover an origin that sorts after this one. Returns false if there's a gap between them.
fn Origin.absorb(edit self, next: Origin) -> Bool {
  if not @place.contains(next.place) { return false }
  range = @range else return true
  next_range = next.range else panic("a text holds no other value")
  if next_range.start > range.end { return false }
  @range = Range { start: range.start, end: max(range.end, next_range.end) }
  true
}

// A list that many values can share, as do all the parts of something that was computed. A long one
// has a digest, since comparing it with another would cost as much as copying it.
pub type Origins { pub readonly list: Frozen<List<Origin>>, digest: Frozen<[u8; 32]>? }

const longest_without_digest = 8

pub fn Origins.of(take list: List<Origin>) -> Origins {
  if list.size <= longest_without_digest { return Origins { list: Frozen.of(list), digest: none } }

  var hash = sha256.Sha256.new()
  for origin in list {
    hash.add(origin.place.input.digest)
    hash.add("{origin.place.node} {origin.range?.start else 0} {origin.range?.end else 0};")
  }

  Origins { list: Frozen.of(list), digest: Frozen.of(hash.digest()) }
}

pub fn Origins.is_empty(self) -> Bool { @list.is_empty() }

// Collects the origins of a value's parts.
pub type Collector { found: List<Origin>, digests: Set<[u8; 32]> }

pub fn Collector.new() -> Collector { Collector { found: [], digests: Set() } }

pub spec fn Collector.is_empty(self) -> Bool { @found.is_empty() }

pub fn Collector.add(edit self, take origin: Origin) { @found.push(origin) }

// A long list is added only once, or n parts that share m origins would take n * m.
pub fn Collector.add_all(edit self, origins: Origins) {
  if origins.digest is some(digest) {
    if @digests.has(digest.value) { return }
    @digests.add(digest.value)
  }

  @found.extend(origins.list.value)
}

pub fn Collector.finish(take self) -> Origins { Origins.of(merged(take @found)) }
