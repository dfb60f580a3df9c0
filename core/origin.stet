// Origins, which are what values carry, and locations, which are what callers are told.

import sha256

import ./input { Place }
import ./path { Step }
import ./source { Region }

// The bytes of a text from `start` up to but not including `end`.
pub data Range { start: Size, end: Size } where start <= end

// A value of an input. It has a range exactly when that value is a text.
pub data Origin { range: Range?, place: Place }

// Somewhere in an original input.
pub data Location {
  input: Text,  // The name that the input was given.
  path: List<Step>,
  range: Range? = none,    // This is none unless only part of a text is meant.
  excerpt: Text? = none,   // If the value is a text, this is the part of it that's meant.
  region: Region? = none,  // Where it's written, if the input was read from text.
}

// The excerpt is left out, since it may be private or very long.
Location is Shown {
  fn text(self) -> Text {
    var shown = copy @input
    if @region is some(region) { shown.add(":{region.line}:{region.column}") }
    if not @path.is_empty() { shown.add(": {path.format(@path)}") }
    if @region is none and @range is some(range) { shown.add(", bytes {range.start}..{range.end}") }
    shown
  }
}

pub fn Origin.location(self) -> Location {
  claim result.is_for(self)

  var location = Location { input: @place.input.name, path: @place.path() }
  if @range is some(range) {
    text = @place.text() else panic("an origin with a range is in a text")
    location.excerpt = text[range.start..range.end]
    if range.end - range.start < text.size { location.range = range }
  }

  if @place.input.source is some(source) {
    location.region = source.region_of(@place.node, location.range)
  }

  location
}

// Returns the fewest origins that cover the same input, in the input's order. Ranges that overlap
// or touch become one, and a value is left out if a list or a record around it is there too.
pub fn merged(take origins: List<Origin>) -> List<Origin> {
  claim if (old origins).is_empty() { result.is_empty() }
  claim if has_distinct_inputs(origin => (old origins).has(origin)) {
    sums_up(kept => result.has(kept), origin => (old origins).has(origin))
  }

  origins.sort_by(origin => (origin.place.sort_key(), origin.range?.start else 0))

  spec sorted = origins
  spec is_distinct = has_distinct_inputs(origin => (old origins).has(origin))
  prove every origin in sorted { (old origins).has(origin) }

  var kept = List<Origin>()
  for done, origin in take origins {
    invariant kept.size <= done
    invariant if is_distinct {
      every i in 0..done {
        any each in kept { each.covers(sorted[i]) }
      }
    }

    invariant if is_distinct {
      every each in kept { each.is_made_of(given => (old origins).has(given)) }
    }

    if edit kept.last() is some(last) and last.absorb(origin) { continue }
    kept.push(origin)
  }

  kept
}

// Grows to cover an origin that sorts after this one. Returns false if there's a gap between them.
fn Origin.absorb(edit self, next: Origin) -> Bool {
  claim @place == old @place and @covers(old self)
  claim if result { @place.input.digest == next.place.input.digest } else { self == old self }
  claim if result and @place.input == next.place.input { @covers(next) }

  range = @range else return @place.contains(next.place)
  if not @place.is_same(next.place) { return false }
  next_range = next.range else panic("each origin in a text has a range")
  if not range.start <= next_range.start <= range.end { return false }
  @range = Range { start: range.start, end: max(range.end, next_range.end) }
  true
}

// A list that many values can share, as do all the parts of something that was computed. A long one
// has a digest, since comparing it with another would cost as much as copying it.
pub type Origins { pub readonly list: Frozen<List<Origin>>, digest: Frozen<[u8; 32]>? }
  claim (@digest is none) == (@list.size <= longest_without_digest)

const longest_without_digest = 8

pub fn Origins.of(take list: List<Origin>) -> Origins {
  claim result.list.value == old list

  if list.size <= longest_without_digest { return Origins { list: Frozen.of(list), digest: none } }

  var hash = sha256.Sha256.new()
  for origin in list {
    hash.add(origin.place.input.digest)
    hash.add("{origin.place.node} {origin.range?.start else 0} {origin.range?.end else 0};")
  }

  Origins { list: Frozen.of(list), digest: Frozen.of(hash.digest()) }
}

pub fn Origins.is_empty(self) -> Bool { @list.is_empty() }

pub fn Origins.locations(self) -> List<Location> {
  claim result.size == @list.size
  claim every i, origin in @list.value { result[i].is_for(origin) }

  @list.map(origin => origin.location())
}

// Collects the origins of a value's parts.
pub type Collector {
  found: List<Origin>,
  held: Origins?,  // The first long list. If nothing else is found, it's shared and not copied.
  digests: Set<[u8; 32]>,
  lists: ProofOnly<List<Origins>>,  // All the lists that it was given.
}
  claim if @held is some(held) { @lists.has(held) }
  claim every given in @lists {
    if given.digest is some(digest) { @digests.has(digest.value) } else { given.is_in(@found) }
  }

  claim every digest in @digests {
    any given in @lists {
      given.digest is some(own) and own.value == digest and (@held == given or given.is_in(@found))
    }
  }

pub fn Collector.new() -> Collector {
  Collector { found: [], held: none, digests: Set(), lists: proof_only([]) }
}

pub spec fn Collector.is_empty(self) -> Bool { @found.is_empty() and @held is none }

pub fn Collector.add(edit self, take origin: Origin) {
  claim every other: Origin {
    @cites(other) == ((old self).cites(other) or other == old origin)
  }

  claim every list: Origins { @carries(list) == (old self).carries(list) }

  @found.push(origin)
}

// A long list is added only once, or n parts that share m origins would take n * m.
pub fn Collector.add_all(edit self, origins: Origins) {
  claim every origin: Origin {
    @cites(origin) == ((old self).cites(origin) or origins.cites(origin))
  }

  claim every list: Origins {
    @carries(list) == ((old self).carries(list) or list == origins)
  }

  @lists = proof_only(@lists + [origins])
  if origins.digest is some(digest) {
    if @digests.has(digest.value) { return }
    @digests.add(digest.value)
    if @held is none {
      @held = origins
      return
    }
  }

  @found.extend(origins.list.value)
}

pub fn Collector.finish(take self) -> Origins {
  claim if (old self).is_empty() { result.is_empty() }
  claim if has_distinct_digests(
    origin => (old self).cites(origin),
    list => (old self).carries(list),
  ) {
    sums_up(kept => result.cites(kept), origin => (old self).cites(origin))
  }

  if @held is some(held) {
    if @found.is_empty() { return held }
    @found.extend(held.list.value)
  }

  Origins.of(merged(take @found))
}

// The claims above are written in terms of these definitions, which are never compiled. In each,
// `is_cited` says which origins are being traced.

// Whether `other` is somewhere in this stretch, or if this has no range, in this value.
pub spec fn Origin.covers(self, other: Origin) -> Bool {
  @place.input == other.place.input and match @range {
    none => @place.steps().is_prefix_of(other.place.steps())
    some(range) => @place.node == other.place.node
      and other.range is some(inner)
      and range.start <= inner.start
      and inner.end <= range.end
  }
}

// Whether all of this is cited. It starts with a cited origin, and each of its bytes is in one.
pub spec fn Origin.is_made_of(self, is_cited: fn(Origin) -> Bool) -> Bool {
  range = @range else return is_cited(self)
  (any first: Origin {
    is_cited(first)
      and first.place == @place
      and first.range is some(part)
      and part.start == range.start
      and part.end <= range.end
  })
    and every at in range.start..range.end {
      any origin: Origin {
        is_cited(origin) and origin.place == @place and origin.has_byte(at)
      }
    }
}

pub spec fn Origin.has_byte(self, at: Int) -> Bool {
  @range is some(range) and range.start <= at < range.end
}

// Whether the origins that are kept cover every cited origin, and nothing else.
pub spec fn sums_up(is_kept: fn(Origin) -> Bool, is_cited: fn(Origin) -> Bool) -> Bool {
  (every origin: Origin {
    not is_cited(origin) or any kept: Origin { is_kept(kept) and kept.covers(origin) }
  }) and every kept: Origin { not is_kept(kept) or kept.is_made_of(is_cited) }
}

// The same for locations, in the terms that a caller sees.
pub spec fn reports(locations: [Location], is_cited: fn(Origin) -> Bool) -> Bool {
  reports_all(locations, is_cited) and reports_only(locations, is_cited)
}

pub spec fn reports_all(locations: [Location], is_cited: fn(Origin) -> Bool) -> Bool {
  every origin: Origin {
    not is_cited(origin) or any location in locations { location.covers(origin) }
  }
}

pub spec fn reports_only(locations: [Location], is_cited: fn(Origin) -> Bool) -> Bool {
  every location in locations { location.is_made_of(is_cited) }
}

// Locations that report an origin report whatever that covers too.
pub proof fn reports_what_is_covered(
  locations: [Location],
  is_kept: fn(Origin) -> Bool,
  is_cited: fn(Origin) -> Bool,
) {
  claim if reports_all(locations, is_kept) and every origin: Origin {
    not is_cited(origin) or any kept: Origin { is_kept(kept) and kept.covers(origin) }
  } {
    reports_all(locations, is_cited)
  }
}

// Whether the origin is in this range of a text, or if this has no range, at or below this path.
spec fn Location.covers(self, origin: Origin) -> Bool {
  @input == origin.place.input.name and match @range {
    none => @path.is_prefix_of(origin.place.steps())
    some(range) => @path == origin.place.steps()
      and origin.range is some(inner)
      and range.start <= inner.start
      and inner.end <= range.end
  }
}

// Whether this is a cited value, or a stretch that starts with a cited origin and has only cited
// bytes.
spec fn Location.is_made_of(self, is_cited: fn(Origin) -> Bool) -> Bool {
  (any first: Origin { is_cited(first) and @starts_with(first) }) and every at in @start()..@end() {
    any origin: Origin {
      is_cited(origin) and @is_in(origin.place) and origin.has_byte(at)
    }
  }
}

spec fn Location.starts_with(self, origin: Origin) -> Bool {
  @is_in(origin.place) and match origin.range {
    none => @excerpt is none
    some(range) => @excerpt is not none and @start() == range.start and range.end <= @end()
  }
}

// Whether this is exactly the origin's value or stretch.
spec fn Location.is_for(self, origin: Origin) -> Bool {
  @starts_with(origin) and @end() == (origin.range?.end else 0)
}

// Whether this names a value by its input and its path, and any excerpt is what was typed there.
spec fn Location.is_in(self, place: Place) -> Bool {
  if @input != place.input.name or @path != place.steps() { return false }
  excerpt = @excerpt else return @range is none
  typed = place.typed() else return false
  range = @range else return excerpt.bytes == typed
  range.end <= typed.size and excerpt.bytes == typed[range.start..range.end]
}

// The bytes that are meant. There are none unless the value is a text.
spec fn Location.start(self) -> Int { @range?.start else 0 }
spec fn Location.end(self) -> Int { @range?.end else @excerpt?.size else 0 }

// Inputs are told apart by their digests, so this is true unless SHA-256 has a collision.
pub spec fn has_distinct_inputs(is_cited: fn(Origin) -> Bool) -> Bool {
  every one: Origin {
    every other: Origin {
      if is_cited(one) and is_cited(other) and one.place.input.digest == other.place.input.digest {
        one.place.input == other.place.input
      }
    }
  }
}

// The same goes for the lists that `is_carried` names.
pub spec fn has_distinct_digests(
  is_cited: fn(Origin) -> Bool,
  is_carried: fn(Origins) -> Bool,
) -> Bool {
  has_distinct_inputs(is_cited) and every one: Origins {
    every other: Origins {
      if is_carried(one)
          and is_carried(other)
          and one.digest is not none
          and one.digest == other.digest {
        one.list == other.list
      }
    }
  }
}

pub spec fn Origins.cites(self, origin: Origin) -> Bool { @list.has(origin) }

spec fn Origins.is_in(self, found: [Origin]) -> Bool {
  every origin in @list.value { found.has(origin) }
}

// Whether it was given this origin, alone or in a list.
pub spec fn Collector.cites(self, origin: Origin) -> Bool {
  @found.has(origin) or any given in @lists { given.cites(origin) }
}

pub spec fn Collector.carries(self, list: Origins) -> Bool { @lists.has(list) }
