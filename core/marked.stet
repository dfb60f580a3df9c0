// A text that knows where each of its stretches came from.
//
// A Place is one value of an input. A *position* is between two bytes of a text, or at an end of
// it. An *empty part* is an empty text that was joined into this one.

part marked/cutting
part marked/definitions
part marked/joining
part marked/tidying

import unicode

import ./input { Place }
import ./origin { Collector, Origin, Origins, Range, has_distinct_digests, sums_up }

// What no mark covers was supplied by the program.
//
// `cut_off` has the origins of each empty part that was inside what a trim or a replacement took
// away. Those belong to the whole text, and have no position in it.
pub type Marked { pub readonly text: Text, marks: List<Mark>, cut_off: List<Origins> = [] }
  claim every mark in @marks { mark.end <= @text.size }
  claim every i in 0..@marks.size {
    every j in 0..i { @marks[j].end <= @marks[i].start }
  }
  claim every mark in @marks {
    @text.is_boundary(mark.start) and @text.is_boundary(mark.end)
  }

  // A changed character is never cut in two.
  claim every mark in @marks {
    mark.provenance is not :changed(_, _)
      or every at in mark.start + 1..mark.end { not @text.is_boundary(at) }
  }

  // A stretch that's said to be copied from the input really is what was typed there.
  claim every mark in @marks { mark.is_truthful(@text.bytes) }

// A mark may be empty, so that an empty part of a text isn't forgotten.
//
// A stub is what's left of a mark when a cut takes all its bytes. The text isn't blamed on it, but
// it says where that position was typed, in case a later split leaves an empty piece there.
type Mark { start: Size, end: Size, provenance: Provenance, is_stub: Bool = false }
  where if start < end { not is_stub } else { start == end and provenance is not :changed(_, _) }

// Where a mark's bytes came from.
type Provenance =
  | copied(place: Place, offset: Size)   // Byte for byte, from this offset in an input's text.
  | changed(place: Place, typed: Range)  // One character, in place of the one that's there.
  | computed(Origins)                    // Each part of the stretch is due to all of these.

pub fn Marked.supplied(text: Str) -> Marked {
  claim result.text == text and result.is_constant()

  Marked { text, marks: [] }
}

pub fn Marked.of_input(place: Place) -> Marked {
  claim result.text == place.text()
  claim every at in 0..result.text.size { result.blame(at) == :typed(place, at) }
  claim result.cites(Origin { range: Range { start: 0, end: result.text.size }, place })
  claim every origin: Origin { not result.cites(origin) or origin.place == place }

  text = place.text() else panic("the place holds a text")
  Marked { text, marks: [Mark { start: 0, end: text.size, provenance: :copied(place, 0) }] }
}

pub fn Marked.computed(text: Str, origins: Origins) -> Marked {
  claim result.text == text and result.is_constant() == origins.is_empty()
  claim every origin: Origin { result.cites(origin) == origins.cites(origin) }
  claim every origin: Origin { result.marks_cite(origin) == origins.cites(origin) }

  if origins.is_empty() { return Marked.supplied(text) }
  Marked { text, marks: [Mark { start: 0, end: text.size, provenance: :computed(origins) }] }
}

pub fn Marked.collect(self, edit collector: Collector) {
  claim every origin: Origin {
    collector.cites(origin) == ((old collector).cites(origin) or @cites(origin))
  }

  claim every list: Origins {
    collector.carries(list) == ((old collector).carries(list) or @carries(list))
  }

  claim if @is_constant() { collector.is_empty() == (old collector).is_empty() }

  @collect_marks(edit collector)
  for part in @cut_off { collector.add_all(part) }
}

fn Marked.collect_marks(self, edit collector: Collector) {
  claim every origin: Origin {
    collector.cites(origin) == ((old collector).cites(origin) or @marks_cite(origin))
  }

  claim every list: Origins {
    collector.carries(list) == ((old collector).carries(list) or @marks_carry(list))
  }

  claim if @is_constant() { collector.is_empty() == (old collector).is_empty() }

  for done, mark in @marks {
    // So far, it has added just what the earlier marks cite.
    invariant every origin: Origin {
      collector.cites(origin)
        == ((old collector).cites(origin) or any i in 0..done { @marks[i].cites(origin) })
    }

    if mark.is_stub { continue }
    match mark.traced_to() {
      :typed(origin) => collector.add(origin)
      :computed(origins) => collector.add_all(origins)
    }
  }
}

pub fn Marked.origins(self) -> Origins {
  claim if @is_constant() { result.is_empty() }
  claim if @has_distinct_digests() {
    sums_up(kept => result.cites(kept), origin => @cites(origin))
  }

  var collector = Collector.new()
  @collect(edit collector)
  collector.finish()
}

// Most marks have one origin, which is collected without making a list for it.
type TracedTo = typed(Origin) | computed(Origins)

fn Mark.traced_to(self) -> TracedTo {
  match @provenance {
    :copied(place, offset) =>
      :typed(Origin { range: Range { start: offset, end: offset + (@end - @start) }, place })
    :changed(place, typed) => :typed(Origin { range: typed, place })
    :computed(origins) => :computed(origins)
  }
}

fn Mark.origins(self) -> Origins {
  claim every origin: Origin { result.cites(origin) == @cites_within(@start, @end, origin) }

  match @traced_to() {
    :typed(origin) => Origins.of([origin])
    :computed(origins) => origins
  }
}
