// Which field of an input each of a record's names was typed for. A name keeps that whatever
// becomes of its value, and a value doesn't take it along to another name.

import ./input { Input, Place }
import ./origin { Location, Origin, Range }

// This is none if all the names are the program's. It's boxed because every value has room for it,
// and a larger value takes twice as long to move.
pub type TypedNames { typed: Box<Typed>? }

// The input's numbers for the fields, by their positions in the record, so that reading an input
// needn't copy its names again. A name that the program gave has none. Fields are only ever added
// last, so those are past the end.
type Typed { input: Frozen<Input>, nodes: List<Size?> }

pub fn TypedNames.new() -> TypedNames { TypedNames { typed: none } }

pub fn TypedNames.of(take input: Frozen<Input>, take nodes: List<Size?>) -> TypedNames {
  TypedNames { typed: Box.of(Typed { input, nodes }) }
}

// The field at this position has been given another name.
pub fn TypedNames.forget(edit self, position: Int) {
  edit typed = @typed else return
  if position < typed.nodes.size { typed.nodes[position] = none }
}

// The fields at these positions are being removed, and those after them move up.
pub fn TypedNames.remove(edit self, take positions: List<Int>) {
  edit typed = @typed else return
  positions.sort()
  positions.dedup()
  var position = 0, removed = 0
  typed.nodes.retain(_ => {
    is_removed = positions.get(removed) == position
    position += 1
    if is_removed { removed += 1 }
    not is_removed
  })
}

// Returns the location of the whole value that was typed under a field's name, if there's one.
pub fn TypedNames.locations(self, position: Int) -> List<Location> {
  typed = @typed else return []
  some(some(node)) = typed.nodes.get(position) else return []
  place = Place { node, input: typed.input }
  range = place.text().map(text => Range { start: 0, end: text.size })
  [Origin { range, place }.location()]
}
