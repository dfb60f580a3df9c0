// Which field of an input each of a record's names was typed for. A name keeps that whatever
// becomes of its value, and a value doesn't take it along to another name.

import ./input { Place }
import ./origin { Location, Origin, Range }

// The places go by the fields' positions, so that reading an input needn't copy its names again. A
// name that the program gave has none. Fields are only ever added last, so those are past the end.
pub type TypedNames { places: List<Place?> = [] }

pub fn TypedNames.new() -> TypedNames { TypedNames {} }

pub fn TypedNames.push(edit self, take place: Place) { @places.push(place) }

// The field at this position has been given another name.
pub fn TypedNames.forget(edit self, position: Int) {
  if edit @places.get(position) is some(place) { place = none }
}

// Fields are being removed, and those after them move up.
pub fn TypedNames.retain(edit self, is_kept: fn(Size) -> Bool) {
  for position, place in take replace(edit @places, []) {
    if is_kept(position) { @places.push(place) }
  }
}

// Returns the location of the whole value that was typed under a field's name, if there's one.
pub fn TypedNames.locations(self, position: Int) -> List<Location> {
  some(some(place)) = @places.get(position) else return []
  range = place.text().map(text => Range { start: 0, end: text.size })
  [Origin { range, place }.location()]
}
