// A record's fields, and which field of an input each of their names was typed for. A name keeps
// that whatever becomes of its value, and a value doesn't take it along to another name.
//
// The fields are kept by name, but the typed names by position, so that reading an input needn't
// copy its names again. Only this module can add, remove or move a field, and it keeps the two in
// step.

import ./input { Input, Place }
import ./origin { Location, Origin, Range }
import ./plain_name { is_settled, lower_case_is_stable, plain_name }

// `typed` is none if all the names are the program's. It's boxed because every value has room for
// it, and a larger value takes twice as long to move.
pub type Fields<Value: Owned + Copy> {
  pub readonly by_name: Map<Text, Value>,
  typed: Box<TypedNames>?,
}

// The input's number for the field at each position. A name that the program gave has none, or is
// past the end. So a field can be added last with no change here, but not anywhere else.
type TypedNames { input: Frozen<Input>, nodes: List<Size?> }

// Two fields would have this name, and the one that has it already has this value.
pub data NameTaken<Value: Owned + Copy> { name: Text, earlier: Value }

// Returns fields whose names are all the program's.
pub fn Fields.supplied(take by_name: Map<Text, Value>) -> Fields<Value> {
  Fields { by_name, typed: none }
}

// Returns the fields of an input's record. `nodes` has the input's number for each, in order.
pub fn Fields.of_input(
  take by_name: Map<Text, Value>,
  take input: Frozen<Input>,
  take nodes: List<Size?>,
) -> Fields<Value> {
  Fields { by_name, typed: Box.of(TypedNames { input, nodes }) }
}

// Returns a field's value to be changed in place, which leaves its name as it was.
pub fn Fields.get(self, name: Str) -> edit Value? { @by_name.get(name) }

// Returns the location of the whole value that was typed under a field's name, if there's one.
pub fn Fields.name_locations(self, name: Str) -> List<Location> {
  position = @by_name.position(name) else panic("the record has this name")
  typed = @typed else return []
  some(some(node)) = typed.nodes.get(position) else return []
  place = Place { node, input: typed.input }
  range = place.text().map(text => Range { start: 0, end: text.size })
  [Origin { range, place }.location()]
}

// Replaces the value of a field that's there, or else adds one last, whose name is the program's.
pub fn Fields.put(edit self, name: Str, take value: Value) { @by_name[name] = value }

// Removes those of the fields that are there. The others keep their order.
pub fn Fields.remove(edit self, names: [Str]) {
  claim every name: Text {
    identical(@by_name.get(name), if names.has(name) { none } else { (old @by_name).get(name) })
  }

  positions = names.filter_map(name => @by_name.position(name))
  if positions.is_empty() { return }
  if edit @typed is some(typed) { typed.remove(positions) }

  // Comparing each name with one other is faster than looking it up.
  if names.size == 1 {
    only = names[0]
    @by_name.retain((name, _) => name != only)
  } else {
    removed = Set.of(names.map(name => copy name))
    @by_name.retain((name, _) => not removed.has(name))
  }
}

// The fields at these positions are being removed, and those after them move up.
fn TypedNames.remove(edit self, take positions: List<Int>) {
  positions.sort()
  positions.dedup()
  var position = 0, removed = 0
  @nodes.retain(_ => {
    is_removed = positions.get(removed) == position
    position += 1
    if is_removed { removed += 1 }
    not is_removed
  })
}

// Leaves the field in its position. If its name changes, the new one is the program's.
pub fn Fields.rename(edit self, name: Str, new_name: Str) {
  proved require @by_name.has(name) and (new_name == name or not @by_name.has(new_name))

  if new_name != name
      and edit @typed is some(typed)
      and @by_name.position(name) is some(position)
      and position < typed.nodes.size {
    typed.nodes[position] = none
  }

  @by_name = with_key_changed(replace(edit @by_name, Map()), name, new_name)
}

// A Map can't change a key in place, so this builds another in the same order.
fn with_key_changed<Value: Owned + Copy>(
  take fields: Map<Text, Value>,
  name: Str,
  new_name: Str,
) -> Map<Text, Value> {
  proved require fields.has(name) and (new_name == name or not fields.has(new_name))

  claim identical(result.get(new_name), (old fields).get(name))
  claim result.has(name) == (new_name == name)
  claim every other: Text {
    if other != name and other != new_name { identical(result.get(other), (old fields).get(other)) }
  }

  var changed = Map<Text, Value>()
  for (old_name, value) in take fields.into_list() {
    changed.put(if old_name == name { copy new_name } else { old_name }, value)
  }

  changed
}

// Leaves each field in its position, so a name that was typed still is once it's plain.
pub fn Fields.with_plain_names(take self) -> Fields<Value> fails NameTaken<Value> {
  spec given = old @by_name

  claim succeeds == every i, name in given.keys() {
    every j in 0..i { plain_name(given.keys()[j]) != plain_name(name) }
  }

  claim if succeeds { result.by_name.size == given.size }
  claim if succeeds {
    every i, name in given.keys() { result.by_name.keys()[i] == plain_name(name) }
  }

  claim if succeeds {
    every name, value in given { identical(result.by_name.get(plain_name(name)), some(value)) }
  }

  claim if succeeds and lower_case_is_stable() { result.has_plain_names() }
  claim if (old self).has_plain_names() { succeeds and identical(result, old self) }

  proof maps_go_by_entries()
  Fields { by_name, typed } = take self
  members = by_name.into_list()
  spec listed = members
  var renamed = Map<Text, Value>()
  for at, (name, value) in take members {
    invariant renamed.size == at
    invariant every i in 0..at {
      renamed.keys()[i] == plain_name(listed[i].0) and identical(renamed.values()[i], listed[i].1)
    }

    // A name that's been made plain is its own plain name.
    invariant if lower_case_is_stable() {
      every key in renamed.keys() { is_settled(key) }
    }

    invariant if (old self).has_plain_names() {
      identical(renamed.entry_list(), given.entry_list()[..at])
    }

    plain = plain_name(name)
    if renamed.get(plain) is some(earlier) { fail NameTaken { name: plain, earlier } }
    renamed.put(plain, value)
  }

  Fields { by_name: renamed, typed }
}

// Whether each name is its own plain name. It's only for claims.
pub spec fn Fields.has_plain_names(self) -> Bool {
  every name in @by_name.keys() { is_settled(name) }
}
