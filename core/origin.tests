import json

import ./input { Input }

// Its values are numbered: 0 the whole, 1 name, 2 tags, 3 tags[0], 4 tags[1] and 5 age.
const form = `{"name": "Ann Lee", "tags": ["a", "b"], "age": 30}`

fn input_of(name: Str, text: Str) -> Frozen<Input> {
  Frozen.of(Input.of_tree(name, json.parse(text).tree()))
}

fn whole(node: Size) -> Origin {
  Origin { range: none, place: Place { node, input: input_of("form", form) } }
}

fn stretch(node: Size, start: Size, end: Size) -> Origin {
  Origin { ..whole(node), range: Range { start, end } }
}

fn shown(take origins: List<Origin>) -> Text {
  merged(origins).map(origin => "{origin.location()}").join("; ")
}

test "a location has a range only if it's part of a text" {
  expect stretch(1, 4, 7).location() == Location {
    input: "form",
    path: [:field("name")],
    range: Range { start: 4, end: 7 },
    excerpt: "Lee",
  }

  expect stretch(4, 0, 1).location()
    == Location { input: "form", path: [:field("tags"), :item(1)], excerpt: "b" }

  expect whole(0).location() == Location { input: "form", path: [] }
}

test "origins are listed once each, in the input's order" {
  expect shown([whole(5), stretch(1, 0, 7), whole(5)]) == "form: name; form: age"
}

test "ranges that touch are merged, and others aren't" {
  expect shown([stretch(1, 3, 7), stretch(1, 0, 3), stretch(1, 4, 4)]) == "form: name"
  expect shown([stretch(1, 4, 7), stretch(1, 0, 3)])
    == "form: name, bytes 0..3; form: name, bytes 4..7"
}

test "a list stands for its items, but not for what follows it" {
  expect shown([stretch(4, 0, 1), whole(5), whole(2)]) == "form: tags; form: age"
}

test "different inputs are kept apart, even if they have the same name or the same contents" {
  (name, text) = each(("form", "[1, 2]"), ("copy", form))
  other = Origin { range: none, place: Place { node: 0, input: input_of(name, text) } }
  expect merged([other, whole(5), whole(0)]).size == 2
}
