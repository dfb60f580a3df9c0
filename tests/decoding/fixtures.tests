// Types to validate, and documents to put a bad value in, which several of these files use.

import json { Json }
import traced { Step, Value }

import ../helpers { constant, form, verdict_locations }

pub type Sku = Text where it.size == 3
pub type Qty = Int where it >= 0
pub data Shop is Json { stock: Map<Sku, Qty> }
pub data Line is Json { qty: Qty }
pub data Order is Json { lines: Map<Text, Line> }

pub type Tags = List<Text> where it.size <= 2
pub type TagSet = Set<Text> where it.size <= 2
pub data Post is Json { tags: Tags }

pub type Years = Int where 0 <= it <= 150
pub data Guest is Json { name: Text, age: Years }

pub data Login { user: Qty }
pub Login is Json { user as "user.id" }

// No JSON that `decode` tries in a value's place is one of these.
pub type Keyed = json.Tree where it.get("key") is not none

pub fn post(text: Str) -> Value { traced.read_json("p.json", text) }

// A list of texts, in which each is typed or is a constant.
pub type Items { are_typed: List<Bool>, is_reversed: Bool } where 3 <= are_typed.size <= 7

pub fn Items.value(self) -> Value {
  typed = form(json.encode(List.filled_by(@are_typed.size, n => "tag {n}")))
  mixed = typed.map(item => {
    position =
      typed.items().find_where(other => other.text() == item.text()) else panic("it's there")
    if @are_typed[position] { item } else { traced.constant(item.tree()) }
  })

  if @is_reversed { mixed.reverse() } else { mixed }
}

// std writes these names into its paths, where they look like steps.
data Odd<T> { inner: T }
Odd<T: Json> is Json { inner as "*a.\"b\"[3]" }

data Wordy<T> { inner: T }

Wordy<T: Json> is Json {
  inner as "Which of these would you like to be served at the dinner, in order of preference? Give no more than two."
}

// Puts a value at each kind of place in a document, and expects the same locations from them all.
pub fn expect_blamed<T: Json + Owned>(value: Value, name: Str, culprit: Value) {
  expected = culprit.locations()
  expect verdict_locations<T>(value) == expected
  expect verdict_locations<Map<Text, T>>(under(name, value)) == expected
  expect verdict_locations<Map<Text, List<T>>>(under(name, traced.list([value]))) == expected
  expect verdict_locations<List<T?>>(fourth(value)) == expected
  expect verdict_locations<Odd<List<T?>>>(under(`*a."b"[3]`, fourth(value))) == expected
  expect verdict_locations<Odd<T>>(under(`*a."b"[3]`, value)) == expected
  expect verdict_locations<Wordy<T>>(under(wordy_name, value)) == expected
}

const wordy_name = "Which of these would you like to be served at the dinner, in order of preference? Give no more than two."

fn under(name: Str, take value: Value) -> Value { traced.record([(name, value)]) }

// This is the position at which std gives up on a list of at most two.
fn fourth(take value: Value) -> Value {
  null = traced.input("neighbour", :null)
  traced.list([null, null, null, value, null])
}

// Lists and maps to any depth, with a record at the bottom.
pub type Nest<T> = inner(Map<Text, List<Nest<T>>>) | bottom(List<T>)
pub Nest<T: Json> is Json { tag = :untagged }

pub type Level { name: Text, is_odd: Bool, position: Position }
type Position = Int where 0 <= it <= 2
pub type Levels = List<Level> where it.size <= 4

// Returns a document that the program built around a value, and the value's path in it.
pub fn nested(levels: Levels, take value: Value) -> (Value, List<Step>) {
  var document = traced.list([value]), steps: List<Step> = [:item(0)]
  for level in levels {
    name = if level.is_odd { "*.{level.name}[0]\"\n".repeat(30) } else { level.name }
    earlier = List.filled(level.position, constant("[]"))
    document = traced.record([(name, traced.list(earlier + [document]))])
    steps = [:field(name), :item(level.position)] + steps
  }

  (document, steps)
}

// `below` is the path of what's wrong, from the value that's nested.
pub fn expect_told<T: Json + Owned>(levels: Levels, text: Str, below: [Step], reason: Str) {
  (document, steps) = nested(levels, constant(text))
  expect document.decode<Nest<T>>() fails traced.Error { problem, locations: [] }
    and problem == :invalid("\"{traced.format_path(steps + below)}\": {reason}")
}
