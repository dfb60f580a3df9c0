// When an error from `decode` gives the path in the result, and when it doesn't.

import json { Json }
import traced { Step, Value }

import ./helpers { constant, verdict }

type Sku = Text where it.size == 3
type Qty = Int where it >= 0
data Shop is Json { stock: Map<Sku, Qty> }
data Line { qty: Qty }
data Order is Json { lines: Map<Text, Line> }

test "a bad constant in a map is told by its whole path" {
  shop = traced.read_json("s.json", `{"stock":{"abc":1}}`).update(
    "stock",
    stock => stock.with_default("box", constant("-1")).with_default("bag", constant("0")),
  )

  expect shop.decode<Shop>() fails traced.Error { locations: [], .. }
  expect verdict<Shop>(shop) == `"stock.box": must be at least 0`
}

fn order_with(name: Str, take line: Value) -> Value {
  traced.read_json("o.json", `{"lines":{"tea":{"qty":1}}}`)
    .update("lines", lines => lines.put(name, line))
}

test "so is one in a map's record, and a field that a constant lacks" {
  order = traced.read_json("o.json", `{"lines":{"tea":{"qty":1},"jam":{}}}`)
    .update("lines.jam", jam => jam.with_default("qty", constant("-1")))

  expect verdict<Order>(order) == `"lines.jam.qty": must be at least 0`
  expect verdict<Order>(order_with("jam", constant(`{}`))) == `"lines.jam.qty": is needed`
}

test "that path is written like any other" {
  expect verdict<Order>(order_with("1.5 kg", constant(`{}`))) == `"lines["1.5 kg"].qty": is needed`
  expect verdict<Order>(order_with("1.5 kg", constant(`{"qty":-1}`)))
    == `"lines["1.5 kg"].qty": must be at least 0`

  expect verdict<Qty>(constant("-1")) == "must be at least 0"
}

data Guest { name: Text, age: Int }
type Seat = open(Bool) | taken(Guest)
Seat is Json { tag = :untagged }

test "an error that has a location has no position in the reshaped list" {
  seats = traced.read_json("f.json", `[true,{"name":"a"}]`).reverse()
  expect verdict<List<Seat>>(seats) == "f.json:1:7: [1]: age is missing"
  expect seats.decode<List<Seat>>() fails traced.Error { problem: :missing(:field("age")), .. }
}

// Lists and maps to any depth, with a record at the bottom.
type Nest<T> = inner(Map<Text, List<Nest<T>>>) | bottom(List<T>)
Nest<T: Json> is Json { tag = :untagged }

type Level { name: Text, is_odd: Bool, position: Position }
type Position = Int where 0 <= it <= 2
type Levels = List<Level> where it.size <= 4

// Returns a document that the program built around a value, and the value's path in it.
fn nested(levels: Levels, take value: Value) -> (Value, List<Step>) {
  var document = traced.list([value]), steps: List<Step> = [:item(0)]
  for level in levels {
    name = if level.is_odd { "*.{level.name}[0]\"\n".repeat(30) } else { level.name }
    earlier = List.filled(level.position, constant("[]"))
    document = traced.record([(name, traced.list(earlier + [document]))])
    steps = [:field(name), :item(level.position)] + steps
  }

  (document, steps)
}

data Login { user: Qty }
Login is Json { user as "user.id" }

type Tags = List<Text> where it.size <= 2

// `below` is the path of what's wrong, from the value that's nested.
fn expect_told<T: Json + Owned>(levels: Levels, text: Str, below: [Step], reason: Str) {
  (document, steps) = nested(levels, constant(text))
  expect document.decode<Nest<T>>() fails traced.Error { problem, locations: [] }
    and problem == :invalid("\"{traced.format_path(steps + below)}\": {reason}")
}

test "any error with no location has the whole path in the result" (levels: Levels) {
  expect_told<Qty>(levels, "-1", [], "must be at least 0")
  expect_told<Line>(levels, `{"qty": "a"}`, [:field("qty")], "must be a whole number")
  expect_told<Line>(levels, `{}`, [:field("qty")], "is needed")
  expect_told<Login>(levels, `{"user.id": -1}`, [:field("user.id")], "must be at least 0")
  expect_told<Login>(levels, `{}`, [:field("user.id")], "is needed")
  expect_told<Tags>(levels, `["a", "b", "c", "d"]`, [], "must have at most 2 items")
  expect_told<Map<Sku, Qty>>(
    levels,
    `{"a.": 1}`,
    [:field("a.")],
    "its name must have exactly 3 bytes",
  )
}

// Nothing that could be put in the record's place would be refused.
type Anything<T> = flag(Bool) | number(json.Number) | text(Text) | list(List<json.Tree>) | record(T)

Anything<T: Json> is Json { tag = :untagged }

type Pet = dog(Guest) | none_yet
Pet is Json { tag = :member("pet.kind") }

data Starred { contact: Line }
Starred is Json { contact as "*Contact.\"a\"" }

// The record is refused for the same problem wherever it's moved, and by its path if it's a
// constant.
fn expect_missing<T: Json + Owned>(levels: Levels, text: Str, record: [Step], name: Str) {
  typed = traced.read_json("f.json", text)
  expect nested(levels, typed).0.decode<Nest<T>>() fails traced.Error { problem, locations }
    and problem == :missing(:field(name))
    and locations == typed.locate(traced.format_path(record))

  expect_told<T>(levels, text, record + [:field(name)], "is needed")
}

test "any missing field has places in the input or a path in the result, and never both" (
  levels: Levels,
) {
  expect_missing<Login>(levels, `{}`, [], "user.id")
  expect_missing<Seat>(levels, `{"name": "a"}`, [], "age")
  expect_missing<Anything<Login>?>(levels, `{}`, [], "user.id")
  expect_missing<Anything<Pet>?>(levels, `{}`, [], "pet.kind")
  expect_missing<Anything<Pet>?>(levels, `{"pet.kind": "dog"}`, [], "name")
  expect_missing<Anything<Starred>?>(levels, `{}`, [], `*Contact."a"`)
  expect_missing<Starred>(levels, `{"*Contact.\"a\"": {}}`, [:field(`*Contact."a"`)], "qty")
}

test "a text that's joined from two files points at both, with no path in the result" {
  last = traced.read_csv("b.csv", "last\nLee\n").at("[0].last")
  first = traced.read_json("a.json", `{"first":"Ann"}`).field("first")
  name = traced.list([last, first]).join(", ")
  expect name.text() == "Lee, Ann"
  expect verdict<List<Sku>>(traced.list([name]))
    == "a.json:1:10: first and b.csv:2:1: [0].last: must have exactly 3 bytes"
}
