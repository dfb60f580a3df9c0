// What `decode` blames when a map's key or a variant's case breaks a rule.

import format
import json { Json }
import time
import traced { Location, Value }

import ../helpers { blame, constant, form, tree, verdict, verdict_locations }
import ./fixtures { Keyed, Qty, Shop, Sku }

fn shop_verdict(text: Str, reshape: fn(take Value) -> Value fails traced.Error) -> Text {
  verdict<Shop>(traced.read_json("s.json", text).update("stock", reshape))
}

const not_a_sku = "its name must have exactly 3 bytes"

test "a bad name that was typed points at that field, whatever its value now is" {
  typed = `{"stock":{"abc":1,"toolong":null}}`
  expected = "s.json:1:29: stock.toolong: {not_a_sku}"
  expect shop_verdict(typed, stock => stock) == expected
  expect shop_verdict(typed, stock => stock.update("toolong", _ => constant("0"))) == expected
  expect shop_verdict(typed, stock => stock.put("toolong", stock.field("abc"))) == expected
}

test "it still does once it's made plain" {
  typed = `{"stock":{"abc":1,"Too Long":2}}`
  expected = "s.json:1:30: stock.Too Long: {not_a_sku}"
  expect shop_verdict(typed, stock => stock.with_plain_names()) == expected
  expect shop_verdict(typed, stock => stock.with_plain_names().put("too_long", constant("0")))
    == expected
}

test "a bad name that the program gave has no location" {
  typed = `{"stock":{"abc":1}}`
  expected = "\"stock.abcd\": {not_a_sku}"
  expect shop_verdict(typed, stock => stock.rename("abc", "abcd")) == expected
  expect shop_verdict(typed, stock => stock.put("abcd", stock.field("abc"))) == expected
  expect shop_verdict(typed, stock => traced.record([("abcd", stock.field("abc"))])) == expected
}

test "a bad value under a name that the program gave points at what was typed" {
  expect shop_verdict(`{"stock":{"abc":-1}}`, stock => stock.rename("abc", "xyz"))
    == "s.json:1:17: stock.abc: must be at least 0"
}

test "a header's name points at the row's cell, and a name from a cell's text has no location" {
  rows = traced.read_csv("s.csv", "sku,quantity\ntoolong,2\n")
  expect verdict<List<Map<Sku, Text>>>(rows.update("[0].quantity", _ => constant(`""`)))
    == "s.csv:2:9: [0].quantity: {not_a_sku}"

  stock = traced.record([(rows.at("[0].sku").text(), rows.at("[0].quantity"))])
  expect verdict<Map<Sku, Text>>(stock) == "\"toolong\": {not_a_sku}"
}

test "a bad name is still found after the fields before it are joined, even one of them twice" {
  stock = traced.read_json("s.json", `{"a":"x","b":"y","toolong":"z"}`)
    .join_fields(["a", "a", "b"], "-", into: "abc")

  expect stock.tree().json() == `{"toolong":"z","abc":"x-x-y"}`
  expect blame(stock, "abc") == "s.json:1:6: a; s.json:1:14: b"
  expect verdict<Map<Sku, Text>>(stock) == "s.json:1:28: toolong: {not_a_sku}"
}

test "a bad name in a header is still found after one column is left out and another removed" {
  stock = traced.read_csv("s.csv", "abc,,toolong\n1,,2\n").at("[0]").remove("abc")
  expect verdict<Map<Sku, Text>>(stock) == "s.csv:2:4: [0].toolong: {not_a_sku}"
}

// There are few names, so that steps often meet. The plain name of "A" is "a".
table Name | text: Str {
  upper_a  | "A"
  a        | "a"
  b        | "b"
  c        | "c"
}

type Reshaping =
  | rename(Name, Name)
  | make_plain
  | put_constant(Name)
  | put_copy(Name, Name)
  | default_copy(Name, Name)
  | update(Name)
  | remove(Name)
  | split(Name, Name, Name)
  | join(Name, Name, Name)
  | rebuild
  | compute

fn reshaped(take record: Value, how: Reshaping) -> Value {
  match how {
    :rename(name, new_name) => record.rename(name.text, new_name.text)
    :make_plain => record.with_plain_names()
    :put_constant(name) => record.put(name.text, traced.constant_text("x"))
    :put_copy(name, from) => record.put(name.text, record.field(from.text))
    :default_copy(name, from) => record.with_default(name.text, record.field(from.text))
    :update(name) => record.update(name.text, _ => traced.input("other", json.from_text("x")))
    :remove(name) => record.remove(name.text)
    :split(name, one, other) => record.split_field(name.text, " ", [one.text, other.text])
    :join(one, other, into) => record.join_fields([one.text, other.text], " ", into.text)
    :rebuild => traced.record(record.fields().map((name, field) => (copy name, copy field)))
    :compute => traced.computed(record.tree(), [record])
  }
}

// From each name that's still the person's own, to how they spelled it.
type Spellings = Map<Text, Text>

fn after(spellings: Spellings, how: Reshaping) -> Spellings {
  match how {
    :put_constant(_) | :put_copy(_, _) | :default_copy(_, _) | :update(_) => spellings
    :make_plain => Map.of_pairs(spellings.map((name, typed) => (name.lower_ascii(), copy typed)))
    :rename(name, new_name) if name == new_name => spellings
    :rename(gone, _) | :remove(gone) | :split(gone, _, _) =>
      spellings.filter((name, _) => name != gone.text)
    :join(one, other, _) => spellings.filter((name, _) => name != one.text and name != other.text)
    :rebuild | :compute => Spellings()
  }
}

// Each of these refuses one name. std says that it's the name's fault only if there's a message.
type NotUpperA = Text where it != "A"
type NotA = Text where it != "a", "can't be a"
type NotB = Text where it != "b"
data NotC { name: Text }

NotC is Shown, FromText {
  fn text(self) -> Text { copy @name }
  fn read(text: Str) -> NotC? {
    if text == "c" { none } else { NotC { name: text } }
  }
}

fn verdict_locations_for(record: Value, name: Name) -> List<Location> {
  match name {
    :upper_a => verdict_locations<Map<NotUpperA, Text>>(record)
    :a => verdict_locations<Map<NotA, Text>>(record)
    :b => verdict_locations<Map<NotB, json.Tree>>(record)
    :c => verdict_locations<Map<NotC, Text>>(record)
  }
}

test "after any reshaping, a bad name points at the field that was typed, or nowhere" (
  names: Set<Name>,
  series: List<Reshaping>,
) {
  members =
    names.keys().map(name => (name.text, json.from_text(if name == :b { "" } else { "p q" })))
  typed = traced.read_json("f", `[{"z": [1]}, ` + json.from_members(members).json() + "]").at("[1]")
  var record = copy typed
  var spellings = Spellings.of(names.keys(), name => (copy name.text, copy name.text))
  for how in series {
    record = reshaped(record, how) catch _ { continue }
    spellings = after(spellings, how)
    for name in Name.all {
      if not record.has(name.text) { continue }
      expect verdict_locations_for(record, name)
        == if spellings.get(name.text) is some(spelled) { typed.locate(spelled) } else { [] }
    }
  }
}

// Expects a typed name to be verdict_locations, and neither a name from the program nor the value.
fn expect_name_blamed<T: Json + Owned>(text: Str, name: Str) {
  typed = form(text)
  moved = typed.put(name, traced.input("other", typed.field(name).tree()))
  expect verdict_locations<T>(moved) == typed.field(name).locations()
  expect verdict_locations<T>(moved.rename(name, "other").rename("other", name)).is_empty()
}

data Stocked is Json { id: Int, rest: format.Flat<Map<NotB, Qty>> }
type Cup = small(Int) | large(Int)
Cup is Json

test "so does any other kind of bad name, whatever was typed for its value" (sample: json.Sample) {
  value = sample.tree().json()
  expect_name_blamed<Map<Sku, Qty>>(`{"a.b.*": ` + value + "}", "a.b.*")
  expect_name_blamed<Map<NotB, Qty>>(`{"a": 1, "b": ` + value + "}", "b")
  expect_name_blamed<Map<time.Date, Qty>>(`{"soon": ` + value + "}", "soon")
  expect_name_blamed<Stocked>(`{"id": 1, "b": ` + value + "}", "b")
  expect_name_blamed<Map<NotC, Qty>>(`{"c": ` + value + "}", "c")
  expect_name_blamed<Cup>(`{"medium": ` + value + "}", "medium")
  expect_name_blamed<Map<time.Timestamp, Qty>>(
    `{"2027-01-01T00:00:00Z": 1, "2027-01-01T00:00:00.0Z": 2}`,
    "2027-01-01T00:00:00.0Z",
  )
}

// The value is from another input than its name.
fn expect_value_blamed<T: Json + Owned>(text: Str, value: Str) {
  bad = traced.input("other", tree(value))
  expect verdict_locations<T>(form(text).put("a", bad)) == bad.locations()
}

// Its message begins as std's does for a bad name.
type NotBAsAName = Text where it != "b", "its name can't be b"
type OneEntry = Map<Text, Int> where it.size <= 1
type Object = json.Tree where it is :object(_)
type Initial = Text where it.size == 1
type Digit = Char where it.is_digit()
data Holder is Json { a: Keyed }

test "a bad value isn't taken for a bad name, even if std says the same of both" {
  expect_value_blamed<Map<NotB, NotB>>(`{"a": 0}`, `"b"`)
  expect_value_blamed<Map<NotC, Text>>(`{"a": 0}`, "null")
  expect_value_blamed<Map<NotB, NotB?>>(`{"a": 0}`, `"b"`)
  expect_value_blamed<Map<NotC, NotC>>(`{"a": 0}`, `"c"`)
  expect_value_blamed<Map<NotB, NotBAsAName>>(`{"a": 0}`, `"b"`)
  expect_value_blamed<Map<NotB, OneEntry>>(`{"a": 0}`, `{"x": 1, "y": 2, "z": 3}`)
  expect_value_blamed<Map<NotB, json.Number>>(`{"a": 0}`, "null")
  expect_value_blamed<Map<NotB, Object>>(`{"a": 0}`, "null")
  expect_value_blamed<Map<NotB, Keyed>>(`{"c": {"key": 1}, "a": 0}`, "null")
  expect_value_blamed<Map<NotB, Keyed>>(`{"a": 0, "c": {"key": 1}}`, "null")
  expect_value_blamed<Holder>(`{"a": 0}`, "null")
  expect_value_blamed<Map<NotB, Char>>(`{"a": 0}`, each("null", `"xy"`))
}

// std has the same words for whatever is tried as one of these.
test "nor is one in a map's only entry, if any rule on names has a message" {
  expect_value_blamed<Map<Text, Digit>>(`{"a": 0}`, `"x"`)
  expect_value_blamed<Map<Text, Keyed>>(`{"a": 0}`, "1")
  expect_value_blamed<Map<NotBAsAName, Keyed>>(`{"a": 0}`, "1")
  expect_value_blamed<Map<Initial, Keyed>>(`{"a": 0}`, "1")
}

type Chain = end(Map<NotB, Qty>) | link(List<Chain>)
Chain is Json

data Ledger { stock: Map<NotB, Qty> }

Ledger is StandIn {
  fn stand_in(self) -> Map<NotB, Qty> { copy @stock }
  fn from_stand_in(take stock: Map<NotB, Qty>) -> Ledger? { Ledger { stock } }
}

data Wrapped is Json { end: Ledger? }
type Bounded = Map<NotB, Qty> where it.size <= 5

test "a rule on names with no message is found wherever it is in the type" {
  typed = form(`{"b": 1}`)
  stock = typed.put("b", constant("1"))
  end = traced.record([("end", stock)])
  expected = typed.locate("b")
  expect verdict_locations<Bounded>(stock) == expected
  expect verdict_locations<Wrapped>(end) == expected
  expect verdict_locations<Chain>(traced.record([("link", traced.list([end]))])) == expected
  expect verdict_locations<(Chain, Int)>(traced.list([end])) == expected
  expect verdict_locations<[Map<Text, Ledger>; 1]>(traced.list([end])) == expected
}

type ShortNotB = NotB where it.size <= 3
type SkuNotBad = Sku where it != "bad"
type Label = distinct Text where it != "b"

test "and however it's declared" {
  expect_name_blamed<Map<ShortNotB, Qty>>(`{"b": 1}`, "b")
  expect_name_blamed<Map<SkuNotBad, Qty>>(`{"bad": 1}`, "bad")
  expect_name_blamed<Map<Label, Qty>>(`{"b": 1}`, "b")
}
