// What `decode` blames when a list has too many items.

import json { Json }
import traced { Value }

import ./helpers { form, tree, verdict, verdict_locations }

type Tags = List<Text> where it.size <= 2
type TagSet = Set<Text> where it.size <= 2
data Post is Json { tags: Tags }
data SetPost is Json { tags: TagSet }

fn post(text: Str) -> Value { traced.read_json("p.json", text) }

const too_many_tags = "p.json:1:9: tags: must have at most 2 items"

test "a list or a set that's too long is blamed as a whole" {
  typed = post(each(`{"tags":["a","b","c"]}`, `{"tags":["a","b","c","d"]}`))
  expect verdict<Post>(typed) == too_many_tags
  expect verdict<SetPost>(typed) == too_many_tags
}

test "so is one that was sorted, added to or split from a text" {
  sorted =
    post(`{"tags":["d","c","b","a"]}`).update("tags", tags => tags.sort_by(tag => tag.text()))
  expect verdict<Post>(sorted) == too_many_tags

  added = post(`{"tags":["a","b","c"]}`).update("tags", tags => {
    traced.list([tags, traced.list([traced.constant_text("new")])]).flatten()
  })

  expect verdict<Post>(added) == too_many_tags

  split = post(`{"tags":"a,b,c,d"}`).update("tags", tags => tags.split(","))
  expect verdict<Post>(split) == too_many_tags
}

test "an item's own error points at that item" {
  expect verdict<Post>(post(`{"tags":["a",7,"c","d"]}`)) == "p.json:1:14: tags[1]: must be a string"
  expect verdict<List<Tags>>(post(`[["a"],["b","c","d","e"]]`))
    == "p.json:1:8: [1]: must have at most 2 items"
}

data Guest { name: Text }
data Party is Json { guests: List<Guest> } where guests.size <= 2, "at most two guests"

test "nobody's row is blamed for a record's limit on its rows" {
  guests = traced.read_csv("g.csv", "name\nDee\nAnn\nCy\nBob\nEve\n")
    .sort_by(row => row.field("name").text())

  expect verdict<Party>(traced.record([("guests", guests)])) == "g.csv:1:1: at most two guests"
}

// A list of texts, in which each is typed or is a constant.
type Items { are_typed: List<Bool>, is_reversed: Bool } where 3 <= are_typed.size <= 7

fn Items.value(self) -> Value {
  typed = form(json.encode(List.filled_by(@are_typed.size, n => "tag {n}")))
  mixed = typed.map(item => {
    position =
      typed.items().find_where(other => other.text() == item.text()) else panic("it's there")
    if @are_typed[position] { item } else { traced.constant(item.tree()) }
  })

  if @is_reversed { mixed.reverse() } else { mixed }
}

type Few = List<Text> where 1 <= it.size <= 2, "must be one or two"
type NoTags = List<Text> where it.size <= 0
type SortedTags = List<Text> where it.size <= 2 and it.is_sorted()

// std writes these names into its paths, where they look like steps.
data Odd<T> { inner: T }
Odd<T: Json> is Json { inner as "*a.\"b\"[3]" }

data Wordy<T> { inner: T }

Wordy<T: Json> is Json {
  inner as "Which of these would you like to be served at the dinner, in order of preference? Give no more than two."
}

// Puts a value at each kind of place in a document, and expects the same locations from them all.
fn expect_blamed<T: Json + Owned>(value: Value, name: Str, culprit: Value) {
  expected = culprit.locations()
  expect verdict_locations<T>(value) == expected
  expect verdict_locations<Map<Text, T>>(under(name, value)) == expected
  expect verdict_locations<Map<Text, List<T>>>(under(name, traced.list([value]))) == expected
  expect verdict_locations<List<T?>>(fourth(value)) == expected
  expect verdict_locations<Odd<List<T?>>>(under(`*a."b"[3]`, fourth(value))) == expected
  expect verdict_locations<Odd<T>>(under(`*a."b"[3]`, value)) == expected
  expect verdict_locations<Wordy<T>>(under(wordy_name, value)) == expected
}

const wordy_name = "Which of these would you like to be served at the dinner, in order of preference? Give no more than two."

fn under(name: Str, take value: Value) -> Value { traced.record([(name, value)]) }

// This is the position at which std gives up on a list of at most two.
fn fourth(take value: Value) -> Value {
  null = traced.input("neighbour", :null)
  traced.list([null, null, null, value, null])
}

test "any limit on a list's size is blamed on all of it, wherever it is" (
  items: Items,
  typed: Text,
) {
  set_time_limit(120s)
  name = each(typed, "", "*", "{typed}[3]")
  list = items.value()
  expect_blamed<Tags>(list, name, list)
  expect_blamed<TagSet>(list, name, list)
  expect_blamed<Few>(list, name, list)
  expect_blamed<NoTags>(list, name, list)
  expect_blamed<SortedTags>(list, name, list)
  expect_blamed<[Text; 2]>(list, name, list)
  expect_blamed<(Text, Text)>(list, name, list)
}

// No JSON that's tried in an item's place is one of these.
type Keyed = json.Tree where it.get("key") is not none

type Position = Int where 0 <= it <= 1

test "any item's own error is blamed on just that item, wherever it is" (
  items: Items,
  position: Position,
  typed: Text,
) {
  set_time_limit(120s)
  name = each(typed, "", "*", "{typed}[{position}]")
  bad = traced.input("bad", tree(each("7", "null", "[]", `["a", "b", "c", "d"]`)))
  list = items.value().update("[{position}]", _ => bad)
  expect_blamed<Tags>(list, name, bad)
  expect_blamed<TagSet>(list, name, bad)
  expect_blamed<[Text; 2]>(list, name, bad)
  expect_blamed<List<Keyed>>(traced.list([bad, list]), name, bad)
  expect_blamed<List<(Text, Text)>>(traced.list([form(`["a", "b"]`), bad]), name, bad)
}

type Blob = List<u8> where it.size <= 2
type Initials = List<Ascii> where it.size <= 2
type Short = Text where it.size <= 2

test "so is an item that's too long itself, even if it's written as a text" (typed: Text) {
  long = traced.input("long", json.from_text(each("AAAA", "AAAAAAAA", "AAAA".repeat(100))))
  expect_blamed<Blob>(long, typed, long)
  expect_blamed<Initials>(long, typed, long)
  expect_blamed<Short>(long, typed, long)
}

type Counts = Map<Text, Int> where it.size <= 2
type Order = count(Int) | size(Int, Int)
Order is Json

test "too many entries in a map or a case are blamed on all of it too" (typed: Text) {
  counts = form(each(`{"a": 1, "b": 2, "c": 3}`, `{"a": 1, "b": 2, "c": 3, "d": 4, "e": 5}`))
  expect_blamed<Counts>(counts, typed, counts)

  size = form(`{"size": [1, 2, 3, 4]}`)
  expect_blamed<Order>(size, typed, size.field("size"))

  both = form(`{"count": 1, "size": [1, 2]}`)
  expect_blamed<Order>(both, typed, both)
}

type Lower = Text where it == it.lower_ascii()
data Named { name: Lower, age: Int }
type Member = person(Named) | nobody
Member is Json { tag = :member("kind") }

test "a record isn't blamed for its first field's own error" (typed: Text) {
  record = form(`{"name": "Ann", "age": 3, "kind": "person"}`)
  expect_blamed<Member>(record, typed, record.field("name"))
  expect_blamed<Map<Text, Lower>>(record, typed, record.field("name"))
}

type SomeTags = List<Text> where it.size >= 1
data TaggedPost is Json { tags: SomeTags }

test "a list that's left too short is blamed on the text that it was split from" {
  emptied = post(`{"tags":" , "}`).update("tags", tags => {
    tags.split(",").map(tag => tag.trim()).filter(tag => not tag.text().is_empty())
  })

  expect verdict<TaggedPost>(emptied) == "p.json:1:9: tags: must have at least 1 item"
}
