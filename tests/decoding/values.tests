// What `decode` blames when a value breaks a rule of its own.

import json { Json }
import traced { Value }

import ../helpers { form, regions, tree, verdict, verdict_locations }
import ./fixtures { Guest, Items, Keyed, Line, Post, Sku, TagSet, Tags, Years, expect_blamed, post }

fn guest_of(line: Value) -> Value {
  traced.record([("line", line)])
    .split_field("line", ":", ["name", "age"])
    .update("age", age => age.to_number())
}

test "a valid value is read as the caller's type" {
  expect guest_of(form(`"Ann:30"`)).decode<Guest>() == Guest { name: "Ann", age: 30 }
}

test "a rule that's broken points at what was typed" {
  guests = form(`["Ann:30", "Bo:5", "Cy:300"]`).reverse().map(guest_of)
  expect verdict<List<Guest>>(guests) == "form: [2], bytes 3..6: must be 0 to 150"
}

data Stay is Json { from: Int, to: Int } where from < to, "must end after it starts"

test "a rule about a record points at all that's in it" {
  booking = form(`{"out": 3, "note": "", "in": 9}`)
  stay = traced.record([("from", booking.at("in")), ("to", booking.at("out"))])
  expect verdict<Stay>(stay) == "form: out and form: in: must end after it starts"
}

test "a text that's joined from two files points at both, with no path in the result" {
  last = traced.read_csv("b.csv", "last\nLee\n").at("[0].last")
  first = traced.read_json("a.json", `{"first":"Ann"}`).field("first")
  name = traced.list([last, first]).join(", ")
  expect name.text() == "Lee, Ann"
  expect verdict<List<Sku>>(traced.list([name]))
    == "a.json:1:10: first and b.csv:2:1: [0].last: must have exactly 3 bytes"
}

test "a name with a dot in it doesn't mislead" {
  ages = form(`{"a": {"b": 1}, "c.d": {"e": 200}, "c": {"d.e": 3}}`)
  expect verdict<Map<Text, Map<Text, Years>>>(ages) == `form: ["c.d"].e: must be 0 to 150`
}

test "a byte order mark moves the bytes of a broken rule, but not its column" {
  line = traced.read_json("f.json", "\u{feff}" + `{"qty":-1}`)
  expect verdict<Line>(line) == "f.json:1:8: qty: must be at least 0"
  expect regions(verdict_locations<Line>(line)) == "10..12 at 1:8"
}

test "an item's own error points at that item" {
  expect verdict<Post>(post(`{"tags":["a",7,"c","d"]}`)) == "p.json:1:14: tags[1]: must be a string"
  expect verdict<List<Tags>>(post(`[["a"],["b","c","d","e"]]`))
    == "p.json:1:8: [1]: must have at most 2 items"
}

data Labelled is Json { tags: Set<Text> }

test "an item that becomes the same as an earlier one in a set points at what was typed for it" {
  lowered = traced.read_json("p.json", `{"tags":["Tea","tea"]}`)
    .update("tags", tags => tags.map(tag => tag.map_chars(char => char.lower_ascii())))

  expect verdict<Labelled>(lowered) == "p.json:1:16: tags[1]: appears twice"
}

type Position = Int where 0 <= it <= 1

test "any item's own error is blamed on just that item, wherever it is" (
  items: Items,
  position: Position,
  typed: Text,
) {
  set_time_limit(120s)
  name = each(typed, "", "*", "{typed}[{position}]")
  bad = traced.input("bad", tree(each("7", "null", "[]", `["a", "b", "c", "d"]`)))
  list = items.value().update("[{position}]", _ => bad)
  expect_blamed<Tags>(list, name, bad)
  expect_blamed<TagSet>(list, name, bad)
  expect_blamed<[Text; 2]>(list, name, bad)
  expect_blamed<List<Keyed>>(traced.list([bad, list]), name, bad)
  expect_blamed<List<(Text, Text)>>(traced.list([form(`["a", "b"]`), bad]), name, bad)
}

type Blob = List<u8> where it.size <= 2
type Initials = List<Ascii> where it.size <= 2
type Short = Text where it.size <= 2

test "so is an item that's too long itself, even if it's written as a text" (typed: Text) {
  long = traced.input("long", json.from_text(each("AAAA", "AAAAAAAA", "AAAA".repeat(100))))
  expect_blamed<Blob>(long, typed, long)
  expect_blamed<Initials>(long, typed, long)
  expect_blamed<Short>(long, typed, long)
}

type Lower = Text where it == it.lower_ascii()
data Named { name: Lower, age: Int }
type Member = person(Named) | nobody
Member is Json { tag = :member("kind") }

test "a record isn't blamed for its first field's own error" (typed: Text) {
  record = form(`{"name": "Ann", "age": 3, "kind": "person"}`)
  expect_blamed<Member>(record, typed, record.field("name"))
  expect_blamed<Map<Text, Lower>>(record, typed, record.field("name"))
}
