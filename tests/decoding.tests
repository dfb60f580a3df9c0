import json { Json }
import traced { Value }

import ./helpers { constant, form, regions, verdict, verdict_locations }

type Years = Int where 0 <= it <= 150
data Guest is Json { name: Text, age: Years }
data Stay is Json { from: Int, to: Int } where from < to, "must end after it starts"

fn guest_of(line: Value) -> Value {
  traced.record([("line", line)])
    .split_field("line", ":", ["name", "age"])
    .update("age", age => age.to_number())
}

test "a valid value is read as the caller's type" {
  expect guest_of(form(`"Ann:30"`)).decode<Guest>() == Guest { name: "Ann", age: 30 }
}

test "a rule that's broken points at what was typed" {
  guests = form(`["Ann:30", "Bo:5", "Cy:300"]`).reverse().map(guest_of)
  expect verdict<List<Guest>>(guests) == "form: [2], bytes 3..6: must be 0 to 150"
}

test "a rule about a record points at all that's in it" {
  booking = form(`{"out": 3, "note": "", "in": 9}`)
  stay = traced.record([("from", booking.at("in")), ("to", booking.at("out"))])
  expect verdict<Stay>(stay) == "form: out and form: in: must end after it starts"
}

test "a missing field points at the record that lacks it" {
  guests = form(`[{"name": "Ann"}, {"name": "Bo", "age": 5}]`).reverse()
  expect verdict<List<Guest>>(guests) == "form: [0]: age is missing"
  expect verdict<Guest>(guests.at("[1]")) == "form: [0]: age is missing"
}

test "a name with a dot in it doesn't mislead" {
  ages = form(`{"a": {"b": 1}, "c.d": {"e": 200}, "c": {"d.e": 3}}`)
  expect verdict<Map<Text, Map<Text, Years>>>(ages) == `form: ["c.d"].e: must be 0 to 150`
}

data Login { user: Text }
Login is Json { user as "user.name" }

data Contact is Json { emergency_contact_telephone_number: Text }

test "a missing field is named even if its name has a dot or is long" {
  expect verdict<Login>(form(`{"name": "Ann"}`)) == `form: ["user.name"] is missing`
  expect verdict<Contact>(form(`{}`)) == `form: ["emergency_contact_telephone_n..."] is missing`
}

type Pet = dog(Guest) | none_yet
Pet is Json { tag = :member("pet.kind") }

// The record is under two keys that anyone could have typed.
fn expect_missing<T: Json + Owned>(name: Str, outer: Str, inner: Str) {
  nested = form(`{` + json.quote(outer) + `: [{` + json.quote(inner) + `: {}}]}`)
  _ = nested.decode<Map<Text, List<Map<Text, T>>>>() catch e {
    expect e.problem == :missing(:field(name))
    expect e.locations.map(location => location.path) == [[:field(outer), :item(0), :field(inner)]]
    return
  }

  panic("an empty record is refused")
}

test "a missing field has its own name, whatever the names around it" (outer: Text, typed: Text) {
  inner = each(typed, "", "user", "user.", "{typed}.".repeat(20))
  expect_missing<Guest>("name", outer, inner)
  expect_missing<Login>("user.name", outer, inner)
  expect_missing<Pet>("pet.kind", outer, inner)
  expect_missing<Contact>("emergency_contact_telephone_n...", outer, inner)
}

type Invitation = open(Bool) | personal(Login)
Invitation is Json { tag = :untagged }

test "a missing field is named even if the record could have been a Bool" {
  expect verdict<List<Invitation>>(form(each(`[{}]`, `[{}, 3]`)))
    == `form: [0]: ["user.name"] is missing`
}

test "a bad constant is reported by its path in the result, and not blamed on the input" {
  guest = form(`{"name": "Ann"}`).with_default("age", constant("-1"))
  expect verdict<Guest>(guest) == `"age": must be 0 to 150`
}

data Labelled is Json { tags: Set<Text> }

test "an item that becomes the same as an earlier one in a set points at what was typed for it" {
  lowered = traced.read_json("p.json", `{"tags":["Tea","tea"]}`)
    .update("tags", tags => tags.map(tag => tag.map_chars(char => char.lower_ascii())))

  expect verdict<Labelled>(lowered) == "p.json:1:16: tags[1]: appears twice"
}

type Qty = Int where it >= 0
data Line is Json { qty: Qty }

test "a byte order mark moves the bytes of a broken rule, but not its column" {
  line = traced.read_json("f.json", "\u{feff}" + `{"qty":-1}`)
  expect verdict<Line>(line) == "f.json:1:8: qty: must be at least 0"
  expect regions(verdict_locations<Line>(line)) == "10..12 at 1:8"
}
