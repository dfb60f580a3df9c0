// What `decode` blames when a field is missing, and what it calls that field.

import json { Json }
import traced { Location, Step, Value }

import ../helpers { form, verdict }
import ./fixtures { Guest, Levels, Line, Login, Nest, expect_told, nested }

test "a missing field points at the record that lacks it" {
  guests = form(`[{"name": "Ann"}, {"name": "Bo", "age": 5}]`).reverse()
  expect verdict<List<Guest>>(guests) == "form: [0]: age is missing"
  expect verdict<Guest>(guests.at("[1]")) == "form: [0]: age is missing"
}

data Contact is Json { emergency_contact_telephone_number: Text }

test "a missing field is named even if its name has a dot or is long" {
  expect verdict<Login>(form(`{"name": "Ann"}`)) == `form: ["user.id"] is missing`
  expect verdict<Contact>(form(`{}`)) == `form: ["emergency_contact_telephone_n..."] is missing`
}

type Invitation = open(Bool) | personal(Login)
Invitation is Json { tag = :untagged }

test "a missing field is named even if the record could have been a Bool" {
  expect verdict<List<Invitation>>(form(each(`[{}]`, `[{}, 3]`)))
    == `form: [0]: ["user.id"] is missing`
}

type Seat = open(Bool) | taken(Guest)
Seat is Json { tag = :untagged }

test "an error that has a location has no position in the reshaped list" {
  seats = traced.read_json("f.json", `[true,{"name":"a"}]`).reverse()
  expect verdict<List<Seat>>(seats) == "f.json:1:7: [1]: age is missing"
  expect seats.decode<List<Seat>>() fails traced.Error { problem: :missing(:field("age")), .. }
}

type Pet = dog(Guest) | none_yet
Pet is Json { tag = :member("pet.kind") }

fn expect_missing<T: Json + Owned>(document: Value, name: Str, record: [Location]) {
  expect document.decode<T>() fails traced.Error { problem, locations }
    and problem == :missing(:field(name))
    and locations == record
}

// The record is under two keys that anyone could have typed.
type UnderKeys<T> = Map<Text, List<Map<Text, T>>>

test "a missing field has its own name, whatever the names around it" (outer: Text, typed: Text) {
  inner = each(typed, "", "user", "user.", "{typed}.".repeat(20))
  document = form(`{` + json.quote(outer) + `: [{` + json.quote(inner) + `: {}}]}`)
  record = document.field(outer).at("[0]").field(inner).locations()
  expect record.map(location => location.path) == [[:field(outer), :item(0), :field(inner)]]

  expect_missing<UnderKeys<Guest>>(document, "name", record)
  expect_missing<UnderKeys<Login>>(document, "user.id", record)
  expect_missing<UnderKeys<Pet>>(document, "pet.kind", record)
  expect_missing<UnderKeys<Contact>>(document, "emergency_contact_telephone_n...", record)
}

// Nothing that could be put in the record's place would be refused.
type Anything<T> = flag(Bool) | number(json.Number) | text(Text) | list(List<json.Tree>) | record(T)

Anything<T: Json> is Json { tag = :untagged }

data Starred { contact: Line }
Starred is Json { contact as "*Contact.\"a\"" }

// The record is refused for the same problem wherever it's moved, and by its path if it's a
// constant.
fn expect_needed<T: Json + Owned>(levels: Levels, text: Str, record: [Step], name: Str) {
  typed = traced.read_json("f.json", text)
  expect_missing<Nest<T>>(nested(levels, typed).0, name, typed.locate(traced.format_path(record)))
  expect_told<T>(levels, text, record + [:field(name)], "is needed")
}

test "any missing field has places in the input or a path in the result, and never both" (
  levels: Levels,
) {
  expect_needed<Login>(levels, `{}`, [], "user.id")
  expect_needed<Seat>(levels, `{"name": "a"}`, [], "age")
  expect_needed<Anything<Login>?>(levels, `{}`, [], "user.id")
  expect_needed<Anything<Pet>?>(levels, `{}`, [], "pet.kind")
  expect_needed<Anything<Pet>?>(levels, `{"pet.kind": "dog"}`, [], "name")
  expect_needed<Anything<Starred>?>(levels, `{}`, [], `*Contact."a"`)
  expect_needed<Starred>(levels, `{"*Contact.\"a\"": {}}`, [:field(`*Contact."a"`)], "qty")
}
