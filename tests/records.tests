import traced { Value }

import ./helpers { blame, constant, form, refusal, shown, tree }

const guest = `{"mail": "ann@example.com", "age": 30, "address": {"city": "Oslo"}}`

test "a renamed field keeps its position, and traces to the name that was typed" {
  renamed = form(`{"mail": "a", "age": 30}`).rename("mail", "email")
  expect renamed.tree() == tree(`{"email": "a", "age": 30}`)
  expect blame(renamed, "email") == "form: mail" and blame(renamed, "age") == "form: age"
  expect not renamed.has("mail")
  expect renamed.rename("age", "age").tree() == renamed.tree()
}

test "fields that swap names swap origins" {
  swapped = form(`{"a": 1, "b": 1}`).rename("a", "t").rename("b", "a").rename("t", "b")
  expect blame(swapped, "a") == "form: b" and blame(swapped, "b") == "form: a"
}

test "a rename never overwrites a field, or skips a missing one" {
  expect refusal(() => form(guest).rename("mail", "age"))
    == `form: age: there would be two fields named "age"`

  expect refusal(() => form(guest).rename("phone", "tel")) == "form: phone is missing"
  expect refusal(() => form("[]").rename("a", "b")) == "form: must be a record, but is a list"
}

test "a name isn't read as a path" {
  renamed = form(`{"a.b": 1}`).rename("a.b", "c[0]")
  expect blame(renamed.field("c[0]")) == `form: ["a.b"]`
  expect refusal(() => renamed.field("a.b")) == `form: ["a.b"] is missing`
}

test "a constant isn't blamed on the field that it replaces, or the record that it's in" {
  changed = form(guest).put("age", constant("0")).put("plan", traced.constant_text("free"))
  expect changed.fields().keys() == ["mail", "age", "address", "plan"]
  expect blame(changed, "age") == "" and blame(changed, "plan") == ""
  expect blame(changed) == "form"
}

test "a default traces to nothing, and doesn't replace what was typed" {
  nz = traced.constant_text("NZ")
  expect blame(form(`{}`).with_default("country", nz), "country") == ""
  expect blame(form(`{"country": "NZ"}`).with_default("country", nz), "country") == "form: country"
  expect form(`{"country": null}`).with_default("country", nz).tree() == tree(`{"country": null}`)
}

test "a field that moves into another record still traces to where it was" {
  document = form(guest)
  address = document.at("address").put("contact", document.at("mail"))
  expect blame(address, "contact") == "form: mail"
  expect blame(address) == "form: mail; form: address"
  expect shown(address.locate_nearest("street")) == "form: address"
}

test "removing a field leaves the others in order" {
  expect form(guest).remove("mail").remove("phone").fields().keys() == ["age", "address"]
}

test "a new record traces to its fields" {
  document = form(guest)
  built = traced.record([("years", document.at("age")), ("plan", traced.constant_text("free"))])
  expect built.tree() == tree(`{"years": 30, "plan": "free"}`) and blame(built) == "form: age"
  expect shown(built.locate_nearest("name")) == "form: age"
  expect refusal(() => traced.record([("a", document.at("age")), ("a", document.at("mail"))]))
    == `form: age: there would be two fields named "a"`
}

test "a field is split into several" {
  person = form(`{"name": "Ann van Lee", "age": 30}`).split_field("name", " ", ["first", "name"])
  expect person.tree() == tree(`{"age": 30, "first": "Ann", "name": "van Lee"}`)
  expect blame(person, "first") == "form: name, bytes 0..3"
  expect blame(person, "name") == "form: name, bytes 4..11"
}

test "a piece that isn't there is empty, and traces to the text that lacks it" {
  person = form(`{"name": "Cher"}`).split_field("name", " ", ["first", "last"])
  expect person.at("last").text() == "" and blame(person, "last") == "form: name"
}

test "fields are joined into one" {
  event = form(`{"day": 31, "title": "x", "month": "02"}`).join_fields(["month", "day"], "-", "day")
  expect event.tree() == tree(`{"title": "x", "day": "02-31"}`)
  expect blame(event, "day") == "form: day; form: month"
  expect shown(event.locate_range("day", 3, 5)) == "form: day"
}

test "splitting or joining fields never overwrites another, or skips a missing one" {
  person = form(`{"name": "Ann Lee", "last": "Li"}`)
  taken = `form: last: there would be two fields named "last"`
  expect refusal(() => person.split_field("name", " ", ["first", "last"])) == taken
  expect refusal(() => person.join_fields(["name"], " ", "last")) == taken
  expect refusal(() => person.join_fields(["title", "name"], " ", "x")) == "form: title is missing"
  expect refusal(() => person.split_field("title", " ", ["x"])) == "form: title is missing"
}

test "two pieces can't have the same name, even if one of them is empty" {
  person = form(each(`{"name": "Ann Lee"}`, `{"name": "Ann"}`))
  expect person.split_field("name", " ", each(["x", "x"], ["name", "name"])) fails traced.Error {
    problem: :name_taken(_),
    ..,
  }
}

type Reshaping =
  | rename
  | with_plain_names
  | put
  | with_default
  | remove
  | split_field
  | join_fields
  | update

fn after(take record: Value, how: Reshaping) -> Value {
  match how {
    :rename => record.rename("name", "title")
    :with_plain_names => record.with_plain_names()
    :put => record.put("name", traced.constant_text("Bo"))
    :with_default => record.with_default("country", traced.constant_text("NZ"))
    :remove => record.remove("name")
    :split_field => record.split_field("name", " ", ["first", "last"])
    :join_fields => record.join_fields(["name", "age"], " ", "label")
    :update => record.update("name", name => name.trim())
  }
}

test "a field that's missing from a reshaped record is blamed on the record that was typed" {
  record = after(form(`[{"name": "Ann Lee", "age": 3}]`).at("[0]"), each(Reshaping.all))
  expect blame(record) == "form: [0]" and shown(record.locate_nearest("email")) == "form: [0]"
  expect refusal(() => record.field("email")) == "form: [0]: email is missing"
}

test "a record with no fields left isn't taken for a constant" {
  expect blame(form(each(`{}`, `{"a": 1}`)).remove("a")) == "form"
}

test "a list isn't treated as a record, or a record as a list" {
  expect refusal(() => form("[]").field("a")) == "form: must be a record, but is a list"
  expect refusal(() => form("[]").remove("a")) == "form: must be a record, but is a list"
  expect refusal(() => form("[]").join_fields([], "", "a"))
    == "form: must be a record, but is a list"
  expect refusal(() => form(guest).join(",")) == "form: must be a list, but is a record"
  expect refusal(() => form(guest).at("[0]")) == "form: must be a list, but is a record"
}

fn many_names() -> List<Text> { List.filled_by(60_000, n => "answer {n}") }

fn record_with(names: [Text]) -> Value {
  form(`{` + names.map(name => `"` + name + `": "x"`).join(", ") + `}`)
}

// This takes minutes if each name costs a pass over the record.
test "all the fields of a wide record are joined in a moment" {
  names = many_names()
  joined = record_with(names).join_fields(names.map(name => name[..]), "", into: "all")
  expect joined.fields().size == 1 and joined.field("all").text().size == names.size
}

// These are all the operations that take a list of names.
test "a wide record is built, joined and split again, and each field is still found" {
  names = many_names()
  all = names.map(name => name[..])
  typed = record_with(names)
  built = traced.record(names.map(name => (copy name, copy typed.field(name))))
  again = built.join_fields(all, ",", into: "all").split_field("all", ",", into: all)
  expect names.all(name => blame(again, name) == "form: {name}")
}
