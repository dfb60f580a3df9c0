import traced

import ./helpers { blame, form, item_blames, refusal, shown, tree }

test "each piece of a split traces to its own stretch, even if it's empty or repeated" {
  pieces = form(`"é, , é, "`).split(", ")
  expect pieces.tree() == tree(`["é", "", "é", ""]`) and blame(pieces) == "form"
  expect item_blames(pieces)
    == "form, bytes 0..2; form, bytes 4..4; form, bytes 6..8; form, bytes 10..10"
}

test "the last piece has the rest, and an empty separator splits nothing" {
  expect form(`"a b c"`).split(" ", max_parts: 2).tree() == tree(`["a", "b c"]`)
  expect form(`"a b"`).split("").tree() == tree(`["a b"]`)
  expect item_blames(form(`""`).split(",")) == "form"
}

test "a piece keeps its stretch through a trim, a filter, a sort and another split" {
  pairs = form(`"z=1; ; a=22"`)
    .split(";")
    .map(pair => pair.trim())
    .filter(pair => not pair.text().is_empty())
    .sort_by(pair => pair.text())
    .map(pair => pair.split("="))

  expect pairs.tree() == tree(`[["a", "22"], ["z", "1"]]`)
  expect blame(pairs, "[0][1]") == "form, bytes 9..11" and blame(pairs, "[1]") == "form, bytes 0..3"
  expect pairs.locate("[0][1]")[0].excerpt == "22"
}

test "trim removes any kind of whitespace, and blames it only if there's nothing else" {
  expect blame(form(`"\u00a0a b\n"`).trim()) == "form, bytes 2..5"
  expect blame(form(`"  "`).trim()) == "form"
  expect blame(form(`["", ""]`).join(" ").trim()) == "form: [0]; form: [1]"
}

test "a joined text traces to all its parts, and each stretch of it to its own" {
  joined = form(`["Room", 12, "", true]`).join("-")
  expect joined.text() == "Room-12--true"
  expect blame(joined) == "form: [0]; form: [1]; form: [2]; form: [3]"
  expect shown(joined.locate_range("", 2, 6)) == "form: [0], bytes 2..4; form: [1]"
  expect item_blames(joined.split("-")) == blame(joined)
}

test "a separator or a constant in a joined text isn't blamed on the input" {
  url = traced.list([traced.constant_text("https:"), form(`"example.com"`)]).join("//")
  expect blame(url) == "form"
  expect url.locate_range("", 0, 8).is_empty()
  expect url.split("/").items().map(piece => blame(piece)) == ["", "", "form"]
}

test "a join of no items traces to the list" {
  expect blame(form(`{"tags": ["x"]}`).at("tags").filter(_ => false).join(",")) == "form: tags"
  expect blame(traced.list([]).join(",")) == ""
}

test "null isn't joined as if it were a word" {
  expect refusal(() => form(`["a", null]`).join(" ")) == "form: [1]: must be a text, but is null"
}

test "a field is split into several" {
  guest = form(`{"name": "Ann van Lee", "age": 30}`).split_field("name", " ", ["first", "name"])
  expect guest.tree() == tree(`{"age": 30, "first": "Ann", "name": "van Lee"}`)
  expect blame(guest, "first") == "form: name, bytes 0..3"
  expect blame(guest, "name") == "form: name, bytes 4..11"
}

test "a piece that isn't there is empty, and traces to the text that lacks it" {
  guest = form(`{"name": "Cher"}`).split_field("name", " ", ["first", "last"])
  expect guest.at("last").text() == "" and blame(guest, "last") == "form: name"
}

test "fields are joined into one" {
  event = form(`{"day": 31, "title": "x", "month": "02"}`).join_fields(["month", "day"], "-", "day")
  expect event.tree() == tree(`{"title": "x", "day": "02-31"}`)
  expect blame(event, "day") == "form: day; form: month"
  expect shown(event.locate_range("day", 3, 5)) == "form: day"
}

test "splitting or joining fields never overwrites another, or skips a missing one" {
  guest = form(`{"name": "Ann Lee", "last": "Li"}`)
  taken = `form: last: there would be two fields named "last"`
  expect refusal(() => guest.split_field("name", " ", ["first", "last"])) == taken
  expect refusal(() => guest.join_fields(["name"], " ", "last")) == taken
  expect refusal(() => guest.join_fields(["title", "name"], " ", "x")) == "form: title is missing"
  expect refusal(() => guest.split_field("title", " ", ["x"])) == "form: title is missing"
}

test "two pieces can't have the same name, even if one of them is empty" {
  guest = form(each(`{"name": "Ann Lee"}`, `{"name": "Ann"}`))
  expect guest.split_field("name", " ", each(["x", "x"], ["name", "name"])) fails traced.Error {
    problem: :name_taken(_),
    ..,
  }
}

test "a slice can't split a character" {
  expect refusal(() => form(`"é"`).slice(0, 1)) == "form: bytes 0..1 aren't a stretch of the text"
}
