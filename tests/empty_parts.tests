// Parts of a joined text that were left empty, which outlast any change to the text around them,
// even a `trim` or a `replace` that cuts them off from what it keeps.

import traced { Value }
import unicode

import ./helpers { blame, form, item_blames, refusal, shown, tree }

test "an empty part outlasts a change to the text around it" {
  name = form(`["", "Lee"]`).join(" ")
  expect blame(name.replace(" ", "_")) == "form: [0]; form: [1]"
  expect blame(name.map_chars(_ => 'x')) == "form: [0]; form: [1]"
}

test "an empty part at either edge of a text outlasts a trim, a replacement or a change of case" {
  fields = form(each(`{"a": " x", "b": ""}`, `{"a": "", "b": "x "}`))
  joined = copy fields.join_fields(["a", "b"], "", into: "both").field("both")
  changed = each(
    joined.trim(),
    joined.replace(" ", "_"),
    joined.replace("?", ""),
    joined.map_chars(unicode.upper_char),
    joined.map_chars(char => char),
  )

  expect changed.locations().map(location => traced.format_path(location.path)) == ["a", "b"]
}

test "an empty part outlasts the whitespace or the match that it's inside, but is in no piece" {
  expect blame(form(`["", "Lee"]`).join(" ").trim()) == "form: [0]; form: [1]"

  dashes = form(`["a-", "", "-b"]`).join("")
  expect blame(dashes.replace("--", "+"))
    == "form: [0], bytes 0..1; form: [1]; form: [2], bytes 1..2"

  expect item_blames(dashes.split("--")) == "form: [0], bytes 0..1; form: [2], bytes 1..2"
}

const both_names = "form: first; form: last"

fn full_name() -> Value {
  names = form(`{"first": "", "last": "Lee"}`)
  names.join_fields(["first", "last"], " ", into: "name").field("name").trim()
}

fn range_blame(text: Value, start: Int, end: Int) -> Text {
  shown(text.locate_range("", start, end))
}

test "a trimmed name points at the part that was left empty, but no shorter range of it does" {
  name = full_name()
  expect name.text() == "Lee" and blame(name) == both_names
  expect range_blame(name, 0, 3) == both_names
  expect range_blame(name, 0, 1) == "form: last, bytes 0..1"
  expect range_blame(name, 0, 0) == "form: last, bytes 0..0"
}

test "a part that was cut off stays with the whole through a change of case, a join and a trim" {
  name = full_name().map_chars(unicode.upper_char)
  titled = traced.list([traced.constant_text(" Dr"), name]).join(" ").trim()
  expect titled.text() == "Dr LEE" and blame(titled) == both_names
  expect range_blame(titled, 0, 2) == "" and range_blame(titled, 3, 6) == "form: last"
}

test "an empty middle name is still pointed at after two spaces are made one" {
  name = form(`["Ann", "", "Lee"]`).join(" ").replace("  ", " ")
  expect name.text() == "Ann Lee" and blame(name) == "form: [0]; form: [1]; form: [2]"
  expect range_blame(name, 3, 4) == ""
  expect name.split(" ").items().map(piece => blame(piece)) == ["form: [0]", "form: [2]"]
}

test "a blank line that was trimmed away is blamed for the list of lines, and for none of them" {
  lines = form(`["", "a", "b"]`).join("\n").trim().split("\n")
  expect lines.items().map(line => blame(line)) == ["form: [1]", "form: [2]"]
  expect blame(lines) == "form: [0]; form: [1]; form: [2]"
}

test "an empty constant, or typed whitespace, isn't blamed after it's trimmed away" {
  expect blame(traced.list([traced.constant_text(""), form(`"Lee"`)]).join(" ").trim()) == "form"
  expect blame(form(`" Lee"`).trim()) == "form, bytes 1..4"
}

test "whatever traces to all of a text traces to a part that was cut off from it" {
  name = full_name()
  whole = each(
    name.slice(0, 3),
    copy name.split(",").at("[0]"),
    copy name.split("e", max_parts: 1).at("[0]"),
    copy traced.record([("name", name)]).split_field("name", " ", ["a", "b"]).at("b"),
    name.replace("Lee", ""),
    name.map_chars(_ => ' ').trim(),
    traced.computed(tree(`"abc"`), [name]).slice(0, 1),
    name.map_chars(_ => '1').to_number(),
  )

  expect blame(whole) == both_names
}

test "an error about a text points at a part that was cut off from it" {
  expect shown(full_name().error("needs two words").locations) == both_names
  expect refusal(() => full_name().to_number()) == "form: first and form: last: must be a number"
}

test "a part that was cut off is pointed at even if nothing typed is left" {
  unknown = full_name().replace("Lee", "Unknown")
  expect blame(unknown) == "form: first" and range_blame(unknown, 0, 6) == ""
  expect blame(full_name().replace("Lee", " ").trim())
    == "form: first; form: last, bytes 0..0; form: last, bytes 3..3"
}

test "a part that was cut off doesn't get a position when its text is left empty" {
  row = traced.list([full_name().replace("Lee", ""), traced.constant_text("x")]).join(",")
  expect blame(row) == both_names and item_blames(row.split(",")) == "form: last; "
}
