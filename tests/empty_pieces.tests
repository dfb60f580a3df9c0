// Where an empty piece of a split points, once what was beside it has been changed or taken away.

import traced

import ./helpers { blame, form, item_blames }

test "a blank line is found after the line ends are replaced" {
  lines = traced.read_text("f", "a\r\n\r\nb\r\n").replace("\r\n", "\n").split("\n")
  expect item_blames(lines) == "f:1:1; f:2:1; f:3:1; f:4:1"
}

test "an empty cell points at its own place, and not at the separators that were changed" {
  row = form(`"a;;b"`).map_chars(char => if char == ';' { ',' } else { char })
  expect blame(row.split(","), "[1]") == "form, bytes 2..2"
}

test "an empty piece is found after the text beside it is trimmed or sliced away" {
  expect item_blames(form(`[" ", "b"]`).join(",").trim().split(","))
    == "form: [0], bytes 1..1; form: [1]"

  expect item_blames(form(`"[;b]"`).replace(";", ",").slice(1, 3).split(","))
    == "form, bytes 1..1; form, bytes 2..3"
}

test "a blank piece that's trimmed points at itself, and not at the parts beside it" {
  expect blame(form(`["a,", " ", ",b"]`).join("").split(",").at("[1]").trim()) == "form: [1]"
}

test "a text that's replaced by whitespace and then trimmed isn't taken for a constant" {
  expect blame(form(`"_"`).replace("_", " ").trim()) == "form, bytes 0..0; form, bytes 1..1"
}

test "a constant isn't blamed on the place of what it replaced, or of what it was cut from" {
  path = traced.list([form(`"example.com"`), traced.constant_text("/a")]).join("").slice(11, 13)
  expect blame(path.split("/")) == ""
  expect item_blames(form(`"a-b"`).replace("-", ",,").split(","))
    == "form, bytes 0..1; ; form, bytes 2..3"

  unknown = form(`{"name": "?"}`).update("name", name => name.replace("?", "Unknown"))
  named = unknown.split_field("name", " ", ["first", "last"])
  expect blame(named, each("first", "last")) == ""
}
