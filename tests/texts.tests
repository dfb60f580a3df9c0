import traced
import unicode

import ./helpers { blame, form, item_blames, refusal, shown, tree }

test "each piece of a split traces to its own stretch, even if it's empty or repeated" {
  pieces = form(`"é, , é, "`).split(", ")
  expect pieces.tree() == tree(`["é", "", "é", ""]`) and blame(pieces) == "form"
  expect item_blames(pieces)
    == "form, bytes 0..2; form, bytes 4..4; form, bytes 6..8; form, bytes 10..10"
}

test "the last piece has the rest, and an empty separator splits nothing" {
  expect form(`"a b c"`).split(" ", max_parts: 2).tree() == tree(`["a", "b c"]`)
  expect form(`"a b"`).split("").tree() == tree(`["a b"]`)
  expect item_blames(form(`""`).split(",")) == "form"
}

test "a piece keeps its stretch through a trim, a filter, a sort and another split" {
  pairs = form(`"z=1; ; a=22"`)
    .split(";")
    .map(pair => pair.trim())
    .filter(pair => not pair.text().is_empty())
    .sort_by(pair => pair.text())
    .map(pair => pair.split("="))

  expect pairs.tree() == tree(`[["a", "22"], ["z", "1"]]`)
  expect blame(pairs, "[0][1]") == "form, bytes 9..11" and blame(pairs, "[1]") == "form, bytes 0..3"
  expect pairs.locate("[0][1]")[0].excerpt == "22"
}

test "trim removes any kind of whitespace, and blames it only if there's nothing else" {
  expect blame(form(`"\u00a0a b\n"`).trim()) == "form, bytes 2..5"
  expect blame(form(`"  "`).trim()) == "form"
  expect blame(form(`["", ""]`).join(" ").trim()) == "form: [0]; form: [1]"
}

test "what's left by a replacement keeps its place in the input" {
  digits = form(`"55-51-234"`).replace("-", "")
  expect digits.text() == "5551234"
  expect shown(digits.locate_range("", 3, 5)) == "form, bytes 4..5; form, bytes 6..7"
}

test "a replacement is a constant" {
  changed = form(`"a & b"`).replace("&", "and")
  expect changed.text() == "a and b" and changed.locate_range("", 2, 5).is_empty()
  expect blame(form(`"n/an/a"`).replace("n/a", "unknown")) == ""
}

test "a text that's replaced by nothing traces to what was there" {
  expect blame(form(`"--"`).replace("-", "")) == "form"
}

test "replacing the empty text changes nothing" {
  same = traced.read_json("f.json", `{"a":"xy"}`).field("a").replace("", "-")
  expect same.text() == "xy" and blame(same) == "f.json:1:6: a"
}

test "characters that change their size keep their origins" {
  // The Kelvin sign takes three bytes, and its lower case takes one.
  lower = form(`"\u212am,Mi"`).map_chars(unicode.lower_char)
  expect lower.text() == "km,mi" and blame(lower) == "form"
  expect item_blames(lower.split(",")) == "form, bytes 0..4; form, bytes 5..7"
}

test "a constant is still a constant in another case" {
  code = traced.list([traced.constant_text("id"), form(`"x"`)]).join("-")
  expect code.map_chars(unicode.upper_char).locate_range("", 0, 3).is_empty()
}

test "a joined text traces to all its parts, and each stretch of it to its own" {
  joined = form(`["Room", 12, "", true]`).join("-")
  expect joined.text() == "Room-12--true"
  expect blame(joined) == "form: [0]; form: [1]; form: [2]; form: [3]"
  expect shown(joined.locate_range("", 2, 6)) == "form: [0], bytes 2..4; form: [1]"
  expect item_blames(joined.split("-")) == blame(joined)
}

test "a separator or a constant in a joined text isn't blamed on the input" {
  url = traced.list([traced.constant_text("https:"), form(`"example.com"`)]).join("//")
  expect blame(url) == "form"
  expect url.locate_range("", 0, 8).is_empty()
  expect url.split("/").items().map(piece => blame(piece)) == ["", "", "form"]
}

test "a join of no items traces to the list" {
  expect blame(form(`{"tags": ["x"]}`).at("tags").filter(_ => false).join(",")) == "form: tags"
  expect blame(traced.list([]).join(",")) == ""
}

test "null isn't joined as if it were a word" {
  expect refusal(() => form(`["a", null]`).join(" ")) == "form: [1]: must be a text, but is null"
}

test "a slice can't split a character" {
  expect refusal(() => form(`"é"`).slice(0, 1)) == "form: bytes 0..1 aren't a stretch of the text"
}
