import json
import traced

import ./helpers { blame, constant, form, item_blames, refusal, tree }

test "a number traces to the digits that it was read from" {
  sizes = form(`"1.50x007"`).split("x").map(size => size.to_number())
  expect sizes.tree() == tree("[1.50, 7]")
  expect item_blames(sizes) == "form, bytes 0..4; form, bytes 5..8"
  expect blame(form("3").to_number()) == "form"
}

test "a whole number may have a plus sign or leading zeros, however long it is" {
  typed = each(`"09876543210987654321"`, `"+9876543210987654321"`)
  expect form(typed).to_number().number().source == "9876543210987654321"
}

type Digit = Int where 0 <= it <= 9

test "a whole number is read as its value, however it's written" (first: Digit, rest: List<Digit>) {
  digits = if first == 0 { "0" } else { ([first] + rest).map(digit => "{digit}").join("") }
  sign = each("", "+", "-")
  zeros = each("", "0", "0".repeat(30))
  number = traced.read_text("f", "{sign}{zeros}{digits}").to_number().number()
  if first == 0 {
    expect number.source == if sign == "-" and zeros == "" { "-0" } else { "0" }
  } else {
    expect number.source == if sign == "-" { "-{digits}" } else { digits }
  }
}

test "only a whole number may have a plus sign or leading zeros, and none may have whitespace" {
  typed = each("", "+", "-", "+-1", "-+1", "0-1", "++1", "+1.5", "01.5", "01e2", " 1", "01 ", "0x1")
  expect refusal(() => traced.read_text("f", typed).to_number()) == "f:1:1: must be a number"
}

test "a Bool isn't read as a number" {
  expect refusal(() => traced.read_json("f.json", `{"a":true}`).field("a").to_number())
    == "f.json:1:6: a: must be a text, but is true or false"
}

test "a text that isn't a number is refused at its own stretch" {
  expect refusal(() => form(`"1xtwo"`).split("x").map(size => size.to_number()))
    == "form, bytes 2..5: must be a number"
}

test "every part of a computed value traces to all of its sources" {
  line = form(`{"count": 2, "note": "", "price": 5}`)
  sources = [line.at("price"), line.at("count"), constant("1.25")]
  total = traced.computed(tree(`{"cents": [1250], "label": "12.50"}`), sources)
  expect blame(total, each("", "cents[0]", "label")) == "form: count; form: price"
}

test "what's computed from constants is a constant" (sample: json.Sample) {
  expect blame(traced.computed(sample.tree(), [traced.constant_text("x")])) == ""
}

test "values with long lists of origins are told apart by a name, a place or a range" {
  digits = traced.list(List.filled_by(20, n => traced.input("digit {n}", json.from_int(n))))
  pair = form(`["ab", "ab"]`)
  (one, other) = each(
    (form("1"), traced.input("copy", tree("1"))),
    (copy pair.at("[0]"), copy pair.at("[1]")),
    (pair.at("[0]").slice(0, 0), pair.at("[0]").slice(2, 2)),
  )

  totals = [one, other, one].map(last => traced.computed(tree("[1, 2]"), [digits, last]))
  expect traced.list(totals).locations().size == 22
}

// The proofs assume that different lists have different digests, so they'd miss a part that's left
// out of one.
test "long lists of origins are told apart by either end of a range, or by how an input is spaced" {
  digits = traced.list(List.filled_by(20, n => traced.input("digit {n}", json.from_int(n))))
  (one, other) = each(
    (form(`"ab"`).slice(0, 1), form(`"ab"`)),
    (form(`"ab"`).slice(1, 2), form(`"ab"`)),
    (traced.read_json("f", "1"), traced.read_json("f", " 1")),
  )

  totals = [one, other].map(last => traced.computed(tree("0"), [digits, last]))
  expect traced.list(totals).locations() == traced.list([digits, one, other]).locations()
  expect traced.list(totals).locations() != totals[0].locations()
}

// A file that's tidied and then given to the program's own code, so that each of its lines traces
// to them all.
fn computed_lines(line: Str, count: Size) -> traced.Value {
  tidied = traced.read_text("f", "{line}\r\n".repeat(count)).replace("\r\n", "\n").trim()
  traced.computed(:text(tidied.text()), [tidied]).split("\n")
}

// This takes minutes if each line copies the list of origins.
test "the lines of a long computed text are split in a moment" {
  lines = computed_lines("1,2", 20_000)
  expect lines.items().all(line => line.split(",").items().size == 2)
}

type Reshaping =
  | split
  | split_field
  | trim
  | replace
  | map_chars
  | to_number
  | compute
  | filter
  | flatten
  | join

fn after(number: traced.Value, how: Reshaping) -> traced.Value {
  twice = traced.list([number, number])
  match how {
    :split => number.split("")
    :split_field => traced.record([("n", number)]).split_field("n", ",", ["a", "b"]).at("b")
    :trim => twice.join(" ").map_chars(_ => ' ').trim()
    :replace => twice.join("").replace("7", "")
    :map_chars => number.map_chars(_ => 'a').map_chars(_ => 'b')
    :to_number => number.to_number()
    :compute => traced.computed(:null, [twice, traced.constant_text("x")])
    :filter => twice.filter(_ => false)
    :flatten => twice.map(item => traced.computed(:list([]), [item])).flatten()
    :join => twice.filter(_ => false).join(",")
  }
}

// These are all the operations that gather origins. Any that copied the list would take minutes.
test "no operation on a part of a computed value takes longer for its many origins" {
  count = 20_000
  lines = computed_lines("7", count)
  how = each(Reshaping.all)
  for line in lines.items() { _ = after(line, how) }
  expect after(lines.items()[0], how).locations().size == count
}
