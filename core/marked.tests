import json

import ./input { Input }

fn typed(name: Str, text: Str) -> Marked {
  input = Frozen.of(Input.of_tree(name, json.from_text(text)))
  Marked.of_input(Place { node: 0, input })
}

fn concatenated(parts: [Marked]) -> Marked { joined(parts, "") }

fn Marked.shown(self) -> Text {
  "{@text} <- {@origins().list.map(origin => "{origin.location()}").join("; ")}"
}

test "a slice of a joined text traces to the stretches that it covers" {
  name = concatenated([typed("first", "Ann"), Marked.supplied(" & "), typed("last", "Lee")])
  expect name.shown() == "Ann & Lee <- first; last"
  expect name.slice(1, 8)?.shown() == "nn & Le <- first, bytes 1..3; last, bytes 0..2"
  expect name.slice(1, 8)?.slice(6, 7)?.shown() == "e <- last, bytes 1..2"
  expect name.slice(3, 6)?.shown() == " &  <- "
}

test "an empty slice traces to the place where it is" {
  text = concatenated([typed("a", "xy"), Marked.supplied("--")])
  expect text.slice(1, 1)?.shown() == " <- a, bytes 1..1"
  expect text.slice(2, 2)?.shown() == " <- a, bytes 2..2"
  expect text.slice(3, 3)?.shown() == " <- "
}

test "an empty part is blamed for what's around it, but not for a constant beside it" {
  code = concatenated([Marked.supplied("ID-"), typed("id", ""), Marked.supplied("-X")])
  expect code.shown() == "ID--X <- id"
  expect code.slice(2, 4)?.shown() == "-- <- id"
  expect code.slice(0, 3)?.shown() == "ID- <- "
  expect code.slice(3, 5)?.shown() == "-X <- "
}

test "a slice of everything loses nothing" {
  code = concatenated([typed("a", ""), Marked.supplied("-"), typed("b", "")])
  expect code.slice(0, 1)?.shown() == "- <- a; b"
}

test "each part of a computed text traces to all that it was computed from" {
  expect Marked.computed("twelve", typed("n", "12").origins()).slice(0, 2)?.shown() == "tw <- n"
}

test "a slice can't leave the text, run backward or split a character" {
  (start, end) = each((-1, 0), (0, 4), (3, 2), (0, 1), (1, 3))
  expect typed("a", "éx").slice(start, end) is none
}
