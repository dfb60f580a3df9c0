// Replacing the value at a path, through lists and records.

import traced

import ./helpers { blame, constant, form, refusal, tree }

test "update reshapes the value at a path, and nothing else" {
  document = form(`{"rows": [{"a": 1}, {"a": 2}]}`)
  updated = document.update("rows[1]", row => row.rename("a", "b"))
  expect updated.tree() == tree(`{"rows": [{"a": 1}, {"b": 2}]}`)
  expect blame(updated, "rows[1].b") == "form: rows[1].a"
  expect blame(document.update("", whole => whole.at("rows"))) == "form: rows"
  expect refusal(() => document.update("rows[2].a", row => row)) == "form: rows: [2] is missing"
  expect document.tree() == tree(`{"rows": [{"a": 1}, {"a": 2}]}`)
}

test "update keeps the origin of each list and record on its way" {
  updated = form(`{"rows": [{"a": 1}]}`).update("rows[0].a", _ => constant("2"))
  expect ["", "rows", "rows[0]", "rows[0].a"].map(path => blame(updated, path))
    == ["form", "form: rows", "form: rows[0]", ""]
}

test "update refuses a malformed path, and doesn't blame the input" {
  record = traced.read_json("f.json", `{"a":true}`)
  expect refusal(() => record.update("a..b", value => value)) == `"a..b" isn't a path`
  expect record.update("a..b", value => value) fails traced.Error { locations: [], .. }
}
