import json
import traced { Step, Value }

import ./helpers { blame, constant, form, refusal, shown }

const order = `{"name": "Ann Lee", "lines": [{"count": 2}, null], "is.paid": true}`

// Calls `visit` with the path of each value in a tree.
fn each_path(tree: json.Tree, visit: fn([Step]) fails traced.Error) {
  var pending: List<(List<Step>, json.Tree)> = [([], tree)]
  while pending.pop() is some((steps, value)) {
    visit(steps)
    if value is :list(items) {
      for index, item in items { pending.push((steps + [:item(index)], item)) }
    } else if value is :object(fields) {
      for index, name in fields.names {
        pending.push((steps + [:field(name)], fields.values[index]))
      }
    }
  }
}

test "each value of an input traces to itself" (sample: json.Sample) {
  document = traced.input("sample", sample.tree())
  expect document.tree() == sample.tree()
  each_path(sample.tree(), steps => {
    found = document.locate(traced.format_path(steps))
    expect found.size == 1 and found[0].path == steps and found[0].range is none
  })
}

test "no part of a constant traces to anything" (sample: json.Sample) {
  document = traced.constant(sample.tree())
  expect document.tree() == sample.tree()
  each_path(sample.tree(), steps => {
    expect document.locate(traced.format_path(steps)).is_empty()
  })
}

test "a value that's taken out of a document keeps its origin" {
  expect blame(form(order).at("lines[0]"), "count") == "form: lines[0].count"
  expect blame(form(order), `["is.paid"]`) == `form: ["is.paid"]`
}

test "a range of a text traces to that range" {
  expect shown(form(order).locate_range("name", 4, 7)) == "form: name, bytes 4..7"
  expect form(order).locate_range("name", 4, 8) fails traced.Error { problem: :bad_range(4, 8), .. }
}

test "a path that leads nowhere is refused, at the last value on the way" {
  expect refusal(() => form(order).at("lines[0].price")) == "form: lines[0]: price is missing"
  expect refusal(() => form(order).at("lines[2]")) == "form: lines: [2] is missing"
  expect refusal(() => form(order).at("lines[1].count"))
    == "form: lines[1]: must be a record, but is null"

  expect form(order).locate("age") fails traced.Error { problem: :missing(:field("age")), .. }
}

test "locate_nearest finds the place for a value that's missing" {
  expect shown(form(order).locate_nearest("lines[0].price.cents")) == "form: lines[0]"
  expect shown(form(order).locate_nearest("lines[0].count")) == "form: lines[0].count"
  expect constant(order).locate_nearest("age").is_empty()
}

test "a malformed path isn't blamed on the input" {
  expect refusal(() => form(order).at("lines[")) == `"lines[" isn't a path`
  expect form(order).locate_nearest("a..b") fails traced.Error { problem: :bad_path(_), .. }
}

test "a value is read as its own kind, and as no other" {
  document = form(order)
  expect document.at("name").text() == "Ann Lee" and document.at(`["is.paid"]`).bool()
  expect document.at("lines[0].count").number().int() == 2
  expect document.text() fails traced.Error { problem: :wrong_kind(:text, :record), .. }
  expect document.at("lines").bool() fails traced.Error { problem: :wrong_kind(:bool, :list), .. }
  expect document.at("name").number() fails traced.Error { problem: :wrong_kind(:number, _), .. }
}

test "a caller's own error points at the input" {
  expect "{form(order).at("name").error("is taken")}" == "form: name: is taken"
  expect "{traced.constant_text("Ann").error("is taken")}" == "is taken"
}
