// When the program supplied what's wrong, `decode` gives the path in the result and no location.

import traced { Value }

import ../helpers { constant, form, verdict }
import ./fixtures { Guest, Levels, Line, Login, Order, Qty, Shop, Sku, Tags, expect_told }

test "a bad constant is reported by its path in the result, and not blamed on the input" {
  guest = form(`{"name": "Ann"}`).with_default("age", constant("-1"))
  expect verdict<Guest>(guest) == `"age": must be 0 to 150`
}

test "a bad constant in a map is told by its whole path" {
  shop = traced.read_json("s.json", `{"stock":{"abc":1}}`).update(
    "stock",
    stock => stock.with_default("box", constant("-1")).with_default("bag", constant("0")),
  )

  expect shop.decode<Shop>() fails traced.Error { locations: [], .. }
  expect verdict<Shop>(shop) == `"stock.box": must be at least 0`
}

fn order_with(name: Str, take line: Value) -> Value {
  traced.read_json("o.json", `{"lines":{"tea":{"qty":1}}}`)
    .update("lines", lines => lines.put(name, line))
}

test "so is one in a map's record, and a field that a constant lacks" {
  order = traced.read_json("o.json", `{"lines":{"tea":{"qty":1},"jam":{}}}`)
    .update("lines.jam", jam => jam.with_default("qty", constant("-1")))

  expect verdict<Order>(order) == `"lines.jam.qty": must be at least 0`
  expect verdict<Order>(order_with("jam", constant(`{}`))) == `"lines.jam.qty": is needed`
}

test "that path is written like any other" {
  expect verdict<Order>(order_with("1.5 kg", constant(`{}`))) == `"lines["1.5 kg"].qty": is needed`
  expect verdict<Order>(order_with("1.5 kg", constant(`{"qty":-1}`)))
    == `"lines["1.5 kg"].qty": must be at least 0`

  expect verdict<Qty>(constant("-1")) == "must be at least 0"
}

test "any error with no location has the whole path in the result" (levels: Levels) {
  expect_told<Qty>(levels, "-1", [], "must be at least 0")
  expect_told<Line>(levels, `{"qty": "a"}`, [:field("qty")], "must be a whole number")
  expect_told<Line>(levels, `{}`, [:field("qty")], "is needed")
  expect_told<Login>(levels, `{"user.id": -1}`, [:field("user.id")], "must be at least 0")
  expect_told<Login>(levels, `{}`, [:field("user.id")], "is needed")
  expect_told<Tags>(levels, `["a", "b", "c", "d"]`, [], "must have at most 2 items")
  expect_told<Map<Sku, Qty>>(
    levels,
    `{"a.": 1}`,
    [:field("a.")],
    "its name must have exactly 3 bytes",
  )
}
