// When an error from `decode` gives the path in the result, and when it doesn't.

import json { Json }
import traced { Value }

import ./helpers { tree, verdict }

type Sku = Text where it.size == 3
type Qty = Int where it >= 0
data Shop is Json { stock: Map<Sku, Qty> }
data Line { qty: Qty }
data Order is Json { lines: Map<Text, Line> }

fn constant(text: Str) -> Value { traced.constant(tree(text)) }

test "a bad constant in a map is told by its whole path" {
  shop = traced.read_json("s.json", `{"stock":{"abc":1}}`).update(
    "stock",
    stock => stock.with_default("box", constant("-1")).with_default("bag", constant("0")),
  )

  expect shop.decode<Shop>() fails traced.Error { locations: [], .. }
  expect verdict<Shop>(shop) == `"stock.box": must be at least 0`
}

fn order_with(name: Str, take line: Value) -> Value {
  traced.read_json("o.json", `{"lines":{"tea":{"qty":1}}}`)
    .update("lines", lines => lines.put(name, line))
}

test "so is one in a map's record, and a field that a constant lacks" {
  order = traced.read_json("o.json", `{"lines":{"tea":{"qty":1},"jam":{}}}`)
    .update("lines.jam", jam => jam.with_default("qty", constant("-1")))

  expect verdict<Order>(order) == `"lines.jam.qty": must be at least 0`
  expect verdict<Order>(order_with("jam", constant(`{}`))) == `"lines.jam.qty": is needed`
}

test "that path is written like any other" {
  expect verdict<Order>(order_with("1.5 kg", constant(`{}`))) == `"lines["1.5 kg"].qty": is needed`
  expect verdict<Order>(order_with("1.5 kg", constant(`{"qty":-1}`)))
    == `"lines["1.5 kg"].qty": must be at least 0`

  expect verdict<Qty>(constant("-1")) == "must be at least 0"
}
