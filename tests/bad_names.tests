// What `decode` blames when a map's key breaks a rule.

import json { Json }
import traced { Value }

import ./helpers { tree, verdict }

type Sku = Text where it.size == 3
type Qty = Int where it >= 0
data Shop is Json { stock: Map<Sku, Qty> }

fn constant(text: Str) -> Value { traced.constant(tree(text)) }

fn shop_verdict(text: Str, reshape: fn(take Value) -> Value fails traced.Error) -> Text {
  verdict<Shop>(traced.read_json("s.json", text).update("stock", reshape))
}

const not_a_sku = "its name must have exactly 3 bytes"

test "a bad name that was typed points at that field, whatever its value now is" {
  typed = `{"stock":{"abc":1,"toolong":null}}`
  expected = "s.json:1:29: stock.toolong: {not_a_sku}"
  expect shop_verdict(typed, stock => stock) == expected
  expect shop_verdict(typed, stock => stock.update("toolong", _ => constant("0"))) == expected
  expect shop_verdict(typed, stock => stock.put("toolong", stock.field("abc"))) == expected
}

test "it still does once it's made plain" {
  typed = `{"stock":{"abc":1,"Too Long":2}}`
  expected = "s.json:1:30: stock.Too Long: {not_a_sku}"
  expect shop_verdict(typed, stock => stock.with_plain_names()) == expected
  expect shop_verdict(typed, stock => stock.with_plain_names().put("too_long", constant("0")))
    == expected
}

test "a bad name that the program gave has no location" {
  typed = `{"stock":{"abc":1}}`
  expected = "\"stock.abcd\": {not_a_sku}"
  expect shop_verdict(typed, stock => stock.rename("abc", "abcd")) == expected
  expect shop_verdict(typed, stock => stock.put("abcd", stock.field("abc"))) == expected
  expect shop_verdict(typed, stock => traced.record([("abcd", stock.field("abc"))])) == expected
}

test "a bad value under a name that the program gave points at what was typed" {
  expect shop_verdict(`{"stock":{"abc":-1}}`, stock => stock.rename("abc", "xyz"))
    == "s.json:1:17: stock.abc: must be at least 0"
}

test "a header's name points at the row's cell, and a name from a cell's text has no location" {
  rows = traced.read_csv("s.csv", "sku,quantity\ntoolong,2\n")
  expect verdict<List<Map<Sku, Text>>>(rows.update("[0].quantity", _ => constant(`""`)))
    == "s.csv:2:9: [0].quantity: {not_a_sku}"

  stock = traced.record([(rows.at("[0].sku").text(), rows.at("[0].quantity"))])
  expect verdict<Map<Sku, Text>>(stock) == "\"toolong\": {not_a_sku}"
}
