import json { Json }
import traced { Range, Value }

import ./helpers { blame, form, refusal, region_at, regions, shown }

fn plain_rows(file: Str) -> Value {
  traced.read_csv("o.csv", file).map(row => row.with_plain_names())
}

test "a field with a plain name points at the one that was typed" {
  rows = plain_rows("Name, Qty ,E-Mail\nAnn,3,a@b\n")
  expect rows.tree().json() == `[{"name":"Ann","qty":"3","e_mail":"a@b"}]`
  expect rows.locate("[0].qty") is [qty]
    and qty.path == [:item(0), :field(" Qty ")]
    and regions([qty]) == "22..23 at 2:5"

  expect blame(rows, "[0].e_mail") == "o.csv:2:7: [0].E-Mail"
  expect region_at(rows, "[0].e_mail") == "24..27 at 2:7"
  expect region_at(rows, "[0]") == "18..27 at 2:1"
}

const prices = "Full Name,Unit Price\nAnn Lee,x\n"

type Code = Text where it.size == 3, "must be three letters"
data Priced is Json { full_name: Text, unit_price: Code }

test "an error is told under the name that was typed" {
  rows = plain_rows(prices)
  expect refusal(() => rows.map(row => row.update("unit_price", price => price.to_number())))
    == "o.csv:2:9: [0].Unit Price: must be a number"

  expect rows.decode<List<Priced>>() fails traced.Error { locations, .. }
    and shown(locations) == "o.csv:2:9: [0].Unit Price"
}

test "a piece of a field with a plain name points at its own stretch" {
  rows = plain_rows(prices).map(row => row.split_field("full_name", " ", into: ["first", "last"]))
  expect rows.locate("[0].last") is [last]
    and traced.format_path(last.path) == "[0].Full Name"
    and last.range == Range { start: 4, end: 7 }
    and last.excerpt == "Lee"
    and regions([last]) == "25..28 at 2:5"
}

const short_row = "\"Unit\r\nPrice\",Ship To\r\n5\r\n"

test "a field that's missing after the step is blamed on its row" {
  rows = plain_rows(short_row)
  expect rows.tree().json() == `[{"unit_price":"5"}]`
  expect shown(rows.locate_nearest("[0].ship_to")) == "o.csv:3:1: [0]"
  expect regions(rows.locate_nearest("[0].ship_to")) == "23..24 at 3:1"
}

test "a default gets a plain name too, and still points at nothing" {
  rows = traced.read_csv("o.csv", short_row)
    .map(row => row.with_default("Tax Rate", traced.constant_text("0")).with_plain_names())

  expect rows.tree().json() == `[{"unit_price":"5","tax_rate":"0"}]`
  expect rows.locate("[0].tax_rate").is_empty()
}

test "the fields keep their order" {
  last = each("ÉTÉ 2", "ÉTÉ\u{a0}2")
  typed = form(`{"\tUnit -_ Price ":1,"_ID_":2,"No. (€)":3,"firstName":4,"` + last + `":5}`)
  expect typed.with_plain_names().tree().json()
    == `{"unit_price":1,"id":2,"no._(€)":3,"firstname":4,"été_2":5}`
}

test "a name that would be left empty stays as it was" {
  typed = each(`{"":1," - ":2,"qty":3}`, `{}`, `{"-":1,"_":2," ":3}`)
  expect form(typed).with_plain_names().tree().json() == typed
}

test "values, and the names inside them, are left alone" {
  order = traced.read_json("o.json", `{"Ship To":{"Zip Code":" A-1 "},"Line Items":[{"SKU":7}]}`)
    .with_plain_names()

  expect order.tree().json() == `{"ship_to":{"Zip Code":" A-1 "},"line_items":[{"SKU":7}]}`
  expect blame(order, "line_items[0].SKU") == "o.json:1:54: Line Items[0].SKU"
  expect region_at(order, "line_items[0].SKU") == "53..54 at 1:54"
}

test "anything but a record is refused, as it is for a rename" {
  expect refusal(() => traced.read_csv("o.csv", "A\n1\n").with_plain_names())
    == "o.csv:1:1: must be a record, but is a list"

  other = form(each("null", "true", "1", `"A"`, "[]"))
  expect refusal(() => other.with_plain_names()) == refusal(() => other.rename("A", "a"))
}

test "no field is overwritten by another with the same plain name" {
  expect refusal(() => plain_rows("Unit Price,Qty,unit-price\n5,1,5\n"))
    == `o.csv:2:1: [0].Unit Price: there would be two fields named "unit_price"`

  expect refusal(() => form(`{"qty":1,"Qty":2}`).with_plain_names())
    == `form: qty: there would be two fields named "qty"`

  defaulted = form(`{"Qty":1}`).with_default("qty", traced.constant_text("0"))
  expect refusal(() => defaulted.with_plain_names())
    == `form: Qty: there would be two fields named "qty"`
}

// There are few enough of these that two often have the same plain name.
table Spelling | typed: Str | plain: Str {
  spaced       | " A  b"    | "a_b"
  hyphenated   | "a-B-"     | "a_b"
  underscored  | "a_b"      | "a_b"
  joined       | "aB"       | "ab"
  upper        | "É"        | "é"
  lower        | "é"        | "é"
  empty        | ""         | ""
  blank        | " "        | " "
  rule         | "__"       | "__"
}

test "a drawn record is refused or keeps every field, and a second step changes nothing" (
  drawn: List<Spelling>,
) {
  spellings = Set.of(drawn).keys()
  members = spellings.map(spelling => "{json.quote(spelling.typed)}:\"{spelling.name}\"")
  typed = traced.read_json("f", `{` + members.join(",") + `}`)
  names = spellings.map(spelling => copy spelling.plain)
  if Set.of(names).size < names.size {
    expect typed.with_plain_names() fails traced.Error { problem: :name_taken(name), locations }
      and names.count(other => other == name) > 1
      and locations
        == typed.field(spellings[names.find(name) else panic("it was counted")].typed).locations()

    return
  }

  once = typed.with_plain_names()
  for renamed in [once, once.with_plain_names()] {
    expect renamed.fields().keys() == names and renamed.locations() == typed.locations()
    for spelling in spellings {
      field = renamed.field(spelling.plain)
      expect field.text() == spelling.name
      expect field.locations() == typed.field(spelling.typed).locations()
    }
  }
}
