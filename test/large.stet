// Runs large inputs through each kind of operation, and locates every value in the result. Anything
// that took quadratic time here would run for many minutes.

import json { Json }
import traced
import unicode

const size = 100_000

data WrongAnswer { workload: Text }

// The whole document is on one line.
fn records() -> Bool {
  rows = List.filled_by(size, n => `{"id": ` + "{n}" + `, "name": "Zoë L` + "{n}" + `"}`)
  source = "[{rows.join(",")}]"
  are_guests_found(source, traced.read_json("guests.json", source))
}

fn csv_rows() -> Bool {
  source = "id,name\r\n" + List.filled_by(size, n => "{n},\"Zoë L{n}\"\r\n").join("")
  are_guests_found(source, traced.read_csv("guests.csv", source))
}

fn are_guests_found(source: Str, take typed: traced.Value) -> Bool {
  guests = typed
    .filter(guest => guest.field("id").to_number().number().source != "0")
    .map(guest => guest.rename("id", "n").split_field("name", " ", ["first", "last"]))
    .sort_by(guest => guest.field("last").text())

  for index, guest in guests.items() {
    [found] = guests.locate("[{index}].last") else return false
    region = found.region else return false
    if source[region.start..region.end] != guest.field("last").text() { return false }
  }

  guests.items().size == size - 1 and guests.locations().size == 1
}

// One string, which has an escape in each piece.
fn pieces() -> Bool {
  source = "\"{`Caf\u00e9;`.repeat(size)}\""
  joined = traced.read_json("menu.json", source).split(";").join("--")
  words = joined.map_chars(unicode.upper_char).replace("--", " ").trim().split(" ")
  for index, word in words.items() {
    [found] = word.locations() else return false
    if found.region?.column != 2 + 10 * index or found.excerpt != "Café" { return false }
  }

  // The list also points at the empty piece after the last semicolon, which the trim cut off.
  all = words.locations()
  words.items().size == size
    and all.size == size + 1
    and all[size].excerpt == ""
    and all[size].region?.column == 2 + 10 * size
}

// One cell, which has a doubled quote in each piece.
fn csv_pieces() -> Bool {
  source = "\"{`Café"";`.repeat(size)}\""
  cell = traced.read_csv("menu.csv", source, has_header: false).at("[0][0]")
  joined = cell.split(";").join("--")
  words = joined.map_chars(unicode.upper_char).replace("--", " ").trim().split(" ")
  for index, word in words.items() {
    [found] = word.locations() else return false
    if found.region?.column != 2 + 7 * index or found.excerpt != `Café"` { return false }
  }

  words.items().size == size and words.locations().size == size + 1
}

// A wide header, with one row that fills it and many that don't.
fn csv_columns() -> Bool {
  numbers = List.filled_by(size, n => "{n}").join(",")
  source = "{numbers}\n{numbers}\n{"0\n".repeat(size)}"
  rows = traced.read_csv("wide.csv", source)
  for row in rows.items() {
    for name, cell in row.fields() {
      [found] = cell.locations() else return false
      region = found.region else return false
      if source[region.start..region.end] != name { return false }
    }
  }

  rows.items().size == size + 1 and rows.at("[0]").fields().size == size
}

// One wide record, in which every name changes.
fn plain_names() -> Bool {
  header = List.filled_by(size, n => " Prix - ÉTÉ {n}").join(",")
  source = "{header}\n{List.filled_by(size, n => "{n}").join(",")}\n"
  row = traced.read_csv("wide.csv", source).at("[0]").with_plain_names()
  for n, name in row.fields().keys() {
    [found] = row.locate(name) else return false
    if name != "prix_été_{n}" or found.excerpt != "{n}" { return false }
    if found.path != [:item(0), :field(" Prix - ÉTÉ {n}")] { return false }
  }

  row.fields().size == size
}

// Many empty parts, which are cut off and then carried through each kind of operation.
fn blanks() -> Bool {
  source = "\n".repeat(size) + "a\n\n".repeat(size)
  lines = traced.read_text("list.txt", source).split("\n")
  tidied = lines.join(" ").trim().replace("  ", " ").map_chars(unicode.upper_char)
  words = tidied.split(" ")
  for index, word in words.items() {
    [found] = word.locations() else return false
    if found.region?.line != size + 2 * index + 1 { return false }
    if tidied.locate_range("", 2 * index, 2 * index + 1) != [found] { return false }
  }

  names =
    List.filled_by(size, n => traced.list([lines.items()[n], words.items()[n]]).join(" ").trim())
  tidied.locations().size == lines.items().size
    and traced.list(names).join(",").locations().size == 2 * size
}

// Many inputs, and many values that are each computed from them all.
fn totals() -> Bool {
  readings = List.filled_by(size, n => traced.input("reading {n}", json.from_int(n)))
  summary = traced.computed(:list(List.filled_by(size, n => json.from_text("{n}"))), readings)
  report = summary.join(" ").slice(0, 9999).map_chars(_ => '#')
  numbers = summary.map(item => item.split(",").at("[0]").to_number())
  [summary, report, numbers].all(value => value.locations().size == size)
}

type Sku = Text where it == it.lower_ascii()
type Few = List<Text> where it.size <= size - 2
data Guest is Json { name: Text, age: Int }

fn verdict<T: Json + Owned>(value: traced.Value) -> Text {
  _ = value.decode<T>() catch e { return "{e}" }
  "valid"
}

// Each of these is refused at its very end.
fn refusals() -> Bool {
  numbers = List.filled_by(size, n => "{n}")
  tags = traced.read_text("tags.txt", numbers.join(",")).split(",")
  source = "{numbers.join(",")},Last\n{"x,".repeat(size)}x\n"
  stock = traced.read_csv("stock.csv", source)
    .at("[0]")
    .remove("0")
    .put("Last", traced.constant_text("y"))

  guests =
    traced.read_json("g.json", `[{"name": "Ann"}` + `,{"name": "Bo", "age": 3}`.repeat(size) + "]")
  verdict<Few>(tags) == "tags.txt:1:1: must have at most {size - 2} items"
    and verdict<Map<Sku, Text>>(stock) == "stock.csv:2:{2 * size + 1}: [0].Last: isn't valid"
    and verdict<Map<Sku, Text>>(stock.rename("Last", "End")) == `"End": isn't valid`
    and verdict<List<Guest>>(guests.reverse()) == "g.json:1:2: [0]: age is missing"
}

fn run<E>(workload: Str, is_right: fn() -> Bool fails E) {
  started = Clock.monotonic()
  if not is_right() { fail WrongAnswer { workload } }
  Console.print("{workload}: {Clock.monotonic() - started}")
}

fn main() {
  run("records", records)
  run("pieces", pieces)
  run("CSV rows", csv_rows)
  run("CSV pieces", csv_pieces)
  run("CSV columns", csv_columns)
  run("plain names", plain_names)
  run("blanks", blanks)
  run("totals", totals)
  run("refusals", refusals)
}
