// The first example in README.md, which does the package's whole job.

import json { Json }
import traced { Value }

// These types say what a valid guest is.
type Age = Int where 0 <= it <= 150
type Drink = Text where it is "tea" | "coffee" | "juice", "isn't on the menu"
data Guest is Json { first: Text, last: Text, age: Age, drinks: List<Drink>, country: Text }

fn reshape(take row: Value) -> Value {
  row.with_plain_names()
    .split_field("full_name", " ", into: ["first", "last"])
    .update("age", age => age.to_number())
    .update("drinks", drinks => drinks.split(",").map(drink => drink.trim()))
    .with_default("country", traced.constant_text("NZ"))
}

fn read_guests(typed: Str) -> List<Guest> {
  traced.read_csv("guests.csv", typed)
    .map(reshape)
    .sort_by(guest => guest.field("last").text()).decode<List<Guest>>()
}

fn guest_list(drinks: Str) -> Text {
  "Full Name,Age,Drinks\nZoe Young,41,tea\nAnn Lee,30,\"{drinks}\""
}

test "a mistake is found where it was typed, after reading, reshaping and validating" {
  expect read_guests(guest_list("juice, cofee")) fails traced.Error { problem, locations: [only] }
    and "{only}: {problem}" == "guests.csv:3:20: [1].Drinks: isn't on the menu"
    and only.excerpt == "cofee"
}

test "once it's mended, the guests are read" {
  expect read_guests(guest_list("juice, coffee")) == [
    Guest { first: "Ann", last: "Lee", age: 30, drinks: ["juice", "coffee"], country: "NZ" },
    Guest { first: "Zoe", last: "Young", age: 41, drinks: ["tea"], country: "NZ" },
  ]
}
