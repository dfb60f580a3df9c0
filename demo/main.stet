// A program that uses the package. It reshapes a guest list for a caterer, checks the result, and
// reports each error where it was typed in guests.json.

import json
import traced { Value }

const guests_json: Str = embed "guests.json"
const menu: List<Text> = ["soup", "fish", "steak", "cake"]
const badge_width = 20

fn reshape(take guests: Value) -> Value {
  guests
    .filter(guest => not (guest.has("cancelled") and guest.field("cancelled").bool()))
    .map(reshape_guest)
    .sort_by(guest => guest.field("last").text())
}

fn reshape_guest(take guest: Value) -> Value {
  named = guest.split_field("name", " ", into: ["first", "last"])
  badge = traced.list([named.field("last"), named.field("first")]).join(", ")
  named.put("badge", badge)
    .rename("mail", "email")
    .update("meals", meals => meals.split(",").map(meal => meal.trim()))
    .with_default("table", traced.constant_text("TBD"))
}

data Complaint { path: Text, message: Text }

// This stands for any validator. It sees only the plain result, and answers with paths in that.
fn validate(guests: json.Tree) -> List<Complaint> {
  var complaints = List<Complaint>()
  for index, guest in guests.root().items().list() {
    if not guest.at("email").text().contains("@") {
      complaints.push(Complaint { path: "[{index}].email", message: "isn't an address" })
    }

    if guest.at("badge").text().char_count() > badge_width {
      complaints.push(Complaint { path: "[{index}].badge", message: "won't fit on a badge" })
    }

    for course, meal in guest.at("meals").items().list() {
      if not menu.has(meal.text()) {
        complaints.push(Complaint {
          path: "[{index}].meals[{course}]",
          message: "isn't on the menu",
        })
      }
    }
  }

  if guests.root().item(0).at("table").text().to_int() is none {
    complaints.push(Complaint { path: "[0].table", message: "isn't a table's number" })
  }

  complaints
}

fn main() {
  guests = reshape(traced.read_json("guests.json", guests_json))
  for complaint in validate(guests.tree()) {
    Console.print("{complaint.path} {complaint.message}")
    locations = guests.locate(complaint.path)
    if locations.is_empty() { Console.print("  The program supplied that.") }
    for location in locations { Console.print("  {location}: {location.excerpt else ""}") }
  }
}
