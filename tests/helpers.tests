import json { Json }
import traced { Location, Value }

pub fn tree(text: Str) -> json.Tree {
  json.Tree.read_json(text) else panic("a test's JSON is valid")
}

// An input named "form".
pub fn form(text: Str) -> Value { traced.input("form", tree(text)) }

pub fn constant(text: Str) -> Value { traced.constant(tree(text)) }

pub fn shown(locations: [Location]) -> Text { locations.map(location => "{location}").join("; ") }

// Shows the locations of the value at a path.
pub fn blame(value: Value, path: Str = "") -> Text { shown(value.locate(path)) }

pub fn item_blames(list: Value) -> Text { list.items().map(item => blame(item)).join("; ") }

// Shows each region as its bytes, line and column.
pub fn regions(locations: [Location]) -> Text {
  locations
    .map(location => {
      region = location.region else panic("an input that was read has regions")
      "{region.start}..{region.end} at {region.line}:{region.column}"
    })
    .join("; ")
}

pub fn region_at(value: Value, path: Str) -> Text { regions(value.locate(path)) }

// Returns the message of the error that `attempt` fails with.
pub fn refusal(attempt: fn() -> Value fails traced.Error) -> Text {
  _ = attempt() catch e { return "{e}" }
  "it wasn't refused"
}

// Returns the message of the error that `decode` fails with.
pub fn verdict<T: Json + Owned>(value: Value) -> Text {
  _ = value.decode<T>() catch e { return "{e}" }
  "valid"
}

// Returns the locations of the error that `decode` fails with.
pub fn verdict_locations<T: Json + Owned>(value: Value) -> List<Location> {
  _ = value.decode<T>() catch e { return e.locations }
  panic("the value is refused")
}
