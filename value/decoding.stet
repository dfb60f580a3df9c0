// Validating the result by reading it as one of the caller's types.

part of traced

// Reads the value as json.decode would, so T's `where` clauses validate it. Fails at the first
// thing that's wrong, with the input locations that are responsible.
pub fn Value.decode<T: Json + Owned>(self) -> T fails Error {
  written = @tree().json()
  json.decode<T>(written) catch e { fail @rejection<T>(written, e) }
}

fn Value.rejection<T: Json + Owned>(self, written: Str, cause: json.Error) -> Error {
  invalid = Problem.invalid("{cause.reason}")
  (problem, locations, steps) = match find_culprit<T>(@tree(), written, cause) {
    :value(at) => (invalid, @found_at(at).locations(), at)
    :name(at, name) => (invalid, @found_at(at).name_locations(name), at + [:field(name)])
    :missing(at, name) =>
      (Problem.missing(:field(name)), @found_at(at).gap_locations(), at + [:field(name)])
  }

  if not locations.is_empty() or steps.is_empty() { return Error { problem, locations } }

  // If the program is at fault, its author needs the path in the result.
  Error { problem: :invalid("\"{path.format(steps)}\": {cause.reason}"), locations }
}

fn Value.found_at(self, steps: [Step]) -> read Value {
  from self

  @at(path.format(steps)) catch _ { panic("the path was found in this value") }
}

// Returns the field that one of this record's names was typed for, unless the program gave it.
fn Value.name_locations(self, name: Str) -> List<Location> {
  :record(fields) = @content else panic("a name is in a record")
  fields.name_locations(name)
}
