// Validating the result by reading it as one of the caller's types.

part of traced

// Reads the value as json.decode would, so T's `where` clauses validate it. Fails at the first
// thing that's wrong, with the input locations that are responsible.
pub fn Value.decode<T: Json + Owned>(self) -> T fails Error {
  written = @tree().json()
  json.decode<T>(written) catch e { fail @rejection<T>(written, e) }
}

fn Value.rejection<T: Json + Owned>(self, written: Str, cause: json.Error) -> Error {
  refusal = Refusal.new(@tree(), written, cause)
  steps = refusal.culprit<T>()
  if cause.cause != :missing {
    locations = if refusal.is_of_name<T>() {
      @name_locations(steps)
    } else {
      @found_at(steps).locations()
    }

    return told(:invalid("{cause.reason}"), locations, steps, cause)
  }

  missing = Step.field(refusal.missing_name())
  told(:missing(missing), @found_at(steps).gap_locations(), steps + [missing], cause)
}

fn Value.found_at(self, steps: [Step]) -> read Value {
  from self

  @at(path.format(steps)) catch _ { panic("the path was found in this value") }
}

// Returns where the last name of a path was typed, if it was.
fn Value.name_locations(self, steps: [Step]) -> List<Location> {
  [.., :field(name)] = steps else panic("the path ends in a name")
  :record(fields, names) =
    @found_at(steps[..steps.size - 1]).content else panic("a name is in a record")

  names.locations(fields.position(name) else panic("the name was found in this record"))
}

// Whoever typed the input needs places in that. If there are none, the program is at fault, and its
// author needs the path in the result.
fn told(
  take problem: Problem,
  take locations: List<Location>,
  steps: [Step],
  cause: json.Error,
) -> Error {
  if not locations.is_empty() or steps.is_empty() { return Error { problem, locations } }
  Error { problem: :invalid("\"{path.format(steps)}\": {cause.reason}"), locations }
}
