// Validating the result by reading it as one of the caller's types.

part of traced

// Reads the value as json.decode would, so T's `where` clauses validate it. Fails at the first
// thing that's wrong, with the input locations that are responsible.
pub fn Value.decode<T: Json + Owned>(self) -> T fails Error {
  written = @tree().json()
  json.decode<T>(written) catch e { fail @rejection<T>(written, e) }
}

fn Value.rejection<T: Json + Owned>(self, written: Str, cause: json.Error) -> Error {
  refusal = Refusal.new(@tree(), written, cause)
  steps = refusal.culprit<T>()
  rejected = @at(path.format(steps)) catch _ { panic("the path was found in this value") }
  if cause.cause != :missing {
    return told(:invalid("{cause.reason}"), rejected.locations(), steps, cause)
  }

  locations = rejected.gap_locations()
  name = refusal.missing_name<T>() else return Error { problem: :invalid("{cause}"), locations }
  told(:missing(:field(name)), locations, steps + [:field(name)], cause)
}

// Whoever typed the input needs places in that. If there are none, the program is at fault, and its
// author needs the path in the result.
fn told(
  take problem: Problem,
  take locations: List<Location>,
  steps: [Step],
  cause: json.Error,
) -> Error {
  if not locations.is_empty() or steps.is_empty() { return Error { problem, locations } }
  Error { problem: :invalid("\"{path.format(steps)}\": {cause.reason}"), locations }
}
