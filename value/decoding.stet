// Validating the result by reading it as one of the caller's types.

part of traced

// Reads the value as json.decode would, so T's `where` clauses validate it. Fails at the first
// thing that's wrong, with the input locations that are responsible.
pub fn Value.decode<T: Json + Owned>(self) -> T fails Error {
  written = @tree().json()
  json.decode<T>(written) catch e { fail @rejection<T>(written, e) }
}

fn Value.rejection<T: Json + Owned>(self, written: Str, cause: json.Error) -> Error {
  refusal = Refusal.new(@tree(), written, cause)
  steps = refusal.culprit<T>()
  rejected = @at(path.format(steps)) catch _ { panic("the path was found in this value") }
  is_missing = cause.cause == :missing
  locations = if is_missing { rejected.gap_locations() } else { rejected.locations() }

  // If the program is at fault, its author needs the path in the result.
  if locations.is_empty() { return Error { problem: :invalid("{cause}"), locations } }
  if not is_missing {
    return Error { problem: :invalid("{cause.reason}"), locations }
  }

  name = refusal.missing_name<T>() else return Error { problem: :invalid("{cause}"), locations }
  Error { problem: :missing(:field(name)), locations }
}
