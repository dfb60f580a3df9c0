// Validating the result by reading it as one of the caller's types.

part of traced

// Reads the value as json.decode would, so T's `where` clauses validate it. Fails at the first
// thing that's wrong, with the input locations that are responsible.
pub fn Value.decode<T: Json + Owned>(self) -> T fails Error {
  written = @tree().json()
  json.decode<T>(written) catch e { fail @rejection<T>(written, e) }
}

fn Value.rejection<T: Json + Owned>(self, written: Str, cause: json.Error) -> Error {
  // std's path is ambiguous if a name has a dot in it, and shortens a long name. Its offset is
  // exact.
  offset = cause.offset else 0
  spans = json_spans.find(written) catch _ { panic("a record has each name once") }
  node = spans.find_last_where(span => span.range.start <= offset < span.range.end) else 0
  steps = Place { node, input: Frozen.of(Input.of_tree("", @tree())) }.path()

  rejected = @at(path.format(steps)) catch _ { panic("the path was found in this value") }
  is_missing = cause.cause == :missing
  locations = if is_missing { rejected.gap_locations() } else { rejected.locations() }

  // If the program is at fault, its author needs the path in the result.
  if locations.is_empty() { return Error { problem: :invalid("{cause}"), locations } }
  if not is_missing {
    return Error { problem: :invalid("{cause.reason}"), locations }
  }

  name = missing_name<T>(written, spans[node].range, cause)
    else return Error { problem: :invalid("{cause}"), locations }

  Error { problem: :missing(:field(name)), locations }
}

// std gives the missing name only at the end of a path. To see where it begins, this has std refuse
// a Bool in the record's place, which gives the path of the record. Returns none if T takes a Bool.
fn missing_name<T: Json + Owned>(written: Str, record: Range, cause: json.Error) -> Text? {
  refusal = try json.find_read_error<T>("{written[..record.start]}true{written[record.end..]}")
  if refusal.offset != record.start { return none }
  if refusal.path.is_empty() { cause.path } else { cause.path.strip_prefix("{refusal.path}.") }
}
