// Validating the result by reading it as one of the caller's types.

part of traced

// Reads the value as json.decode would, so T's `where` clauses validate it. Fails at the first
// thing that's wrong, with the input locations that are responsible.
pub fn Value.decode<T: Json + Owned>(self) -> T fails Error {
  written = @tree().json()
  json.decode<T>(written) catch e { fail @rejection(written, e) }
}

fn Value.rejection(self, written: Str, cause: json.Error) -> Error {
  // std's path is ambiguous if a name has a dot in it, and shortens a long name. Its offset is
  // exact.
  steps = cause.offset.map(offset => @path_to(written, offset)) else []
  rejected = @at(path.format(steps)) catch _ { panic("the path was found in this value") }
  is_missing = cause.cause == :missing
  locations = if is_missing { rejected.gap_locations() } else { rejected.locations() }

  // If the program is at fault, its author needs the path in the result.
  if locations.is_empty() { return Error { problem: :invalid("{cause}"), locations } }
  if not is_missing {
    return Error { problem: :invalid("{cause.reason}"), locations }
  }

  (only_name, last_name) = cause.path.cut_last('.')
  Error { problem: :missing(:field(last_name else only_name)), locations }
}

// Returns the path of the innermost value that's at an offset in this value's JSON.
fn Value.path_to(self, written: Str, offset: Size) -> List<Step> {
  spans = json_spans.find(written) catch _ { panic("a record has each name once") }
  node = spans.find_last_where(span => span.range.start <= offset < span.range.end) else return []
  Place { node, input: Frozen.of(Input.of_tree("", @tree())) }.path()
}
