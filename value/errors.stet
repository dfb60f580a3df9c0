// Failures, which point at the input just as a validator's errors do.

part of traced

// There are no locations if the input isn't responsible.
pub data Error { problem: Problem, locations: List<Location> }

pub type Problem =
  | wrong_kind(expected: Kind, found: Kind)
  | missing(Step)
  | name_taken(Text)
  | not_a_number
  | not_json(Text)
  | not_csv(CsvFault)
  | bad_path(Text)
  | bad_range(start: Int, end: Int)
  | invalid(Text)

Problem is Shown {
  fn text(self) -> Text {
    match self {
      :wrong_kind(expected, found) => "must be {expected.label}, but is {found.label}"
      :missing(step) => "{path.format([step])} is missing"
      :name_taken(name) => "there would be two fields named {json.quote(name)}"
      :not_a_number => "must be a number"
      :not_csv(fault) => "{fault}"
      :bad_path(written) => "{json.quote(written)} isn't a path"
      :bad_range(start, end) => "bytes {start}..{end} aren't a stretch of the text"
      :not_json(message) | :invalid(message) => message
    }
  }
}

Error is Shown {
  fn text(self) -> Text {
    if @locations.is_empty() { return "{@problem}" }
    "{@locations.map(location => "{location}").join(" and ")}: {@problem}"
  }
}

// Returns an error of your own about this value.
pub fn Value.error(self, message: Str) -> Error {
  Error { problem: :invalid(message), locations: @locations() }
}

fn Value.wrong_kind(self, expected: Kind) -> Error {
  Error { problem: :wrong_kind(expected, @kind()), locations: @locations() }
}

fn Value.lacks(self, step: Step) -> Error {
  expected: Kind = if step is :field(_) { :record } else { :list }
  if @kind() != expected { return @wrong_kind(expected) }
  Error { problem: :missing(step), locations: @gap_locations() }
}

// What's missing from a list or a record is missing from the original, and not from whatever was
// moved into it.
fn Value.gap_locations(self) -> List<Location> {
  claim if not @origins.is_empty() { reports(result, origin => @origins.cites(origin)) }
  claim if @origins.is_empty() { @traces_to(result) }

  if @origins.is_empty() { @locations() } else { @origins.locations() }
}

// This is called on the field that already has the name.
fn Value.name_taken(self, name: Str) -> Error {
  Error { problem: :name_taken(name), locations: @locations() }
}
