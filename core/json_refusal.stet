// Works out which part of a JSON text std refused to read as a type.
//
// std gives an offset and a path, and neither is enough. The offset is where it stopped reading,
// which may be at a valid item of a list that's too long. The path doesn't quote its names, so it
// can't be parsed. So this starts from the value at the offset, and compares its path with std's.
// Where that doesn't settle it, it has std read the text again with that value changed.

import json { Json }

import ./input { Input, Place }
import ./json_spans
import ./origin { Range }
import ./path { Step }
import ./source { Span }

// `node` and `steps` are the number and the path of the value at which std stopped.
pub type Refusal {
  written: Str,
  cause: read json.Error,
  spans: List<Span>,
  node: Size,
  steps: List<Step>,
}

// `written` is the tree's JSON, and `cause` is what std said of that.
pub fn Refusal.new(tree: json.Tree, written: Str, cause: json.Error) -> Refusal {
  offset = cause.offset else 0
  spans = json_spans.find(written) catch _ { panic("a record has each name once") }
  node = spans.find_last_where(span => span.range.start <= offset < span.range.end) else 0
  steps = Place { node, input: Frozen.of(Input.of_tree("", tree)) }.path()
  Refusal { written, cause, spans, node, steps }
}

// Returns the path of the value that broke the rule.
pub fn Refusal.culprit<T: Json + Owned>(self) -> List<Step> {
  // Past a Map's limit, std stops at a key, and the Map is already the value that's around that.
  if @cause.offset != @range().start { return @steps }

  is_crowded = match @steps.last() {
    some(:item(_)) => @is_extra_item<T>()
    some(:field(_)) => @has_second_case<T>()
    none => false
  }

  if is_crowded { @steps[..@steps.size - 1] } else { @steps }
}

// Past a list's limit, std's path ends at the list. Past the end of a tuple or an array it goes on
// to the item, just as it does if that item is a tuple that's too short.
fn Refusal.is_extra_item<T: Json + Owned>(self) -> Bool {
  @path_after(@steps[..@steps.size - 1]) == ""
    or (@cause.has_wrong_form() and @is_same_with<T>("null"))
}

// A variant is a record with one field. If there's another, std stops at the first one's value.
fn Refusal.has_second_case<T: Json + Owned>(self) -> Bool {
  record = @spans[@node - 1].range
  end = @range().end
  if not @is_unexplained() or record.end <= end + 1 { return false }
  again = @read_with<T>(Range { start: end, end: record.end }, "}") else return true
  not record.start <= (again.offset else 0) <= end
}

// std gives the missing name only at the end of a path. To see where it begins, this has std refuse
// a Bool in the record's place, which gives the path of the record. Returns none if T takes a Bool.
pub fn Refusal.missing_name<T: Json + Owned>(self) -> Text? {
  again = try @read_with<T>(@range(), "true")
  if again.offset != @range().start { return none }
  if again.path.is_empty() { @cause.path } else { @cause.path.strip_prefix("{again.path}.") }
}

fn Refusal.range(self) -> Range { @spans[@node].range }

// This is all that std says where it has no message for a rule.
fn Refusal.is_unexplained(self) -> Bool { "{@cause.reason}" == "isn't valid" }

// Whether std says just the same with another value in this one's place.
fn Refusal.is_same_with<T: Json + Owned>(self, other: Str) -> Bool {
  @read_with<T>(@range(), other) is some(again)
    and again.offset == @cause.offset
    and "{again}" == "{@cause}"
}

fn Refusal.read_with<T: Json + Owned>(self, range: Range, replacement: Str) -> json.Error? {
  json.find_read_error<T>("{@written[..range.start]}{replacement}{@written[range.end..]}")
}

// Returns the rest of std's path, if it begins with these steps. This goes by the path for a log,
// which has * for each name that T doesn't declare, so that nothing typed can be taken for a step.
fn Refusal.path_after(self, steps: [Step]) -> Str? {
  var rest = @cause.logged_path()
  for step in steps {
    spelled = match step {
      :item(index) => "[{index}]"
      :field(_) if rest == "*" or rest.starts_with("*.") or rest.starts_with("*[") => "*"
      :field(name) => spelled_by_std(name)
    }

    rest = (try rest.strip_prefix(spelled)).trim_prefix(".")
  }

  rest
}

const longest_name_in_path = 100

fn spelled_by_std(name: Str) -> Text {
  quoted = json.quote(name)
  escaped = quoted[1..quoted.size - 1]
  if escaped.size <= longest_name_in_path { return escaped }
  "{escaped.first_bytes(longest_name_in_path)}..."
}
