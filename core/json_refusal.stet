// Works out which part of a JSON text std refused to read as a type.
//
// std gives an offset and a path, and neither is enough. The offset is where it stopped reading,
// which may be at a valid item of a list that's too long. The path doesn't quote its names, so it
// can't be parsed. So this starts from the value at the offset, and compares its path with std's.
// Where that doesn't settle it, it has std read the text again with that value changed.

import json { Json }

import ./input { Input, Place }
import ./json_spans
import ./origin { Range }
import ./path { Step }
import ./source { Span }

// `node` and `steps` are the number and the path of the value at which std stopped.
pub type Refusal {
  written: Str,
  cause: read json.Error,
  spans: List<Span>,
  node: Size,
  steps: List<Step>,
}

// `written` is the tree's JSON, and `cause` is what std said of that.
pub fn Refusal.new(tree: json.Tree, written: Str, cause: json.Error) -> Refusal {
  offset = cause.offset else 0
  spans = json_spans.find(written) catch _ { panic("a record has each name once") }
  node = spans.find_last_where(span => span.range.start <= offset < span.range.end) else 0
  steps = Place { node, input: Frozen.of(Input.of_tree("", tree)) }.path()
  Refusal { written, cause, spans, node, steps }
}

// Returns the path of the value that broke the rule, or whose name did.
pub fn Refusal.culprit<T: Json + Owned>(self) -> List<Step> {
  // Past a Map's limit, std stops at a key, and the Map is already the value that's around that.
  if @cause.offset != @range().start { return @steps }

  is_crowded = match @steps.last() {
    some(:item(_)) => @is_extra_item<T>()
    some(:field(_)) => @has_second_case<T>()
    none => false
  }

  if is_crowded { @steps[..@steps.size - 1] } else { @steps }
}

// Past a list's limit, std's path ends at the list. Past the end of a tuple or an array it goes on
// to the item, just as it does if that item is a tuple that's too short.
fn Refusal.is_extra_item<T: Json + Owned>(self) -> Bool {
  if @path_after(@steps[..@steps.size - 1]) == "" { return true }
  @cause.has_wrong_form()
    and @read_with<T>(@range(), "null") is some(again)
    and again.offset == @cause.offset
    and "{again}" == "{@cause}"
}

// A variant is a record with one field. If there's another, std stops at the first one's value.
fn Refusal.has_second_case<T: Json + Owned>(self) -> Bool {
  record = @spans[@node - 1].range
  end = @range().end
  if not is_unexplained(@cause) or record.end <= end + 1 { return false }
  again = @read_with<T>(Range { start: end, end: record.end }, "}") else return true
  not record.start <= (again.offset else 0) <= end
}

// Whether the rule is about a name that T doesn't declare, such as a Map's key, and not its value.
pub fn Refusal.is_of_name<T: Json + Owned>(self) -> Bool {
  is_undeclared = @steps.last() is some(:field(_)) and @cause.logged_path().ends_with("*")
  if not is_undeclared { return false }

  // Two keys that are spelled differently may be read as one, such as two spellings of a time.
  if mentions_name(@cause) or @cause.cause == :duplicate_name { return true }

  // std reads a key before its value, so a bad key is refused whatever follows it.
  is_unexplained(@cause) and @other_values().all(value => {
    @read_with<T>(@range(), value) is some(again)
      and again.offset == @cause.offset
      and (is_unexplained(again) or mentions_name(again))
  })
}

// Returns a value of each kind, to try in a field's place. A type that takes any JSON may refuse
// all of those, so this adds the value of another field, which it's likely to accept.
fn Refusal.other_values(self) -> List<Str> {
  var values: List<Str> = ["true", "0", `""`, "[]", `{}`, "null"]
  Range { start, end } = @range()
  record = @spans[..@node].find_last_where(span => span.range.end > end)
    else panic("a field is in a record")

  other = @spans[record + 1..].first_where(span => not start <= span.range.start < end)
  if other is some(span) { values.push(@written[span.range.start..span.range.end]) }
  values
}

fn mentions_name(cause: json.Error) -> Bool {
  not cause.has_own_message() and "{cause.reason}".starts_with("its name ")
}

// This is all that std says where it has no message for a rule.
fn is_unexplained(cause: json.Error) -> Bool { "{cause.reason}" is "isn't valid" | "is null" }

// std gives the missing name only at the end of its path, after that of the record. If it spells
// that in some way that isn't known here, the name is taken to have no dot.
pub fn Refusal.missing_name(self) -> Text {
  @path_after(@steps) else @cause.path.split('.').last() else ""
}

fn Refusal.range(self) -> Range { @spans[@node].range }

fn Refusal.read_with<T: Json + Owned>(self, range: Range, replacement: Str) -> json.Error? {
  json.find_read_error<T>("{@written[..range.start]}{replacement}{@written[range.end..]}")
}

// Returns the rest of std's path, if it begins with these steps. This goes by the path for a log,
// which has * for each name that T doesn't declare, so that nothing typed can be taken for a step.
fn Refusal.path_after(self, steps: [Step]) -> Str? {
  var rest = @cause.logged_path()
  for step in steps {
    spelled = match step {
      :item(index) => "[{index}]"
      :field(_) if rest == "*" or rest.starts_with("*.") or rest.starts_with("*[") => "*"
      :field(name) => spelled_by_std(name)
    }

    rest = (try rest.strip_prefix(spelled)).trim_prefix(".")
  }

  rest
}

const longest_name_in_path = 100

fn spelled_by_std(name: Str) -> Text {
  quoted = json.quote(name)
  escaped = quoted[1..quoted.size - 1]
  if escaped.size <= longest_name_in_path { return escaped }
  "{escaped.first_bytes(longest_name_in_path)}..."
}
