// Works out which part of a JSON text std refused to read as a type.
//
// std gives an offset and a path, and neither is enough. The offset is where it stopped reading,
// which may be at a valid item of a list that's too long, or at the value of a bad key. The path
// doesn't quote its names, so it can't be parsed. So this starts from the value at the offset, and
// compares its path with std's. Where that doesn't settle it, it has std read the text again with
// that value changed.

import format { Shape }
import json { Json }

import ./input { Input, Place }
import ./json_spans
import ./origin { Range }
import ./path { Step }
import ./source { Span }

// What broke the rule. A name, or a field that's missing, has the path of its record.
pub type Culprit = value(List<Step>) | name(List<Step>, Text) | missing(List<Step>, Text)

// `node` and `steps` are the number and the path of the value at which std stopped.
type Stop { written: Str, cause: read json.Error, spans: List<Span>, node: Size, steps: List<Step> }

// `written` is the tree's JSON, and `cause` is what std said of that.
pub fn find_culprit<T: Json + Owned>(tree: json.Tree, written: Str, cause: json.Error) -> Culprit {
  offset = cause.offset else 0
  spans = json_spans.find(written) catch _ { panic("a record has each name once") }
  node = spans.find_last_where(span => span.range.start <= offset < span.range.end) else 0
  steps = Place { node, input: Frozen.of(Input.of_tree("", tree)) }.path()
  stop = Stop { written, cause, spans, node, steps }
  if cause.cause == :missing { return :missing(steps, stop.missing_name()) }

  // Past a Map's limit, std stops at a key, and the Map is already the value that's around that.
  if steps.is_empty() or offset != stop.range().start { return :value(steps) }

  above = steps[..steps.size - 1]
  match steps[steps.size - 1] {
    :item(_) if stop.is_at_extra_item<T>(above) => :value(above)
    :field(name) if stop.is_at_bad_name<T>() => :name(above, name)
    :field(_) if stop.is_before_second_case<T>() => :value(above)
    else => :value(steps)
  }
}

// std gives the missing name only at the end of its path, after that of the record. If it spells
// that in some way that isn't known here, the name is taken to have no dot.
fn Stop.missing_name(self) -> Text {
  @path_after(@steps) else @cause.path.split('.').last() else ""
}

// An extra item is refused whatever it is. Past a list's limit, std's path ends at the list. Past
// the end of a tuple or an array it goes on to the item, and the cause is a wrong form.
fn Stop.is_at_extra_item<T: Json + Owned>(self, list: [Step]) -> Bool {
  (@path_after(list) == "" or @cause.has_wrong_form())
    and @refusal_of<T>("null") is some(again)
    and "{again}" == "{@cause}"
}

// Whether the rule is about a name that T doesn't declare, such as a Map's key, and not its value.
fn Stop.is_at_bad_name<T: Json + Owned>(self) -> Bool {
  if not @cause.logged_path().ends_with("*") { return false }

  // Two keys that are spelled differently may be read as one, such as two spellings of a time.
  if mentions_name(@cause) or @cause.cause == :duplicate_name { return true }

  if not is_unexplained(@cause) { return false }

  // An unknown case is only told as one if its value isn't null.
  if @refusal_of<T>("true") is some(again) and mentions_name(again) { return true }

  // std reads a key before its value, so a bad key is refused whatever follows it.
  has_silent_key(format.layout<T, json.Format>.shape(:rules))
    and @other_values().all(value => @refusal_of<T>(value) is some(again) and is_unexplained(again))
}

// Whether a type has a Map anywhere in it whose keys std may refuse without saying that it's a
// name.
fn has_silent_key(shape: Shape) -> Bool {
  match shape {
    :map(key, value, _) => is_refused_silently(key) or has_silent_key(value)
    :list(inner) | :set(inner) | :array(inner, _) | :optional(inner) | :checked(inner, _) =>
      has_silent_key(inner)
    :tuple(parts) => parts.any(has_silent_key)
    :record(fields) => fields.any(field => has_silent_key(field.shape))
    :open_record(fields, others) =>
      has_silent_key(others) or fields.any(field => has_silent_key(field.shape))
    :cases(choices, _) | :untagged(choices) =>
      choices.any(choice => choice.values.any(has_silent_key))
    else => false
  }
}

fn is_refused_silently(key: Shape) -> Bool {
  match key {
    :text => false
    :checked(inner, rule) => rule is none or is_refused_silently(inner)
    else => true
  }
}

// Returns values of each kind, to try in a field's place. A rule with no message may refuse all of
// those in the same words, so this adds the value of another field, which it's likely to accept.
fn Stop.other_values(self) -> List<Str> {
  var values: List<Str> = ["true", "0", `""`, `"a"`, "[]", `{}`, "null"]
  Range { start, end } = @range()
  other = @spans[@parent() + 1..].first_where(span => not start <= span.range.start < end)
  if other is some(span) { values.push(@written[span.range.start..span.range.end]) }
  values
}

// A variant is a record with one field. If more follow, std stops at the first one's value, and has
// nothing against the record once they're gone.
fn Stop.is_before_second_case<T: Json + Owned>(self) -> Bool {
  if not is_unexplained(@cause) or @parent() != @node - 1 { return false }
  record = @spans[@parent()].range
  end = @range().end
  again = @read_with<T>(Range { start: end, end: record.end }, "}") else return true
  not record.start <= (again.offset else 0) <= end
}

fn mentions_name(cause: json.Error) -> Bool {
  not cause.has_own_message() and "{cause.reason}".starts_with("its name ")
}

// This is all that std says where it has no message for a rule.
fn is_unexplained(cause: json.Error) -> Bool { "{cause.reason}" is "isn't valid" | "is null" }

fn Stop.range(self) -> Range { @spans[@node].range }

fn Stop.parent(self) -> Size {
  @spans[..@node].find_last_where(span => span.range.end > @range().end)
    else panic("an item or a field is inside another value")
}

// Returns what std says of another value in this one's place, if it stops there again.
fn Stop.refusal_of<T: Json + Owned>(self, value: Str) -> json.Error? {
  again = try @read_with<T>(@range(), value)
  if again.offset == @cause.offset { again } else { none }
}

fn Stop.read_with<T: Json + Owned>(self, range: Range, replacement: Str) -> json.Error? {
  json.find_read_error<T>("{@written[..range.start]}{replacement}{@written[range.end..]}")
}

// Returns the rest of std's path, if it begins with these steps. This goes by the path for a log,
// which has * for each name that T doesn't declare, so that nothing typed can be taken for a step.
fn Stop.path_after(self, steps: [Step]) -> Str? {
  var rest = @cause.logged_path()
  for step in steps {
    spelled = match step {
      :item(index) => "[{index}]"
      :field(_) if rest == "*" or rest.starts_with("*.") or rest.starts_with("*[") => "*"
      :field(name) => spelled_by_std(name)
    }

    rest = (try rest.strip_prefix(spelled)).trim_prefix(".")
  }

  rest
}

const longest_name_in_path = 100

fn spelled_by_std(name: Str) -> Text {
  quoted = json.quote(name)
  escaped = quoted[1..quoted.size - 1]
  if escaped.size <= longest_name_in_path { return escaped }
  "{escaped.first_bytes(longest_name_in_path)}..."
}
