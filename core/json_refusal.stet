// Works out which part of a JSON text std refused to read as a type.
//
// std gives an offset and a path, and neither is enough. The offset is where it stopped reading,
// which may be at a valid item of a list that's too long, or at the value of a bad key. The path
// doesn't quote its names, so it can't be parsed. So this starts from the value at the offset, and
// compares its path with std's. Where that doesn't settle it, it has std read the text again with
// that value changed.
//
// What this assumes of std's errors is in core/std_errors.stet.

import json { Json }

import ./input { Input, Place }
import ./json_spans
import ./origin { Range }
import ./path { Step }
import ./source { Span }
import ./std_errors { is_unexplained, mentions_name }

// What broke the rule. A name, or a field that's missing, has the path of its record.
pub type Culprit = value(List<Step>) | name(List<Step>, Text) | missing(List<Step>, Text)

// `node` is the number of the value at which std stopped. Values are numbered in the order that
// they start, and `spans` has where each is written.
type Stop { written: Str, cause: read json.Error, spans: List<Span>, node: Size }

// `written` is the tree's JSON, and `cause` is what std said of that.
pub fn find_culprit<T: Json + Owned>(tree: json.Tree, written: Str, cause: json.Error) -> Culprit {
  offset = cause.offset else 0
  spans = json_spans.find(written) catch _ { panic("a record has each name once") }
  node = spans.find_last_where(span => span.range.start <= offset < span.range.end) else 0
  steps = path_to(node, tree)
  if cause.cause == :missing {
    return :missing(steps, std_errors.missing_name(cause, steps))
  }

  stop = Stop { written, cause, spans, node }

  // Past a Map's limit, std stops at a key, and the Map is already the value that's around that.
  if steps.is_empty() or offset != stop.range().start { return :value(steps) }

  above = steps[..steps.size - 1]
  match steps[steps.size - 1] {
    :item(_) if stop.is_at_extra_item<T>(above) => :value(above)
    :field(name) if stop.is_at_bad_name<T>() => :name(above, name)
    :field(_) if stop.is_before_second_case<T>() => :value(above)
    else => :value(steps)
  }
}

// An Input numbers a tree's values in the same order as the spans, and knows the path of each. This
// one is never in a location, so it needs no name.
fn path_to(node: Size, tree: json.Tree) -> List<Step> {
  Place { node, input: Frozen.of(Input.of_tree("", tree)) }.path()
}

// An extra item is refused whatever it is.
fn Stop.is_at_extra_item<T: Json + Owned>(self, list: [Step]) -> Bool {
  std_errors.may_be_too_many_items(@cause, list)
    and @refusal_of<T>("null") is some(again)
    and "{again}" == "{@cause}"
}

// Whether the rule is about a name that T doesn't declare, such as a Map's key, and not its value.
fn Stop.is_at_bad_name<T: Json + Owned>(self) -> Bool {
  if not std_errors.ends_at_undeclared_name(@cause) { return false }

  // Two keys that are spelled differently may be read as one, such as two spellings of a time.
  if mentions_name(@cause) or @cause.cause == :duplicate_name { return true }

  if not is_unexplained(@cause) { return false }

  // An unknown case is only told as one if its value isn't null.
  if @refusal_of<T>("true") is some(again) and mentions_name(again) { return true }

  // std reads a key before its value, so a bad key is refused whatever follows it.
  std_errors.may_refuse_key_silently<T>()
    and @other_values().all(value => @refusal_of<T>(value) is some(again) and is_unexplained(again))
}

// Returns values of each kind, to try in a field's place. A rule with no message may refuse all of
// those in the same words, so this adds the value of another field, which it's likely to accept.
fn Stop.other_values(self) -> List<Str> {
  var values: List<Str> = ["true", "0", `""`, `"a"`, "[]", `{}`, "null"]
  Range { start, end } = @range()
  other = @spans[@parent() + 1..].first_where(span => not start <= span.range.start < end)
  if other is some(span) { values.push(@written[span.range.start..span.range.end]) }
  values
}

// A variant is a record with one field. If more follow, std stops at the first one's value, and has
// nothing against the record once they're gone.
fn Stop.is_before_second_case<T: Json + Owned>(self) -> Bool {
  if not is_unexplained(@cause) or not @is_first_in_parent() { return false }
  record = @spans[@parent()].range
  end = @range().end
  again = @read_with<T>(Range { start: end, end: record.end }, "}") else return true
  not record.start <= (again.offset else 0) <= end
}

fn Stop.range(self) -> Range { @spans[@node].range }

fn Stop.parent(self) -> Size {
  @spans[..@node].find_last_where(span => span.range.end > @range().end)
    else panic("an item or a field is inside another value")
}

// A list's or a record's first value is numbered straight after it.
fn Stop.is_first_in_parent(self) -> Bool { @parent() == @node - 1 }

// Returns what std says of another value in this one's place, if it stops there again.
fn Stop.refusal_of<T: Json + Owned>(self, value: Str) -> json.Error? {
  again = try @read_with<T>(@range(), value)
  if again.offset == @cause.offset { again } else { none }
}

fn Stop.read_with<T: Json + Owned>(self, range: Range, replacement: Str) -> json.Error? {
  json.find_read_error<T>("{@written[..range.start]}{replacement}{@written[range.end..]}")
}
