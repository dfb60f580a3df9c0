// All that this package assumes of the errors from std's json.decode, which std doesn't promise. If
// the tests in tests/decoding fail after a change in std, look here first.
//
// The functions below have its wordings, how it spells a path and which keys it doesn't explain.
// core/json_refusal.stet also relies on where it stops reading:
// - For a missing field, it stops at the record.
// - For too many items, it may stop at a valid item, and refuses any other that's put there in the
//   same words.
// - For too many entries in a Map, it stops at a key.
// - For a bad key, it stops at that key's value. It reads the key first, so it refuses that
//   whatever follows.
// - For an unknown case, it says that the name is at fault only if the value isn't null.
// - For a variant with two cases, it stops at the first one's value, and doesn't say why.

import format { Shape }
import json { Json }

import ./path { Step }

// ---- Its wordings ----

// Whether std says that a name is at fault, and not the value under it.
pub fn mentions_name(cause: json.Error) -> Bool {
  not cause.has_own_message() and "{cause.reason}".starts_with("its name ")
}

// This is all that std says where it has no message for a rule.
pub fn is_unexplained(cause: json.Error) -> Bool { "{cause.reason}" is "isn't valid" | "is null" }

// ---- Its paths ----
// These go by the path for a log, which has a placeholder for each name that the type doesn't
// declare, so that nothing typed can be taken for a step.

const placeholder = "*"
const longest_name_in_path = 100

// Whether the path ends at a name that the type doesn't declare, such as a Map's key.
pub fn ends_at_undeclared_name(cause: json.Error) -> Bool {
  cause.logged_path().ends_with(placeholder)
}

// Past a list's limit, the path ends at the list. Past the end of a tuple or an array it goes on to
// the item, and the cause is a wrong form.
pub fn may_be_too_many_items(cause: json.Error, list: [Step]) -> Bool {
  path_after(cause, list) == "" or cause.has_wrong_form()
}

// std gives the missing name only at the end of its path, after that of the record. If it spells
// that in some way that isn't known here, the name is taken to have no dot.
pub fn missing_name(cause: json.Error, record: [Step]) -> Text {
  path_after(cause, record) else cause.path.split('.').last() else ""
}

// Returns the rest of the path, if it begins with these steps.
fn path_after(cause: json.Error, steps: [Step]) -> Str? {
  var rest = cause.logged_path()
  for step in steps {
    spelled = match step {
      :item(index) => "[{index}]"
      :field(_) if starts_at_undeclared_name(rest) => placeholder
      :field(name) => spelled_by_std(name)
    }

    rest = (try rest.strip_prefix(spelled)).trim_prefix(".")
  }

  rest
}

fn starts_at_undeclared_name(written: Str) -> Bool {
  rest = written.strip_prefix(placeholder) else return false
  rest == "" or rest.starts_with(".") or rest.starts_with("[")
}

fn spelled_by_std(name: Str) -> Text {
  quoted = json.quote(name)
  escaped = quoted[1..quoted.size - 1]
  if escaped.size <= longest_name_in_path { return escaped }
  "{escaped.first_bytes(longest_name_in_path)}..."
}

// ---- The keys that it doesn't explain ----

// Whether T has a Map anywhere in it whose keys std may refuse without saying that it's a name.
pub fn may_refuse_key_silently<T: Json + Owned>() -> Bool {
  has_silent_key(format.layout<T, json.Format>.shape(:rules))
}

fn has_silent_key(shape: Shape) -> Bool {
  match shape {
    :map(key, value, _) => is_refused_silently(key) or has_silent_key(value)
    :list(inner) | :set(inner) | :array(inner, _) | :optional(inner) | :checked(inner, _) =>
      has_silent_key(inner)
    :tuple(parts) => parts.any(has_silent_key)
    :record(fields) => fields.any(field => has_silent_key(field.shape))
    :open_record(fields, others) =>
      has_silent_key(others) or fields.any(field => has_silent_key(field.shape))
    :cases(choices, _) | :untagged(choices) =>
      choices.any(choice => choice.values.any(has_silent_key))
    else => false
  }
}

fn is_refused_silently(key: Shape) -> Bool {
  match key {
    :text => false
    :checked(inner, rule) => rule is none or is_refused_silently(inner)
    else => true
  }
}
