// Records where each value came from as a document is reshaped, so that an error in the final form
// can point at the original input.
//
// Start with `input`, `read_json`, `read_csv` or `read_text`, and reshape the Value that you get.
// Then `decode` it as one of your types, which validates it and fails at the input. Or give its
// `tree` to a validator of your own, and the path of each error to `locate`.

pub module

part value/computing
part value/decoding
part value/errors
part value/lists
part value/locating
part value/paths
part value/reading
part value/records
part value/texts

import json { Json }

import ./core/fields { Fields }
import ./core/input { Input, Place, child_at, count, steps_of_child }
import ./core/json_refusal { find_culprit }
import ./core/json_spans
import ./core/marked { Marked }
import ./core/origin { Collector, Origin, Origins, has_distinct_digests, reports, sums_up }
import ./core/path
import ./core/plain_name { lower_case_is_stable, plain_name }
import ./core/sheet { Sheet }
import ./core/source { Source, content_start }

pub type CsvFault = sheet.Fault
pub type Location = origin.Location
pub type Range = origin.Range
pub type Region = source.Region
pub type Separator = sheet.Separator
pub type Step = path.Step

// A document, or any part of one, that knows where it came from.
//
// The origins are the value's own, and don't cover its items or fields, which each have theirs. A
// text keeps its origins in its marks instead.
pub type Value { content: Content, origins: Origins }
  claim if @content is :text(_) { @origins.is_empty() }

type Content =
  | null
  | bool(Bool)
  | number(json.Number)
  | text(Marked)
  | list(List<Value>)
  | record(Fields<Value>)

pub table Kind | label: Str {
  null         | "null"
  bool         | "true or false"
  number       | "a number"
  text         | "a text"
  list         | "a list"
  record       | "a record"
}

// A value that the program supplies. No part of it traces to any input.
pub fn constant(tree: json.Tree) -> Value {
  claim result.is_constant()

  due_to(tree, no_origins())
}

pub fn constant_text(text: Str) -> Value {
  claim result.is_constant()

  Value.of_text(Marked.supplied(text))
}

// Returns a value in which every part traces to all of the origins. Its names are the program's.
fn due_to(tree: json.Tree, origins: Origins) -> Value {
  claim if origins.is_empty() { result.is_constant() }
  claim every origin: Origin { result.cites(origin) == origins.cites(origin) }

  content: Content = match tree {
    :null => :null
    :bool(flag) => :bool(flag)
    :number(number) => :number(number)
    :text(text) => return Value.of_text(Marked.computed(text, origins))
    :list(items) => :list(items.map(item => due_to(item, origins)))
    :object(fields) =>
      :record(Fields.supplied(named_as(fields, fields.values.map(field => due_to(field, origins)))))
  }

  Value { content, origins }
}

// Gives each value the name of the field at its position.
fn named_as(fields: json.Fields, take values: List<Value>) -> Map<Text, Value> {
  claim every name, field in result {
    any i, value in old values {
      identical(field, value) and i < fields.names.size and fields.names[i] == name
    }
  }

  var named = Map<Text, Value>()
  for index, value in take values { named[fields.names[index]] = value }
  named
}

fn Value.of_text(take text: Marked) -> Value {
  Value { content: :text(text), origins: no_origins() }
}

fn no_origins() -> Origins { Origins.of([]) }

// Returns the plain document, to validate or to save.
pub fn Value.tree(self) -> json.Tree {
  match @content {
    :null => :null
    :bool(flag) => :bool(flag)
    :number(number) => :number(number)
    :text(marked) => :text(marked.text)
    :list(items) => :list(items.map(item => item.tree()))
    :record(fields) =>
      json.from_members(fields.by_name.map((name, field) => (name[..], field.tree())))
  }
}

pub fn Value.kind(self) -> Kind {
  match @content {
    :null => :null
    :bool(_) => :bool
    :number(_) => :number
    :text(_) => :text
    :list(_) => :list
    :record(_) => :record
  }
}

pub fn Value.text(self) -> Str fails Error { @marked().text }

internal fn Value.marked(self) -> read Marked fails Error {
  :text(marked) = @content else fail @wrong_kind(:text)
  marked
}

pub fn Value.bool(self) -> Bool fails Error {
  :bool(flag) = @content else fail @wrong_kind(:bool)
  flag
}

pub fn Value.number(self) -> json.Number fails Error {
  :number(number) = @content else fail @wrong_kind(:number)
  number
}

// Whether no part of this value has an origin. It's only for claims, and is never compiled.
pub spec fn Value.is_constant(self) -> Bool {
  @origins.is_empty() and match @content {
    :null | :bool(_) | :number(_) => true
    :text(marked) => marked.is_constant()
    :list(items) => every item in items { item.is_constant() }
    :record(fields) => every _, field in fields.by_name { field.is_constant() }
  }
}

// Whether this is an origin of this value, or of anything in it.
internal spec fn Value.cites(self, origin: Origin) -> Bool {
  @origins.cites(origin) or match @content {
    :null | :bool(_) | :number(_) => false
    :text(marked) => marked.cites(origin)
    :list(items) => any item in items { item.cites(origin) }
    :record(fields) => any _, field in fields.by_name { field.cites(origin) }
  }
}

// Whether this value, or anything in it, has this list of origins.
spec fn Value.carries(self, list: Origins) -> Bool {
  @origins == list or match @content {
    :null | :bool(_) | :number(_) => false
    :text(marked) => marked.carries(list)
    :list(items) => any item in items { item.carries(list) }
    :record(fields) => any _, field in fields.by_name { field.carries(list) }
  }
}

// Inputs and long lists of origins are told apart by their SHA-256 digests. This says that no two
// in this value collide, which can't be proved of any hash.
pub spec fn Value.has_distinct_digests(self) -> Bool {
  has_distinct_digests(origin => @cites(origin), list => @carries(list))
}

// Whether this traces to all that `whole` does, and to nothing else.
pub spec fn Value.stands_for(self, whole: Value) -> Bool {
  not whole.has_distinct_digests() or sums_up(kept => @cites(kept), origin => whole.cites(origin))
}

// Whether this is an input's value at a path, and so is each value in it at the path below that.
pub spec fn Value.is_typed_at(self, name: Str, steps: [Step]) -> Bool {
  (any origin: Origin { @cites(origin) and origin.place.steps() == steps })
    and (every origin: Origin {
      not @cites(origin)
        or (origin.place.input.name == name and steps.is_prefix_of(origin.place.steps()))
    })
    and match @content {
      :null | :bool(_) | :number(_) | :text(_) => true
      :list(items) => every i, item in items { item.is_typed_at(name, steps + [:item(i)]) }
      :record(fields) => every key, field in fields.by_name {
        field.is_typed_at(name, steps + [:field(key)])
      }
    }
}
