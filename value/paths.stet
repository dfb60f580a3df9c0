// Reading and replacing the value at a path, through any lists and records on the way.

part of traced

// Writes a path as the other functions take it, with quotes around any name that needs them.
pub fn format_path(steps: [Step]) -> Text { path.format(steps) }

fn parse_path(written: Str) -> List<Step> fails Error {
  path.parse(written) else fail Error { problem: :bad_path(written), locations: [] }
}

// Returns the value at a path such as guests[2].name or prices["1.5 kg"]. The empty path is self.
pub fn Value.at(self, path: Str) -> read Value fails Error {
  from self

  claim if succeeds and @is_constant() { result.is_constant() }
  claim succeeds == @leads_somewhere(path)
  claim if succeeds { identical(some(result), @below(parse_path(path))) }

  var value: read Value = self
  steps = parse_path(path)
  for done, step in steps {
    invariant identical(value.below(steps[done..]), @below(steps))

    value = value.child(step) else fail value.lacks(step)
  }

  value
}

fn Value.child(self, step: Step) -> read Value? {
  from self

  match step {
    :field(name) => if @content is :record(fields) { fields.by_name.get(name) } else { none }
    :item(index) => if @content is :list(items) { items.get(index) } else { none }
  }
}

// Replaces the value at a path with what `reshape` makes of it.
pub fn Value.update<E>(take self, path: Str, reshape: fn(take Value) -> Value fails E) -> Value
    fails Error | E {
  steps = parse_path(path)
  inner = @swap_at(steps, constant(:null))
  _ = @swap_at(steps, reshape(inner))
  self
}

// Puts a value at a path, and returns the one that was there.
fn Value.swap_at(edit self, steps: [Step], take value: Value) -> Value fails Error {
  [step, ..] = steps else return replace(edit self, value)
  match step {
    :field(name) => if edit @content is :record(fields) and edit fields.get(name) is some(field) {
      return field.swap_at(steps[1..], value)
    }
    :item(index) => if edit @content is :list(items) and edit items.get(index) is some(item) {
      return item.swap_at(steps[1..], value)
    }
  }

  fail @lacks(step)
}

// The claims above are written in terms of these definitions, which are never compiled.

// The value that some steps lead to.
pub spec fn Value.below(self, steps: [Step]) -> Value? {
  decreases steps.size

  claim if @is_constant() and result is some(value) { value.is_constant() }

  step = steps.first() else return self
  inner = match step {
    :field(name) => if @content is :record(fields) { fields.by_name.get(name) } else { none }
    :item(index) => if @content is :list(items) { items.get(index) } else { none }
  }

  (try inner).below(steps[1..])
}

pub spec fn Value.leads_somewhere(self, written: Str) -> Bool {
  path.parse(written) is some(steps) and @below(steps) is not none
}
