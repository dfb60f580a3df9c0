// A function that takes a closure is proved for the closures that it's given, so this gives some.
// It has no "pub module" line, so the package's users can't import it.

import ./traced { Value }

pub fn keep_those_with(take records: Value, name: Str) -> Value {
  records.filter(record => record.has(name))
}

pub fn sort_by_presence(take records: Value, name: Str) -> Value {
  records.sort_by(record => record.has(name))
}
