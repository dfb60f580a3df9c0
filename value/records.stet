// Reshaping records. These take a field's name as it is, and not as a path. A record keeps its own
// origins, since those are what a missing field is blamed on.

part of traced

// Returns a new record, which traces to whatever its fields do.
pub fn record(take members: List<(Text, Value)>) -> Value fails Error {
  claim succeeds == every i, member in old members {
    every j in 0..i { (old members)[j].0 != member.0 }
  }

  claim if succeeds {
    every member in old members { identical(result.field(member.0), member.1) }
  }

  claim if succeeds {
    result.fields().size == (old members).size and result.origins.is_empty()
  }

  var fields = Fields<Value>.supplied(Map())
  for at, (name, value) in take members {
    invariant fields.by_name.size == at
    invariant every other: Text {
      fields.by_name.has(other) == any i in 0..at { (old members)[i].0 == other }
    }

    invariant every i in 0..at {
      identical(fields.by_name.get((old members)[i].0), some((old members)[i].1))
    }

    invariant every i in 0..at {
      every j in 0..i { (old members)[j].0 != (old members)[i].0 }
    }

    add_field(edit fields, name, value)
  }

  Value { content: :record(fields), origins: no_origins() }
}

// An earlier field isn't overwritten, or what someone typed could vanish with no error.
fn add_field(edit fields: Fields<Value>, name: Str, take value: Value) fails Error {
  if fields.get(name) is some(earlier) { fail earlier.name_taken(name) }
  fields.put(name, value)
}

pub fn Value.fields(self) -> read Map<Text, Value> fails Error {
  :record(fields) = @content else fail @wrong_kind(:record)
  fields.by_name
}

// Whether this is a record that has the field.
pub fn Value.has(self, name: Str) -> Bool {
  @content is :record(fields) and fields.by_name.has(name)
}

pub fn Value.field(self, name: Str) -> read Value fails Error {
  from self

  claim succeeds == @has(name)

  // A missing field is blamed on the record that was typed.
  claim if fails Error { locations, .. } and @kind() == :record and not @origins.is_empty() {
    reports(locations, origin => @origins.cites(origin))
  }

  @fields().get(name) else fail @lacks(:field(name))
}

// Gives a field another name, and leaves it in its position. Fails if it's missing, or if another
// field has that name. The new name is a constant.
pub fn Value.rename(take self, name: Str, new_name: Str) -> Value fails Error {
  claim succeeds == ((old self).has(name) and (new_name == name or not (old self).has(new_name)))
  claim if succeeds { identical(result.field(new_name), (old self).field(name)) }
  claim if succeeds { result.has(name) == (new_name == name) }
  claim if succeeds { result.origins == old @origins }
  claim if succeeds {
    every other: Text {
      if other != name and other != new_name {
        identical(result.fields().get(other), (old self).fields().get(other))
      }
    }
  }

  if not @has(name) { fail @lacks(:field(name)) }
  if new_name != name and @has(new_name) { fail @field(new_name).name_taken(new_name) }

  :record(fields) = edit @content else fail @wrong_kind(:record)
  fields.rename(name, new_name)
  self
}

// Gives each of a record's own fields a plain name, such as unit_price for "Unit Price", and leaves
// it in its position. Each run of whitespace, hyphens and underscores becomes one underscore, or is
// dropped at either end, and the rest is put in lower case. A name that would be left empty stays
// as it is. Fails if two fields would have the same name.
pub fn Value.with_plain_names(take self) -> Value fails Error {
  claim succeeds
    == ((old self).content is :record(fields) and every i, name in fields.by_name.keys() {
      every j in 0..i { plain_name(fields.by_name.keys()[j]) != plain_name(name) }
    })

  claim if succeeds {
    result.origins == old @origins and result.fields().size == (old self).fields().size
  }

  claim if succeeds {
    every i, name in (old self).fields().keys() { result.fields().keys()[i] == plain_name(name) }
  }

  // No field is lost or overwritten, and each has its own value and origins.
  claim if succeeds {
    every name, field in (old self).fields() { identical(result.field(plain_name(name)), field) }
  }

  claim if succeeds and lower_case_is_stable() { result.has_plain_names() }
  claim if (old self).has_plain_names() { succeeds and identical(result, old self) }

  :record(fields) = edit @content else fail @wrong_kind(:record)
  given = replace(edit fields, Fields.supplied(Map()))
  fields = given.with_plain_names() catch e { fail e.earlier.name_taken(e.name) }
  self
}

// Adds a field at the end, or replaces the value of one that's there.
pub fn Value.put(take self, name: Str, take value: Value) -> Value fails Error {
  claim succeeds == ((old self).kind() == :record)
  claim if succeeds { identical(result.field(name), old value) }
  claim if succeeds { result.is_same_except(old self, [name]) }

  :record(fields) = edit @content else fail @wrong_kind(:record)
  fields.put(name, value)
  self
}

// Adds a field unless it's already there. One that's null is there.
pub fn Value.with_default(take self, name: Str, take value: Value) -> Value fails Error {
  claim succeeds == ((old self).kind() == :record)
  claim if (old self).has(name) { succeeds and identical(result, old self) }
  claim if succeeds and not (old self).has(name) { identical(result.field(name), old value) }
  claim if succeeds { result.is_same_except(old self, [name]) }

  if @has(name) { self } else { @put(name, value) }
}

// Removes a field, if it's there.
pub fn Value.remove(take self, name: Str) -> Value fails Error {
  claim succeeds == ((old self).kind() == :record)
  claim if succeeds {
    not result.has(name) and result.is_same_except(old self, [name])
  }

  :record(fields) = edit @content else fail @wrong_kind(:record)
  fields.remove([name])
  self
}

// Replaces a record's text field with one field for each of its pieces, at the end of the record.
// The last has the rest of the text. If there are too few pieces, the fields that are left over
// are empty, and trace to the whole text.
pub fn Value.split_field(take self, name: Str, separator: Str, into: [Str]) -> Value fails Error {
  require not into.is_empty()

  claim succeeds
    == ((old self).has(name)
      and (old self).field(name).kind() == :text
      and every i, new_name in into {
        (new_name == name or not (old self).has(new_name))
          and every j in 0..i { into[j] != new_name }
      })

  claim if succeeds { result.is_same_except(old self, [name] + into) }
  claim if succeeds { result.has(name) == into.has(name) }
  claim if succeeds {
    every i, piece in (old self).field(name).marked().split(separator, into.size) {
      result.field(into[i]).marked() == piece
    }
  }

  // No other field is overwritten, whatever names are asked for.
  claim if succeeds { result.keeps_fields_of(old self, given_up: [name]) }

  whole = copy @field(name).marked()
  pieces = whole.split(separator, into.size)
  var rest = @remove(name)
  for index, new_name in into {
    invariant rest.is_same_except(old self, [name] + into[..index])
    invariant rest.keeps_fields_of(old self, [name])
    invariant rest.has(name) == into[..index].has(name)
    invariant every i in 0..index {
      (into[i] == name or not (old self).has(into[i])) and every j in 0..i { into[j] != into[i] }
    }

    invariant every i in 0..index {
      rest.content is :record(fields)
        and fields.by_name.get(into[i]) is some(field)
        and field.content is :text(piece)
        and (i >= pieces.size or piece == pieces[i])
    }

    rest.add(new_name, Value.of_text(pieces.get(index) else Marked.computed("", whole.origins())))
  }

  rest
}

// Replaces some fields of a record with one that joins them, at the end of the record.
pub fn Value.join_fields(take self, names: [Str], separator: Str, into: Str) -> Value fails Error {
  claim if (old self).kind() == :record
      and (names.has(into) or not (old self).has(into))
      and every name in names {
        (old self).has(name) and (old self).field(name).kind() == :text
      } {
    succeeds
  }

  claim if succeeds { result.is_same_except(old self, names + [into]) }
  claim if succeeds {
    every name in names { result.has(name) == (name == into) }
  }

  claim if succeeds {
    identical(result.field(into), list(names.map(name => (old self).field(name))).join(separator))
  }

  claim if succeeds {
    every origin: Origin {
      result.field_cites(into, origin) == any name in names { (old self).field_cites(name, origin) }
    }
  }

  // No other field is overwritten, whatever name is asked for.
  claim if succeeds { result.keeps_fields_of(old self, given_up: names) }

  joined = list(names.map(name => @field(name))).join(separator)
  :record(fields) = edit @content else fail @wrong_kind(:record)
  fields.remove(names)
  add_field(edit fields, into, joined)
  self
}

fn Value.add(edit self, name: Str, take value: Value) fails Error {
  :record(fields) = edit @content else fail @wrong_kind(:record)
  add_field(edit fields, name, value)
}

// Whether both are records with the same origins, and each field that isn't named is the same in
// both, with its origins, or is in neither. It's only for claims.
pub spec fn Value.is_same_except(self, before: Value, names: [Str]) -> Bool {
  @origins == before.origins
    and @content is :record(fields)
    and before.content is :record(old_fields)
    and every name: Text {
      names.has(name) or identical(fields.by_name.get(name), old_fields.by_name.get(name))
    }
}

// Whether this record has each field that `before` had, with the same value and origins, apart from
// those that the program gave up. It's only for claims.
pub spec fn Value.keeps_fields_of(self, before: Value, given_up: [Str]) -> Bool {
  @content is :record(fields)
    and before.content is :record(old_fields)
    and every name, field in old_fields.by_name {
      given_up.has(name) or (fields.by_name.get(name) is some(kept) and identical(kept, field))
    }
}

// Whether this is a record in which each name is its own plain name. It's only for claims.
pub spec fn Value.has_plain_names(self) -> Bool {
  @content is :record(fields) and fields.has_plain_names()
}

// Whether this is an origin of a field, or of anything in it.
internal spec fn Value.field_cites(self, name: Str, origin: Origin) -> Bool {
  @content is :record(fields) and fields.by_name.get(name) is some(field) and field.cites(origin)
}
