// Reshaping lists. Each item carries its own origins, so its position doesn't matter. The list
// keeps its own too, or an empty one would look like a constant.

part of traced

// Returns a new list, which traces to whatever its items do.
pub fn list(take items: List<Value>) -> Value {
  claim identical(result.items(), old items) and result.origins.is_empty()

  Value { content: :list(items), origins: no_origins() }
}

pub fn Value.items(self) -> [Value] fails Error {
  :list(items) = @content else fail @wrong_kind(:list)
  items
}

// Moves the items out, for the caller to put back.
fn Value.take_items(edit self) -> List<Value> fails Error {
  :list(items) = edit @content else fail @wrong_kind(:list)
  replace(edit items, [])
}

// Replaces each item with what `reshape` makes of it.
pub fn Value.map<E>(take self, reshape: fn(take Value) -> Value fails E) -> Value fails Error | E {
  claim if succeeds { result.items().size == (old self).items().size }
  claim if succeeds { result.origins == old @origins }

  var items = List<Value>()
  for item in take @take_items() { items.push(reshape(item)) }
  Value { content: :list(items), origins: @origins }
}

// Keeps the items that pass a test. If none does, the empty list traces to all that was dropped, so
// that an error such as "needs at least one" still points somewhere.
pub fn Value.filter<E>(take self, keep: fn(Value) -> Bool fails E) -> Value fails Error | E {
  claim if succeeds { identical(result.items(), (old self).items().filter(keep)) }

  // That one doesn't cover a test that can fail, and this does.
  claim if succeeds {
    every item in result.items() {
      any before in (old self).items() { identical(item, before) }
    }
  }

  claim if succeeds and not result.items().is_empty() { result.origins == old @origins }

  var kept = List<Value>(), dropped = List<Value>()
  for item in take @take_items() {
    if keep(item) { kept.push(item) } else { dropped.push(item) }
  }

  if not kept.is_empty() { return Value { content: :list(kept), origins: @origins } }
  @content = :list(dropped)
  Value { content: :list([]), origins: @all_origins() }
}

// Sorts the items by a key, such as a number, a text or a tuple. Ties keep their order.
pub fn Value.sort_by<Key: Ordered, E>(take self, key_of: fn(Value) -> Key fails E) -> Value
    fails Error | E {
  claim if succeeds { is_permutation(result.items(), (old self).items()) }
  claim if succeeds { result.origins == old @origins }

  var items = @take_items()
  items.sort_by(key_of)
  Value { content: :list(items), origins: @origins }
}

pub fn Value.reverse(take self) -> Value fails Error {
  claim succeeds == ((old self).kind() == :list)
  claim if succeeds { identical(result.items(), (old self).items().reversed()) }
  claim if succeeds { result.origins == old @origins }

  var items = @take_items()
  items.reverse()
  Value { content: :list(items), origins: @origins }
}

// Turns a list of lists into one list of all their items, which traces to each of those lists.
pub fn Value.flatten(take self) -> Value fails Error {
  var items = List<Value>(), collector = Collector.new()
  collector.add_all(@origins)
  for inner in take @take_items() {
    var emptied = inner
    items.append(emptied.take_items())
    collector.add_all(emptied.origins)
  }

  Value { content: :list(items), origins: collector.finish() }
}
