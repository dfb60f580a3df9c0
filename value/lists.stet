// Reshaping lists. Each item carries its own origins, so its position doesn't matter. The list
// keeps its own too, or an empty one would look like a constant.

part of traced

// Returns a new list, which traces to whatever its items do.
pub fn list(take items: List<Value>) -> Value {
  claim identical(result.items(), old items) and result.origins.is_empty()

  Value { content: :list(items), origins: no_origins() }
}

pub fn Value.items(self) -> [Value] fails Error {
  :list(items) = @content else fail @wrong_kind(:list)
  items
}

// Moves the items out, for the caller to put back.
fn Value.take_items(edit self) -> List<Value> fails Error {
  :list(items) = edit @content else fail @wrong_kind(:list)
  replace(edit items, [])
}

// Replaces each item with what `reshape` makes of it.
pub fn Value.map<E>(take self, reshape: fn(take Value) -> Value fails E) -> Value fails Error | E {
  claim if succeeds { result.items().size == (old self).items().size }
  claim if succeeds { result.origins == old @origins }

  var items = List<Value>()
  for item in take @take_items() { items.push(reshape(item)) }
  Value { content: :list(items), origins: @origins }
}

// Keeps the items that pass a test. If none does, the empty list traces to all that was dropped, so
// that an error such as "needs at least one" still points somewhere.
pub fn Value.filter<E>(take self, keep: fn(Value) -> Bool fails E) -> Value fails Error | E {
  claim if succeeds { identical(result.items(), (old self).items().filter(keep)) }

  // That one doesn't cover a test that can fail, and this does.
  claim if succeeds {
    every item in result.items() {
      any before in (old self).items() { identical(item, before) }
    }
  }

  claim if succeeds and not result.items().is_empty() { result.origins == old @origins }
  claim if succeeds and result.items().is_empty() { result.stands_for(old self) }

  var kept = List<Value>(), dropped = List<Value>()
  for done, item in take @take_items() {
    invariant if kept.is_empty() { identical(dropped, (old self).items()[..done]) }

    if keep(item) { kept.push(item) } else { dropped.push(item) }
  }

  if not kept.is_empty() { return Value { content: :list(kept), origins: @origins } }
  @content = :list(dropped)
  prove identical(self, old self)
  Value { content: :list([]), origins: @all_origins() }
}

// Sorts the items by a key, such as a number, a text or a tuple. Ties keep their order.
pub fn Value.sort_by<Key: Ordered, E>(take self, key_of: fn(Value) -> Key fails E) -> Value
    fails Error | E {
  claim if succeeds { is_permutation(result.items(), (old self).items()) }
  claim if succeeds { result.origins == old @origins }

  var items = @take_items()
  items.sort_by(key_of)
  Value { content: :list(items), origins: @origins }
}

pub fn Value.reverse(take self) -> Value fails Error {
  claim succeeds == ((old self).kind() == :list)
  claim if succeeds { identical(result.items(), (old self).items().reversed()) }
  claim if succeeds { result.origins == old @origins }

  var items = @take_items()
  items.reverse()
  Value { content: :list(items), origins: @origins }
}

// Turns a list of lists into one list of all their items, which traces to each of those lists.
pub fn Value.flatten(take self) -> Value fails Error {
  claim succeeds == (old @content is :list(lists) and lists.all(inner => inner.kind() == :list))
  claim if succeeds { identical(result.items(), items_of((old self).items())) }
  claim if succeeds and (old self).has_distinct_digests() {
    sums_up(kept => result.origins.cites(kept), origin => (old self).cites_as_lists(origin))
  }

  var items = List<Value>(), collector = Collector.new()
  collector.add_all(@origins)
  for done, inner in take @take_items() {
    spec lists = (old self).items()

    invariant lists[..done].all(each => each.kind() == :list)
    invariant identical(items, items_of(lists[..done]))
    invariant every origin: Origin {
      collector.cites(origin)
        == (old @origins.cites(origin) or any i in 0..done { lists[i].origins.cites(origin) })
    }

    invariant every list: Origins { not collector.carries(list) or (old self).carries(list) }

    var emptied = inner
    items.append(emptied.take_items())
    collector.add_all(emptied.origins)
  }

  prove every origin: Origin { collector.cites(origin) == (old self).cites_as_lists(origin) }
  prove every origin: Origin { not collector.cites(origin) or (old self).cites(origin) }
  prove if (old self).has_distinct_digests() {
    has_distinct_digests(origin => collector.cites(origin), list => collector.carries(list))
  }

  Value { content: :list(items), origins: collector.finish() }
}

// The claims above are written in terms of these definitions, which are never compiled.

spec fn items_of(lists: [Value]) -> [Value] {
  lists.flat_map(inner => if inner.content is :list(items) { items } else { [] })
}

// Whether this is an origin of a list of lists, or of one of those, and not just of what's in them.
spec fn Value.cites_as_lists(self, origin: Origin) -> Bool {
  @origins.cites(origin)
    or (@content is :list(lists) and any inner in lists { inner.origins.cites(origin) })
}
