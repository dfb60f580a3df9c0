// Values that are worked out from others. Every part of one traces to all of its sources.

part of traced

// Reads a text as a number: a JSON one, or a whole one with a plus sign or leading zeros. A number
// is left as it is.
pub fn Value.to_number(self) -> Value fails Error {
  claim if succeeds { identical(result, self) or result.stands_for(self) }

  if @content is :number(_) { return self }
  text = @text()
  number = json.Number.of(text)
    else whole_number(text)
    else fail Error { problem: :not_a_number, locations: @locations() }

  computed(:number(number), [self])
}

// This doesn't go by way of an Int, since a JSON number has no largest size.
fn whole_number(text: Str) -> json.Number? {
  digits = text.strip_prefix("+") else text.strip_prefix("-") else text
  if digits.is_empty() or not digits.bytes.all(byte => byte.is_digit()) { return none }
  start = digits.bytes.find_where(byte => byte != '0') else return json.Number.from_int(0)
  sign = if text.starts_with("-") { "-" } else { "" }
  json.Number.of("{sign}{digits[start..]}")
}

// Returns what your own code worked out from some values. There's no telling which part is due to
// which, so every part of the result traces to all of them.
pub fn computed(tree: json.Tree, sources: [Value]) -> Value {
  claim result.stands_for(list(sources))

  var collector = Collector.new()
  for done, source in sources {
    invariant every origin: Origin {
      collector.cites(origin) == any i in 0..done { sources[i].cites(origin) }
    }

    invariant every carried: Origins {
      collector.carries(carried) == any i in 0..done { sources[i].carries(carried) }
    }

    source.collect(edit collector)
  }

  spec all = list(sources)
  prove every origin: Origin { collector.cites(origin) == all.cites(origin) }
  prove every carried: Origins { not collector.carries(carried) or all.carries(carried) }

  origins = collector.finish()
  prove if all.has_distinct_digests() {
    sums_up(kept => origins.cites(kept), origin => all.cites(origin))
  }

  due_to(tree, origins)
}
