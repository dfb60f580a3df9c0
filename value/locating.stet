// From a path in the result to locations in the input.

part of traced

// Writes a path as the other functions take it, with quotes around any name that needs them.
pub fn format_path(steps: [Step]) -> Text { path.format(steps) }

fn parse_path(written: Str) -> List<Step> fails Error {
  path.parse(written) else fail Error { problem: :bad_path(written), locations: [] }
}

// Returns the value at a path such as guests[2].name or prices["1.5 kg"]. The empty path is self.
pub fn Value.at(self, path: Str) -> read Value fails Error {
  from self

  claim if succeeds and @is_constant() { result.is_constant() }

  var value: read Value = self
  for step in parse_path(path) { value = value.child(step) else fail value.lacks(step) }
  value
}

fn Value.child(self, step: Step) -> read Value? {
  from self

  match step {
    :field(name) => if @content is :record(fields) { fields.get(name) } else { none }
    :item(index) => if @content is :list(items) { items.get(index) } else { none }
  }
}

// Returns the input locations that are responsible for the value at a path, sorted by the input's
// name and then in its own order. There are none for a constant.
pub fn Value.locate(self, path: Str) -> List<Location> fails Error {
  claim if succeeds and @is_constant() { result.is_empty() }

  @at(path).locations()
}

// The same, for the bytes from `start` up to `end` of the text at a path.
pub fn Value.locate_range(self, path: Str, start: Int, end: Int) -> List<Location> fails Error {
  @at(path).slice(start, end).locations()
}

// Like `locate`, but for an error such as "is required", whose path may lead nowhere. It then
// returns the locations of the last value on the way.
pub fn Value.locate_nearest(self, path: Str) -> List<Location> fails Error {
  @locate(path) catch e {
    if e.problem is :bad_path(_) { fail e }
    e.locations
  }
}

// Returns the input locations that are responsible for this value and everything in it.
pub fn Value.locations(self) -> List<Location> {
  claim if @is_constant() { result.is_empty() }

  locations_of(@all_origins())
}

fn locations_of(origins: Origins) -> List<Location> {
  origins.list.map(origin => origin.location())
}

fn Value.all_origins(self) -> Origins {
  claim if @is_constant() { result.is_empty() }
  claim if @has_distinct_digests() { sums_up(result.list.value, origin => @cites(origin)) }

  var collector = Collector.new()
  @collect(edit collector)
  collector.finish()
}

fn Value.collect(self, edit collector: Collector) {
  claim if @is_constant() { collector.is_empty() == (old collector).is_empty() }
  claim every origin: Origin {
    collector.cites(origin) == ((old collector).cites(origin) or @cites(origin))
  }

  claim every list: Origins {
    collector.carries(list) == ((old collector).carries(list) or @carries(list))
  }

  collector.add_all(@origins)
  spec before = collector
  match @content {
    :null | :bool(_) | :number(_) => {}
    :text(marked) => marked.collect(edit collector)
    :list(items) => for item in items { item.collect(edit collector) }
    :record(fields) => for _, field in fields {
      invariant every origin: Origin {
        collector.cites(origin)
          == (before.cites(origin)
            or any name, done in fields { not _rest.has(name) and done.cites(origin) })
      }

      invariant every list: Origins {
        collector.carries(list)
          == (before.carries(list)
            or any name, done in fields { not _rest.has(name) and done.carries(list) })
      }

      field.collect(edit collector)
    }
  }
}
