// From a path in the result to locations in the input.

part of traced

// Returns the input locations that are responsible for the value at a path, sorted by the input's
// name and then in its own order. There are none for a constant.
pub fn Value.locate(self, path: Str) -> List<Location> fails Error {
  claim succeeds == @leads_somewhere(path)
  claim if succeeds {
    result == @at(path).locations() and @at(path).traces_to(result)
  }

  claim if succeeds and (@is_constant() or @at(path).is_constant()) { result.is_empty() }

  @at(path).locations()
}

// The same, for the bytes from `start` up to `end` of the text at a path.
pub fn Value.locate_range(self, path: Str, start: Int, end: Int) -> List<Location> fails Error {
  claim succeeds == (@at(path) returns text and text.slice(start, end) returns _)
  claim if succeeds { result == @at(path).slice(start, end).locations() }
  claim if succeeds { @at(path).slice(start, end).traces_to(result) }

  @at(path).slice(start, end).locations()
}

// Like `locate`, but for an error such as "is required", whose path may lead nowhere. It then
// returns the locations of the last value on the way.
pub fn Value.locate_nearest(self, path: Str) -> List<Location> fails Error {
  @locate(path) catch e {
    if e.problem is :bad_path(_) { fail e }
    e.locations
  }
}

// Returns the input locations that are responsible for this value and everything in it.
pub fn Value.locations(self) -> List<Location> {
  claim if @is_constant() { result.is_empty() }
  claim @traces_to(result)

  @all_origins().locations()
}

fn Value.all_origins(self) -> Origins {
  claim if @is_constant() { result.is_empty() }
  claim if @has_distinct_digests() {
    sums_up(kept => result.cites(kept), origin => @cites(origin))
  }

  var collector = Collector.new()
  @collect(edit collector)
  collector.finish()
}

fn Value.collect(self, edit collector: Collector) {
  claim if @is_constant() { collector.is_empty() == (old collector).is_empty() }
  claim every origin: Origin {
    collector.cites(origin) == ((old collector).cites(origin) or @cites(origin))
  }

  claim every list: Origins {
    collector.carries(list) == ((old collector).carries(list) or @carries(list))
  }

  collector.add_all(@origins)
  spec before = collector
  match @content {
    :null | :bool(_) | :number(_) => {}
    :text(marked) => marked.collect(edit collector)
    :list(items) => for item in items { item.collect(edit collector) }
    :record(fields) => for _, field in fields.by_name {
      invariant every origin: Origin {
        collector.cites(origin)
          == (before.cites(origin)
            or any name, done in fields.by_name { not _rest.has(name) and done.cites(origin) })
      }

      invariant every list: Origins {
        collector.carries(list)
          == (before.carries(list)
            or any name, done in fields.by_name { not _rest.has(name) and done.carries(list) })
      }

      field.collect(edit collector)
    }
  }
}

// Whether the locations report every origin of this value and of all that's in it, and no other.
// It says nothing if two of the value's digests collide. It's only for claims.
pub spec fn Value.traces_to(self, locations: [Location]) -> Bool {
  not @has_distinct_digests() or reports(locations, origin => @cites(origin))
}
