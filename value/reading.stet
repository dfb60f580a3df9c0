// The four ways to start from an input. Those that read a file's text give locations that have
// lines and columns too.

part of traced

// Starts tracing a document. Its locations will have this name, such as a file's or a form's.
pub fn input(name: Str, tree: json.Tree) -> Value {
  claim result.is_typed_at(name, [])

  trace_input(name, tree, none)
}

// Starts tracing a whole file as one text, for you to split. A byte order mark at its very start
// isn't part of that text, though a region's bytes still count it.
pub fn read_text(name: Str, text: Str) -> Value {
  claim result.is_typed_at(name, [])
  claim result.text() == if text.starts_with("\u{feff}") { text[3..] } else { text }

  start = content_start(text)
  trace_input(name, json.from_text(text[start..]), Source.of_text(text, start))
}

// This is as deep as std's parser can go.
const max_json_depth = 10_000

// Starts tracing a JSON text. A repeated name is refused, since one of its values would be lost.
pub fn read_json(name: Str, text: Str) -> Value fails Error {
  claim if succeeds { result.is_typed_at(name, []) }

  // std doesn't say where a repeated name is, so those are left to json_spans.
  options = json.Options { max_depth: max_json_depth, allow_duplicates: true }
  tree = json.parse_with(text, options).tree() catch e {
    range = e.offset.map(at => Range { start: at, end: at })
    fail unreadable(name, text, range, :not_json("{e.reason}"))
  }

  spans = json_spans.find(text) catch e {
    fail unreadable(name, text, e.range, :name_taken(e.name))
  }

  trace_input(name, tree, Source.new(text, spans))
}

// Starts tracing a spreadsheet's CSV export, as a list of rows in which every cell is a text. Each
// row after the header is a record with the header's names, or with no header, a list of its cells.
// A repeated name is refused, as is a cell that has a text but no name, since a cell would be lost.
pub fn read_csv(
  name: Str,
  text: Str,
  separator: Separator = :comma,
  has_header: Bool = true,
) -> Value fails Error {
  claim if succeeds { result.is_typed_at(name, []) }

  cells = Sheet.read(text, separator, has_header) catch e {
    fail unreadable(name, text, e.range, :not_csv(e.fault))
  }

  tree = cells.tree()
  trace_input(name, tree, Source.new(text, cells.into_spans()))
}

fn unreadable(name: Str, text: Str, range: Range?, take problem: Problem) -> Error {
  region = range.map(part => Source.new(text, []).region(part))
  Error { problem, locations: [Location { input: name, path: [], region }] }
}

fn trace_input(name: Str, tree: json.Tree, take source: Source?) -> Value {
  claim result.is_typed_at(name, [])
  claim if tree is :text(text) { result.text() == text }

  var next_node: Size = 0
  trace_nodes(Frozen.of(Input.of_tree(name, tree, source)), tree, edit next_node)
}

// This visits the values in the order that Input numbers them.
fn trace_nodes(input: Frozen<Input>, tree: json.Tree, edit next_node: Size) -> Value {
  proved require input.describes(next_node, tree)

  claim next_node == old next_node + count(tree)
  claim result.is_typed_at(input.name, Place { node: old next_node, input }.steps())
  claim if tree is :text(text) { result.text() == text }

  place = Place { node: next_node, input }
  next_node += 1
  content: Content = match tree {
    :null => :null
    :bool(flag) => :bool(flag)
    :number(number) => :number(number)
    :text(_) => return Value.of_text(Marked.of_input(place))
    :list(items) => {
      var traced = List<Value>()
      for index, item in items {
        invariant traced.size == index and next_node == child_at(place.node, items, index)
        invariant every i, done in traced {
          done.is_typed_at(input.name, place.steps() + [:item(i)])
        }

        // The next node is this child's, so its path is this one's and a step more.
        proof steps_of_child(place, tree, Place { node: next_node, input }, index)
        traced.push(trace_nodes(input, item, edit next_node))
      }

      :list(traced)
    }
    :object(fields) => {
      var traced = List<Value>(), nodes = List<Size?>()
      for index, field in fields.values {
        invariant traced.size == index and next_node == child_at(place.node, fields.values, index)
        invariant every i, done in traced {
          done.is_typed_at(input.name, place.steps() + [:field(fields.names[i])])
        }

        // The next node is this child's, so its path is this one's and a step more.
        proof steps_of_child(place, tree, Place { node: next_node, input }, index)
        nodes.push(next_node)
        traced.push(trace_nodes(input, field, edit next_node))
      }

      :record(Fields.of_input(named_as(fields, traced), input, nodes))
    }
  }

  Value { content, origins: Origins.of([Origin { range: none, place }]) }
}
