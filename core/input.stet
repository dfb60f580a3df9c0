// An original document, as a table of its values.
//
// The values are numbered in the order that they're written, so a list or a record is followed at
// once by everything inside it. Origins refer to a value by that number.

import json
import sha256

import ./path { Step }
import ./source { Source }

// The digest identifies the input, even if another was given the same name.
pub type Input {
  pub readonly name: Text,
  pub readonly digest: [u8; 32],
  nodes: List<Node>,
  pub readonly source: Source?,
}
  claim every node in 0..@nodes.size { is_nested(@nodes, node) }
  claim every node in 0..@nodes.size {
    not (@nodes[node].parent is some(link) and link.node >= node)
  }

// `end` is the number of the first value that comes after this one and isn't inside it.
type Node { parent: Link?, end: Size, text: Text? }
type Link { node: Size, step: Step }

// One value of an input.
pub data Place { node: Size, input: Frozen<Input> }

pub fn Input.of_tree(name: Str, tree: json.Tree, take source: Source? = none) -> Input {
  claim result.name == name and result.describes(0, tree)

  var nodes = List<Node>()
  add_nodes(edit nodes, tree, none)

  var hash = sha256.Sha256.new()
  hash.add(json.quote(name))
  hash.add(tree.json())
  if source is some(written) {
    hash.add("\n")  // The JSON has no line break, so this shows where it ends.
    hash.add(written.bytes())
  }

  Input { name, digest: hash.digest(), nodes, source }
}

fn add_nodes(edit nodes: List<Node>, tree: json.Tree, take parent: Link?) {
  claim nodes.size > old nodes.size and nodes[old nodes.size].parent == old parent
  claim every earlier in 0..old nodes.size { nodes[earlier] == (old nodes)[earlier] }
  claim every added in old nodes.size..nodes.size { is_nested(nodes, added) }
  claim nodes[old nodes.size].end == nodes.size
  claim nodes.size == old nodes.size + count(tree) and describes(nodes, old nodes.size, tree)

  node = nodes.size
  nodes.push(Node { parent, end: node + 1, text: tree.as_text() })
  if tree is :list(items) {
    for index, item in items {
      invariant nodes.size == child_at(node, items, index)
      invariant every i in 0..index {
        has_child(nodes, node, items, i, :item(i))
          and describes(nodes, child_at(node, items, i), items[i])
      }

      spec before = nodes
      add_nodes(edit nodes, item, Link { node, step: :item(index) })
      prove every i in 0..index { describes(nodes, child_at(node, items, i), items[i]) } by {
        still_describes(before, nodes, child_at(node, items, i), items[i])
      }
    }
  } else if tree is :object(fields) {
    for index, name in fields.names {
      invariant nodes.size == child_at(node, fields.values, index)
      invariant every i in 0..index {
        has_child(nodes, node, fields.values, i, :field(fields.names[i]))
          and describes(nodes, child_at(node, fields.values, i), fields.values[i])
      }

      add_nodes(edit nodes, fields.values[index], Link { node, step: :field(name) })

      // Adding a field leaves the earlier ones as they were, just as adding an item does.
      prove every i in 0..index {
        describes(nodes, child_at(node, fields.values, i), fields.values[i])
      }
    }
  }

  nodes[node].end = nodes.size
}

pub fn Place.path(self) -> List<Step> {
  claim result == @steps()

  var steps = List<Step>(), node = @node
  while @input.nodes[node].parent is some(link) {
    invariant path_of(@input.nodes, node) + steps.reversed() == @steps()

    steps.push(link.step)
    node = link.node
  }

  steps.reverse()
  steps
}

// Returns none unless the value is a text.
pub fn Place.text(self) -> Str? {
  claim if result is some(text) { @typed() == text.bytes } else { @typed() is none }

  try @input.nodes[@node].text
}

// Whether `other` is this value, or is somewhere inside it.
pub fn Place.contains(self, other: Place) -> Bool {
  claim if result { @input.digest == other.input.digest }
  claim if result and @input == other.input { @steps().is_prefix_of(other.steps()) } by {
    path_of_inner(@input.nodes, @node, other.node)
  }

  @input.digest == other.input.digest and @node <= other.node < @input.nodes[@node].end
}

pub fn Place.is_same(self, other: Place) -> Bool {
  @input.digest == other.input.digest and @node == other.node
}

// Sorts by the input's name, and then in the order that the values are written.
pub fn Place.sort_key(self) -> (Str, [u8], Size) { (@input.name[..], @input.digest[..], @node) }

// The claims above are written in terms of these definitions, which are never compiled.

// Whether each value that's numbered within this one has its parent there too.
spec fn is_nested(nodes: [Node], node: Int) -> Bool {
  0 <= node < nodes.size
    and node < nodes[node].end <= nodes.size
    and every inner in node + 1..nodes[node].end {
      nodes[inner].parent is some(link) and node <= link.node < inner
    }
}

spec fn path_of(nodes: [Node], node: Int) -> [Step] {
  decreases node

  if 0 <= node < nodes.size and nodes[node].parent is some(link) and link.node < node {
    path_of(nodes, link.node) + [link.step]
  } else {
    []
  }
}

proof fn path_of_inner(nodes: [Node], outer: Int, inner: Int) {
  require is_nested(nodes, outer) and outer <= inner < nodes[outer].end
  decreases inner

  claim path_of(nodes, outer).is_prefix_of(path_of(nodes, inner))

  if inner > outer and nodes[inner].parent is some(link) { path_of_inner(nodes, outer, link.node) }
}

// The path from the top of the input to this value.
pub spec fn Place.steps(self) -> [Step] { path_of(@input.nodes, @node) }

// What was typed for this value, if it's a text.
pub spec fn Place.typed(self) -> [u8]? {
  if @node < @input.nodes.size and @input.nodes[@node].text is some(text) {
    text.bytes
  } else {
    none
  }
}

// Whether this value is a text that has a byte at an offset.
pub spec fn Place.has_byte(self, at: Int, byte: u8) -> Bool {
  @node < @input.nodes.size
    and @input.nodes[@node].text is some(text)
    and 0 <= at < text.size
    and text.bytes[at] == byte
}

// How many values there are in a tree, with the tree itself.
pub spec fn count(tree: json.Tree) -> Int {
  claim result >= 1

  match tree {
    :list(items) => 1 + items.sum(item => count(item))
    :object(fields) => 1 + fields.values.sum(field => count(field))
    else => 1
  }
}

// The number of a value's ith item or field.
pub spec fn child_at(node: Int, children: [json.Tree], i: Int) -> Int {
  require 0 <= i <= children.size

  claim result > node

  node + 1 + children[..i].sum(child => count(child))
}

spec fn has_child(nodes: [Node], node: Int, children: [json.Tree], i: Int, step: Step) -> Bool {
  require 0 <= i < children.size

  child = child_at(node, children, i)
  0 <= child < nodes.size
    and nodes[child].parent is some(link)
    and link.node == node
    and link.step == step
}

// Whether the values from this number on are those of the tree, each linked to its parent.
spec fn describes(nodes: [Node], node: Int, tree: json.Tree) -> Bool {
  0 <= node < nodes.size and match tree {
    :list(items) => every i, item in items {
      has_child(nodes, node, items, i, :item(i))
        and describes(nodes, child_at(node, items, i), item)
    }
    :object(fields) => every i, field in fields.values {
      has_child(nodes, node, fields.values, i, :field(fields.names[i]))
        and describes(nodes, child_at(node, fields.values, i), field)
    }
    :text(text) => nodes[node].text == text
    else => true
  }
}

pub spec fn Input.describes(self, node: Int, tree: json.Tree) -> Bool {
  describes(@nodes, node, tree)
}

// An item's or a field's path is its parent's, and one more step.
pub proof fn steps_of_child(parent: Place, tree: json.Tree, child: Place, i: Int) {
  require parent.input.describes(parent.node, tree) and child.input == parent.input

  claim if tree is :list(items)
      and 0 <= i < items.size
      and child.node == child_at(parent.node, items, i) {
    child.steps() == parent.steps() + [:item(i)]
  }

  claim if tree is :object(fields)
      and 0 <= i < fields.values.size
      and child.node == child_at(parent.node, fields.values, i) {
    child.steps() == parent.steps() + [:field(fields.names[i])]
  }
}

proof fn still_describes(before: [Node], nodes: [Node], node: Int, tree: json.Tree) {
  require describes(before, node, tree) and before.size <= nodes.size
  require every i, each in before {
    nodes[i].parent == each.parent and nodes[i].text == each.text
  }

  claim describes(nodes, node, tree)

  if tree is :list(items) {
    prove every i, item in items { describes(nodes, child_at(node, items, i), item) } by {
      still_describes(before, nodes, child_at(node, items, i), item)
    }
  }

  if tree is :object(fields) {
    prove every i, field in fields.values {
      describes(nodes, child_at(node, fields.values, i), field)
    } by {
      still_describes(before, nodes, child_at(node, fields.values, i), field)
    }
  }
}
