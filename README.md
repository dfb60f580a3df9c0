# traced
Records where each value came from as a document is reshaped, so that an error in the final form can point at the original input, down to a range within a text.

Add it to a Stet project with `stet add DIR local/traced`, where DIR is this folder. Then:

```stet
import local/traced

fn main() {
  typed = `{"name": "Ann Lee", "tags": "tea, , cofee"}`
  guest = traced
    .read_json("guest.json", typed)
    .split_field("name", " ", into: ["first", "last"])
    .rename("tags", "drinks")
    .update("drinks", drinks => {
      drinks
        .split(",")
        .map(drink => drink.trim())
        .filter(drink => not drink.text().is_empty())
        .sort_by(drink => drink.text())
    })
    .with_default("country", traced.constant_text("NZ"))

  Console.print(guest.tree().json())

  // Say that a validator objects to these paths of the result.
  for path in ["drinks[0]", "last", "country"] {
    Console.print("{path}: {guest.locate(path).map(location => "{location}").join(", ")}")
  }
}
```
```
{"drinks":["cofee","tea"],"first":"Ann","last":"Lee","country":"NZ"}
drinks[0]: guest.json:1:37: tags
last: guest.json:1:15: name
country:
```
demo/main.stet is a longer program, with a validator.

## The calls
Each operation returns a new `Value`, or fails with a `traced.Error` that has a `problem` and the input's `locations`.

| To | Call |
|-|-|
| Start from an input | `read_json(name, text)`, `read_text(name, text)`, or `input(name, tree)` for a `json.Tree` that you made from a form or another format |
| Supply a constant | `constant(tree)`, `constant_text(text)` |
| Build from other values | `list(items)`, `record(members)`, `computed(tree, sources)` |
| Reshape a record | `rename`, `put`, `with_default`, `remove`, `split_field`, `join_fields` |
| Reshape a list | `map`, `filter`, `sort_by`, `reverse`, `flatten`, `join` |
| Reshape a text | `split`, `slice`, `trim`, `replace`, `map_chars`, `to_number` |
| Reshape something nested | `update(path, reshape)` |
| Read a value | `at(path)`, `field`, `has`, `fields`, `items`, `text`, `number`, `bool`, `kind` |
| Get the result | `tree()`, or `decode<T>()`, which validates it by T's rules and fails at the input |
| Trace an error | `locate(path)`, `locate_range(path, start, end)`, `locate_nearest(path)` for a value that may be missing, `locations()`, `error(message)` |

A path is written `guests[2].name`, or `prices["1.5 kg"]` for a name with a dot, a bracket or a quote in it. The empty path is the whole value, and `format_path` writes one from its steps. Offsets count bytes of UTF-8.

A `Location` has the `input`'s name and a `path` in it. For a text it has an `excerpt`, and a `range` if only part of the text is meant. After `read_json` or `read_text` it has a `region` too: a line, a column and the bytes in the file, with escapes allowed for.

## What traces where
| The value | Its locations |
|-|-|
| Renamed, moved, filtered or sorted | Those that it had before |
| A joined text | All its parts, even empty ones. A range of it traces only to the parts in that range |
| A piece of a text | Its own stretch, or if it's empty, the place where it is |
| A constant, a default, a separator or a replacement | None |
| A list or a record | The input that it was, if any, and whatever is in it from elsewhere |
| Left empty by `filter`, `trim` or `replace` | Everything that was there |
| From `computed` or `to_number` | Every part of it traces to all of its sources, so split first and compute last |

## What's proved
These are about the origins that values carry.
- Slicing and splitting give each byte the origin that it had in the whole text. The pieces of a split are in order, a separator's length apart, and reach the text's end.
- Joining one or more parts keeps each byte's origin and the origins of every part, even an empty one, and adds none. The separator's bytes have none.
- A stretch that's recorded as copied from an input has the very bytes that the input has there, after any operations.
- `rename` moves a field with its origins, leaves the other fields alone, and succeeds unless the field is missing or the name is taken.
- `reverse`, `filter` and `sort_by` move items whole, with their origins. The last two are proved for the closures that proved.stet, the demo and test/large.stet give them.
- `locate` finds nothing anywhere in a value from `constant` or `constant_text`.

Turning origins into locations is only tested: collecting and merging them, paths, lines, columns and escapes. So are the other operations, where `split` finds its separators, and the origins of empty pieces. Generated series of text and list operations are compared with a model in which each character carries its own origin. test/large.stet reshapes and locates 100,000 records or pieces, which takes under a second each.

It's checked at run time that `split_field` is given at least one name, and that indexes inside the package are in range. `read_json` reads up to 10,000 levels, as std's parser does.
