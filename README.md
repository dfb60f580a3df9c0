# traced
This is a Stet package for telling a person where their mistake is, in the file or the form that they typed.

A program often reshapes its input before it validates it. It renames and splits fields, and filters and sorts rows. An error about the result then means little to the person who typed the original. This package does the reshaping for you, and keeps track of where each value came from, down to a range within a text. So an error in the result can point back at the input.

## Reading, reshaping and validating
Add the package to a Stet project with `stet add DIR local/traced`, where DIR is this folder. Then save this program as src/main.stet, and run it with `stet run src/main.stet`.

```stet
import json { Json }
import local/traced { Value }

// These types say what a valid guest is.
type Age = Int where 0 <= it <= 150
type Drink = Text where it is "tea" | "coffee" | "juice", "isn't on the menu"
data Guest is Json { first: Text, last: Text, age: Age, drinks: List<Drink>, country: Text }

fn reshape(take row: Value) -> Value {
  row
    .with_plain_names()
    .split_field("full_name", " ", into: ["first", "last"])
    .update("age", age => age.to_number())
    .update("drinks", drinks => drinks.split(",").map(drink => drink.trim()))
    .with_default("country", traced.constant_text("NZ"))
}

fn read_guests(typed: Str) -> List<Guest> {
  traced
    .read_csv("guests.csv", typed)
    .map(reshape)
    .sort_by(guest => guest.field("last").text())
    .decode<List<Guest>>()
}

fn main() {
  typed = """
    Full Name,Age,Drinks
    Zoe Young,41,tea
    Ann Lee,30,"juice, cofee"
    """

  guests = read_guests(typed) catch e {
    Console.print("{e}")
    for location in e.locations {
      if location.excerpt is some(excerpt) { Console.print("You typed: {excerpt}") }
    }

    return
  }

  Console.print("There are {guests.size} guests.")
}
```
```
guests.csv:3:20: [1].Drinks: isn't on the menu
You typed: cofee
```
`read_csv` gives a `Value`, which is a document that knows where each of its parts came from. `decode` validates the reshaped value by the rules of your type. By then Ann is the first guest, and the mistake is in the second of her `drinks`. But the error gives line 3 and column 20 of the file, and the column's name as it was typed.

Each place in the input that an error points at is a *location*. A value that the program supplies, such as "NZ", is a *constant*. It has no locations, so the person is never blamed for it.

### With a validator of your own
Give the validator the plain result, from `tree()`. Then give the path of each of its errors to `locate`.

```stet
import local/traced

fn main() {
  typed = `{"name": "Ann Lee", "tags": "tea, , cofee"}`
  guest = traced
    .read_json("guest.json", typed)
    .split_field("name", " ", into: ["first", "last"])
    .rename("tags", "drinks")
    .update("drinks", drinks => {
      drinks
        .split(",")
        .map(drink => drink.trim())
        .filter(drink => not drink.text().is_empty())
        .sort_by(drink => drink.text())
    })
    .with_default("country", traced.constant_text("NZ"))

  Console.print(guest.tree().json())

  // Say that a validator objects to these paths of the result.
  for path in ["drinks[0]", "last", "country"] {
    Console.print("{path}: {guest.locate(path).map(location => "{location}").join(", ")}")
  }
}
```
```
{"drinks":["cofee","tea"],"first":"Ann","last":"Lee","country":"NZ"}
drinks[0]: guest.json:1:37: tags
last: guest.json:1:15: name
country:
```
demo/main.stet is a longer program, with a validator.

## The calls
Each operation returns a new `Value`, or fails with a `traced.Error` that has a `problem` and the input's `locations`.

| To | Call |
|-|-|
| Start from an input | `read_json(name, text)`, `read_csv(name, text)`, `read_text(name, text)`, or `input(name, tree)` for a `json.Tree` that you made from a form or another format |
| Supply a constant | `constant(tree)`, `constant_text(text)` |
| Build from other values | `list(items)`, `record(members)`, `computed(tree, sources)` |
| Reshape a record | `rename`, `with_plain_names`, `put`, `with_default`, `remove`, `split_field`, `join_fields` |
| Reshape a list | `map`, `filter`, `sort_by`, `reverse`, `flatten`, `join` |
| Reshape a text | `split`, `slice`, `trim`, `replace`, `map_chars`, `to_number` |
| Reshape something nested | `update(path, reshape)` |
| Read a value | `at(path)`, `field`, `has`, `fields`, `items`, `text`, `number`, `bool`, `kind` |
| Get the result | `tree()`, or `decode<T>()`, which validates it by T's rules and fails at the input |
| Trace an error | `locate(path)`, `locate_range(path, start, end)`, `locate_nearest(path)` for a value that may be missing, `locations()`, `error(message)` |

A path is written `guests[2].name`, or `prices["1.5 kg"]` for a name with a dot, a bracket or a quote in it. The empty path is the whole value, and `format_path` writes one from its steps. Offsets count bytes of UTF-8.

A `Location` has the `input`'s name and a `path` in it. For a text it has an `excerpt`, and a `range` if only part of the text is meant. After `read_json`, `read_csv` or `read_text` it has a `region` too: a line, a column and the bytes in the file, with escapes and quoting allowed for.

`read_text`, `read_json` and `read_csv` leave one byte order mark at the very start of a file out of the value. A `range` and an `excerpt` don't count it, but a `region`'s bytes do, so the text begins at byte 3, line 1, column 1. Any other U+FEFF is an ordinary character.

`read_json` reads up to 10,000 levels, as std's parser does.

### Catching a closure's failure
`catch e` doesn't compile straight after `map`, `filter`, `sort_by` or `update` if the closure can fail with a `traced.Error`, since the call can fail with one of its own too. Move the call into a function, and catch that, as the first example does with `read_guests`.

## Reading CSV
```stet
import local/traced

fn read_orders(typed: Str) -> traced.Value {
  traced
    .read_csv("orders.csv", typed)
    .sort_by(row => row.field("name").text())
    .map(row => row.update("qty", qty => qty.to_number()))
}

fn main() {
  orders = read_orders("name,qty\r\n\"Lee, Bob\",x\r\nAnn,3\r\n") catch e {
    Console.print("{e}")
    return
  }

  Console.print(orders.tree().json())
}
```
```
orders.csv:2:12: [0].qty: must be a number
```
`read_csv(name, text, separator: :comma, has_header: true)` gives a list of rows. The separator may also be `:semicolon` or `:tab`.

- Each row after the header is a record with the header's names, in order. With `has_header: false`, each row is a list of all its cells. No rows, or only a header, is an empty list.
- Every cell is a text, neither trimmed nor converted. One that begins with a quote runs to its closing quote. Inside it, two quotes stand for one, and all else is kept. A cell that has only spaces or tabs before a quote is refused, since the file can't settle what was meant. Any other quote is ordinary.
- A row ends at a line feed, with or without a carriage return before it, or at the file's end.
- Outside quotes, an empty line is skipped, even before the header. One limit follows: **in a one-column file, an empty cell must be written `""`**, or its row is skipped.
- A row that's shorter than the header lacks the remaining fields. A cell has no name if it's beyond the header's end or under an empty name, and is then left out if it's empty.

A path counts rows from 0, without the header or skipped lines: `[2].qty`, or `[2][1]` with no header. A `range` and an `excerpt` are in the cell's text, and a `region` is in the file. A whole cell's region has any quotes around it, and a part's is just what was typed for it, with both of a doubled quote. A row's region leaves out its line ending, and the list's is the whole file, less a byte order mark.

A file is refused at its first bad cell, for the first of these that applies to that cell. The error's problem is `:not_csv(fault)`, and it has one location, with an empty path.

| The `CsvFault` | Its region |
|-|-|
| `:space_before_quote` | A quote that has only spaces or tabs before it in its cell |
| `:unclosed_quote` | The opening quote |
| `:lone_carriage_return` | A carriage return outside quotes, with no line feed next |
| `:text_after_quote` | The character after a closing quote, if it isn't a separator or the row's end |
| `:repeated_name(name)` | The header's second cell with that name, unless the name is empty |
| `:unnamed_cell` | A cell that has no name and isn't empty |

## Plain names
Reading CSV or JSON gives the names as they were typed. `with_plain_names()` gives all of a record's fields plain names, so that `Unit Price`, `unit-price` and ` unit_price` are each `unit_price`. For a list of rows, write `rows.map(row => row.with_plain_names())`.

- Each run of whitespace, hyphens (`-`) and underscores becomes one underscore, or is dropped if it's at either end. Whitespace is what `trim` takes for it, which includes a no-break space.
- Every other character is kept, each in its lower case if it has one. So `No. (€)` becomes `no._(€)`, and `firstName` becomes `firstname`.
- A name that would be left empty, such as ` - `, stays as it was.

The fields keep their order, and their values don't change, nor do the names of records inside them. An error still has the name that was typed, as in `o.csv:2:9: [0].Unit Price: must be a number`. A second step changes nothing.

Anything but a record is refused. So is a record in which two fields would get the same name, since one would be lost. That problem is `:name_taken(name)`, and it points at the earlier field. Run the step before `with_default("qty", …)`, which would otherwise add a second field beside `Qty`.

## Validating
`decode<T>()` fails at the first rule of T that's broken. The error has places in the input, as in `p.json:1:9: tags: must have at most 2 items`. If the program supplied what's wrong, it has no locations, and gives the path in the result instead, as in `"stock.box": must be at least 0`.

- Too many items are blamed on the whole list or set, or on the record whose rule they break. An item's own error points at that item.
- A map's bad key is blamed on its name, and not on wherever its value came from. See the table below.
- A missing field is blamed on the record that lacks it.

Give a rule on a map's keys a message, as in `where it == it.lower_ascii(), "must be in lower case"`, unless it's a plain range. Otherwise std says only "isn't valid", and `decode` has to tell a bad key from a bad value by trying other values. It may then take a bad value for a bad key, if that's a `Char`, a `json.Number` or any JSON whose own rule has no message either.

## What traces where
A value *traces to* the locations that an error in it would point at. A *stretch* is a run of bytes in a text, and a *piece* is one of the texts that a split gives. The *parts* of a joined text are the values that were joined. An *empty part* is one that was an empty text, such as a first name that was left blank. It adds no bytes to the joined text, but it may be the very mistake, so the text still points at it.

| The value | Its locations |
|-|-|
| Renamed, moved, filtered or sorted | Those that it had before |
| A joined text | All its parts, even empty ones. A shorter range of it traces only to the parts in that range |
| A piece of a text | Its own stretch, or if it's empty, the place where it is |
| From `trim` or `replace` | The stretches that are kept, and every empty part that the text had |
| A constant, a default, a separator or a replacement | None |
| A list or a record | The input that it was, if any, and whatever is in it from elsewhere |
| Left empty by `filter`, `trim` or `replace` | Everything that was there. If a text had only constants left, the places where they meet what was typed |
| From `computed` or `to_number` | Every part of it traces to all of its sources, so split first and compute last |
| A name that was typed, if `decode` refuses it as a map's key | The field that was typed, whatever its value now is, and also once the name is made plain. For a name in a CSV header, that's the row's cell |
| A name that the program gave, by renaming, adding a field or building a record | None |

A name is given as a plain text, so one limit follows: **a name that the program took from a cell's text is a constant too**, and a bad one has no location. Check such a text before you make it a name, and report it with `error`.

An empty part keeps its position if it's in what `trim` or `replace` keeps, or at an edge of that. Otherwise it's *cut off*: it belongs to the whole text, and has no position in it. So joining "" and "Lee" with a space and trimming points at both, and so does a range, a slice or a piece that's all of "Lee", but no shorter one. It stays with the whole through any later `trim`, `replace`, `map_chars` or join. One limit follows: after a join it belongs to the whole joined text, and to no shorter range or piece of that, not even the "Lee" of "Dr Lee". So validate such a text before you join it to another.

## Costs
- The parts of a computed value share one list of origins, but a value that adds another source gets a copy. So if each of n rows is computed from itself and a total of all the rows, time and memory grow with n squared, and 4,000 rows take a few seconds.
- A running total through `computed` also takes time that grows with the square of the rows: about half a minute for 16,000. So add up plain numbers, and call `computed` once.
- So does locating each line of a computed text, since each line's excerpt is all of the source. Split first.
- Changing the case of a 9 MB text with `map_chars` takes about 2 GB.
- A failed lookup in a record that the program built points at everything in that record, and takes time for all of it. So ask `has` first whether the field is there.
- `rename`, `with_plain_names` and `remove` take time for each field of the record.
- Each CSV record has its own copy of its names, so a file costs about what the same records would in JSON, even if long names make that far larger.
- A text carries the parts that were cut off from it, so joining or tidying all of it takes time for each of those, however short it is.

## What's proved
Stet's prover shows that a claim holds for every input, where a test tries only some. The proofs here are about a value's *origins*, which are the input, the path and the stretch of text that it points at. In short, they show this:

- A value that's been read points at its own path in the input, and still does after it's renamed, filtered or sorted.
- A joined text points at all of its parts, and a piece points at its own stretch.
- A constant value points at nothing.
- Renaming, splitting or joining fields never overwrites another field.
- `locate` reports all of a value's origins, and no others.
- The CSV reader passes over no cell, and puts each that isn't empty in its own row and column.

Lines and columns are only tested, and so are `update` and `decode`. So in the first example, it's proved that splitting and trimming leave "cofee" pointing at the right stretch of its cell. It's only tested that `update` puts that value in the result, that `decode` picks it, and that the stretch is at line 3 and column 20.

The next three sections give the exact statements, the limits that apply to them, and all that's only tested. The claims are in proved.stet and beside each function.

### The exact statements
**Reading and locating**
- Each value from `input`, `read_json`, `read_csv` or `read_text` points at its own path, and at nothing outside it.
- `read_text` gives the file's whole text, less one byte order mark at its start.
- `locate` succeeds just when its path leads to a value. It then reports every origin of that value and of all that's in it, and no other. Each location has the right input, path, range and excerpt.
- `locations` reports the same of a whole value, and `locate_range` of a range of a text.
- `field` blames a missing field on the record's own origins, if it has any.

**The CSV reader**

These are about the reader in core/sheet.stet, and not about the value that `read_csv` then builds from its cells.
- From where it starts reading, the reader passes over nothing but separators and line endings, and finds the cells in order. Each cell's text is what's written there, with its quoting undone.
- It never accepts a file in which a cell is written with only spaces or tabs before a quote.
- It puts each cell that isn't empty in its own row, under its own column's name or number.
- The bytes that it gives for a cell, or for any range of one, hold exactly that text with the cell's quoting.

**Lists**
- `reverse`, `filter`, `sort_by` and `flatten` move items whole, with their origins.
- They and `map` keep the list's own origins. `flatten` adds those of the inner lists, and a list that `filter` empties traces to all that was there.
- `filter` keeps the right items, if its closure can't fail.

**Records**

These are about the fields' values, and not about which names count as typed.
- `rename` moves a value whole, with its origins.
- `rename`, `put`, `with_default`, `remove`, `split_field` and `join_fields` keep the record's own origins, and leave the fields that they don't name as they were.
- `rename`, `record`, `split_field` and `join_fields` never overwrite another field. They succeed if the new names are free and the fields that they need are there. For `split_field` and `join_fields`, that's proved when those fields are texts.
- `with_plain_names` succeeds just for a record in which no two fields have the same plain name. It keeps the record's own origins, and each field in its position, with its value and origins.
- Running it a second time succeeds and changes nothing.

**Texts**
- A join points at every part, even an empty one, and at nothing else. Each byte keeps its origin, and what was cut off from a part is cut off from the whole.
- `split` finds each separator, from the left. Each piece points at its own stretch and the empty parts in it or at its edges, or if it's empty, at the place where it is. In a text that's just as it was typed, that's the range between the separators.
- Only a piece or a slice that's all of the text points at what was cut off.
- `trim` and `replace` point at every empty part that the text had, and cut off just those that aren't in what they keep or at its edges. Beyond that they point only at the stretches that they keep, or if nothing is left, at what the table above says.
- `map_chars` keeps every empty part too. What was cut off stays so through `trim`, `replace` and `map_chars`.
- `slice`, `split`, `trim` and `replace` give each byte that they keep the origin that it had. An empty piece that's later split off between or beside those bytes is still found, except in a slice with nothing typed inside it.
- A stretch that's recorded as copied from an input has the very bytes that the input has there, after any operations.
- A value from `computed` or `to_number`, taken as a whole, traces to all of its sources and to nothing else.

**Constants**
- `locate` finds nothing at or inside a value from `constant` or `constant_text`, even if it's a default in a record that was typed.
- In the result of `join` or `replace`, `locate_range` finds nothing within a separator or a replacement. The exceptions are an empty range and the whole text, which are also blamed on what they touch.

### Where the proofs stop
- Inputs, and long lists of origins, are told apart by SHA-256 digests. What's said above of locations assumes that no two different ones in a value have the same digest. The proofs about constants don't need this.
- The proof that a second `with_plain_names` changes nothing assumes two facts about each character that a plain name keeps. Its lower case is kept too, and lowering that again changes nothing. A test tries both on every such character.
- `map`, `filter`, `sort_by` and `map_chars` are proved only for the closures that proved.stet, the demo and test/large.stet give them, and not for yours.
- The proofs are about calls that return, and don't rule out a panic. It's checked at run time that `split_field` is given at least one name, and that indexes inside the package are in range.

## What's only tested
It's only tested that a call succeeds, unless a statement above says when it does. The same goes for each of these.

**Reading**
- The values that are read are the ones in the input, apart from what's said above of `read_text` and the CSV reader.
- `read_json` and `read_csv` accept the right files, and tell the right fault in the others. That includes accepting a CSV quote that isn't after only spaces or tabs.
- The CSV reader starts at the top, after any byte order mark, takes the first row for the header and skips empty lines.
- `read_csv` gives the reader's rows and texts, each with its own cell's region. Its rows and fields are in order, and each record has the right empty cells.

**Locating and validating**
- A region has the right bytes, line and column, with or without escapes or a byte order mark, beyond what's said above of the CSV reader.
- A path is read and written as described.
- Locations are sorted, and are as few as they can be.
- Enough goes into a digest to tell inputs, and lists of origins, apart.
- `decode`, `locate_nearest` and `tree` do as described, and errors other than that of `field` have the right locations.

**Lists and records**
- `update` does as described, `map` gives what its closure makes of each item, and `sort_by` gives the right order.
- `filter` keeps the right items if its closure can fail, as one that calls `field` or `text` can.
- The right names count as typed, and they point at the right fields.
- Each name gets the right plain name.
- The fields that `split_field` has no piece for are empty, and trace to the whole text.

**Texts**
- `trim` takes the right characters for whitespace, and `replace` leaves the right text between its replacements.
- An empty range in the result of a join or `replace` points at nothing more than its place.
- `map_chars` gives the right characters, and they and the places between them have the right origins.
- `to_number` accepts the right texts, and gives the right number.
- Each part of a computed value traces to all of its sources.

### How it's tested
- Generated series of text and list operations are compared with a model in which each character and each empty part carries its own origin, and have to give exactly its locations.
- Generated series of record operations are compared with a model of whose each name is, and `decode` is tried on generated lists and paths.
- `read_csv` is compared with a slow reader. That's done on generated exports, and on every file of up to six characters from é, a comma, a quote, a carriage return and a line feed, or of up to five with a space and a tab in place of the line feed.
- Plain names are compared with a slow version of the rule, on generated names, on every name of up to five characters from a six-character alphabet, and with each Unicode character.
- test/large.stet reshapes and locates 100,000 records, CSV rows or columns, plain names, pieces or empty parts, and has `decode` refuse as many. Each of those takes up to about a second.

To check it all yourself, run `stet prove --thorough` and then `stet test --thorough --scripts` in this folder.
