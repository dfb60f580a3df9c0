# Reviews

## 2027-01-07, at a55d137
I found one bug. I called the package from a separate program, and tried:
- 6,000 drawn CSV and JSON files, built in Python from known cells, with odd Unicode, quotes, escapes, byte order marks and each separator. They went through plain names, `reverse`, `map_chars`, `split` and `trim`. All 50,518 pieces had the right name, path, excerpt, bytes, line and column.
- `decode` with maps, sets, tuples, tagged and flattened variants, dates, decimals, and rules on lists and records.
- Odd numbers, half surrogates, 10,000 levels of JSON, the same file read twice, JSON inside a CSV cell, and the README's two examples.
- 26 workloads at 10,000 and 100,000 rows or fields, some with many ties. Each took under a second, apart from the computed text below. Making 100,000 names plain took 54 ms, and reading them took 89 ms.

### Bug: `decode` blames a list that's too long on one of its items, or on nothing
It happens when the list is two or more items over its limit.

```stet
type Tags = List<Text> where it.size <= 2
data Post is Json { tags: Tags }
```

Each input is read by `read_json("p.json", …)`, reshaped, and given to `decode<Post>()`.

| Input | Reshaping | What `decode` said |
|-|-|-|
| `{"tags":["a","b","c"]}` | None | `p.json:1:9: tags: must have at most 2 items`, which is right |
| `{"tags":["a","b","c","d"]}` | None | `p.json:1:22: tags[3]: must have at most 2 items` |
| `{"tags":["d","c","b","a"]}` | The tags are sorted by their text | `p.json:1:10: tags[0]: must have at most 2 items` |
| `{"tags":["a","b","c"]}` | The constant "new" is added last, by `list` and `flatten` | `"tags": must have at most 2 items`, with no locations |

**The right answer** is the first row's, in all four. The rule is about the list, and its error should point at what was typed for the list (NOTES.md, rule 1). In the second and third, the person is told that the text "d" has too many items. In the fourth, having no locations means that the input isn't responsible, though three typed tags break the rule by themselves.

A Set does the same, and so does a rule on the record, such as `where tags.size <= 2`. With CSV rows, the error lands on one person's valid row. I read `name\nDee\nAnn\nCy\nBob\nEve\n`, sorted it by name, put it in a record and decoded it with a limit of two guests. That gave `g.csv:2:1: [0]: at most two guests`, which is Dee's row.

### For the owner to decide
These follow README.md, NOTES.md or a test, but could hurt a user.

1. **Should a quote after a comma and a space open a quoted cell?** The ticket names exports with a space after each comma. `Name, City, Zip\nAnn, "Paris, TX"\n` is accepted, with the city ` "Paris` and the zip ` TX"`. It's only refused if the row runs past the header. And the header `"Name", "Qty"` gets the plain names `name` and `"qty"`, with its quotes, so `qty` is still missing.
2. **Should a blank line in a one-column file be a row?** `email\na@b\n\nc@d\n` gives two rows, so nobody is told that an address is missing.
3. **Should a cell that's replaced whole still be found?** After `replace(",", ".")` on the cell `,`, `to_number` fails with `must be a number` and no location. The same goes for `N/A` replaced by `none`.
4. **Should an empty part survive a second join and a split?** Join "" and "Lee", trim that, join it to "Dr" and split at the space. The piece "Lee" no longer points at the empty first name.
5. **Is a slow `computed` acceptable at these sizes?** A running total, `computed(sum, [total, cell])` for each row, took 1.7 s for 4,000 rows and 28 s for 16,000. And if a 3.7 MB text is passed through `computed` and then split, locating each of its 100,000 lines takes 103 s, since each excerpt is the whole file. README.md says to compute last, but not that it costs this.
6. **Should a message ever have a path in the result beside one in the input?** Take an untagged variant that's a Bool or a guest. Reversing `[true,{"name":"a"}]` and decoding it gives `f:1:7: [1]: "[0].age": is needed`, where `[0]` in the file is the `true`.

## 2027-01-07, at 431abe1
I found two bugs, both in `decode` of a type with a Map. The bug above is still there. I called the package from separate programs, and tried what that review doesn't list:
- About 90 refusals from `decode`, with rules on a Map's keys, stand-ins, two levels of tags, flattened Maps, defaults, constants and fields missing 120 records down.
- 17 broken JSON files, and every Unicode character in a name, in a path and at both ends of a `trim`.
- Eight tasks that share one value, 10,000 levels inside a task, and a `sort_by` key that fails.
- 100,000 calls of `update`, `put` or `locate_nearest` on one document, and `decode` failing on the last of 100,000 rows. Each took under half a second.

In both bugs, the input is read by `read_json("s.json", …)`, reshaped, and given to `decode<Shop>()`. Below, `zero` and `minus_one` are constants.

```stet
type Sku = Text where it.size == 3
type Qty = Int where it >= 0
data Shop is Json { stock: Map<Sku, Qty> }
```

### Bug 1: `decode` blames a Map's bad key on wherever its value came from
| Input | Reshaping of `stock` | What `decode` said |
|-|-|-|
| `{"stock":{"abc":1,"toolong":2}}` | None | `s.json:1:29: stock.toolong: its name must have exactly 3 bytes`, which is right |
| `{"stock":{"abc":1,"toolong":null}}` | `update("toolong", _ => zero)` | `"stock.*": its name must have exactly 3 bytes`, with no locations |
| The same | `put("toolong", stock.field("abc"))` | `s.json:1:17: stock.abc: its name must have exactly 3 bytes` |
| `{"stock":{"abc":1}}` | `rename("abc", "abcd")` | `s.json:1:17: stock.abc: its name must have exactly 3 bytes` |

**The right answer** in the second and third rows points at `stock.toolong`, or at least at `stock`, since the person typed the bad name (NOTES.md, rule 1). Instead, the second says that the input isn't responsible, and the third blames another entry, which is valid. In the fourth, the program supplied the bad name, so the input shouldn't be blamed (rule 5). The person is told that `abc` must have 3 bytes, which it has.

### Bug 2: for a bad constant inside a Map, `decode` gives `*` in place of the path
Take `{"stock":{"abc":1}}`, and give `stock` two defaults, by `with_default("box", minus_one).with_default("bag", zero)`.

**The right answer** is `"stock.box": must be at least 0`. NOTES.md says that an error in a constant gives the path in the result, and it does in a record, as in `"line.qty": must be at least 0`.

`decode` said `"stock.*": must be at least 0`. It has no locations, so nothing in the error says which entry is wrong. Likewise, a bad default for `qty` at `lines.jam`, in a Map of records, gives `"lines.*.qty"`.

### For the owner to decide
1. **Should a failed lookup in a record that the program built blame all of it?** I made a table of products by giving `record` one CSV row for each id. `field` of an unknown id then points at every row, though all are valid. It's slow too: with 20,000 products, catching 10,000 such failures took 98 s. `has` answered the same lookups in under a millisecond, but README.md doesn't say to use it.
2. **Should a name be able to carry an origin?** `record` takes names as plain text. So if `sku,qty\nabc,1\ntoolong,2\n` is made a Map from sku to qty, the bad sku is told at the other cell: `s.csv:3:9: [1].qty: its name must have exactly 3 bytes`.
3. **Should the input be blamed when constants break a rule on what's around them?** With the defaults `from` 5 and `to` 2, `{}` gives `s.json:1:1: must end after it starts`. And if the program puts its own "new" before a typed `["new"]`, a Set gives `s.json:1:2: [0]: appears twice`.
4. **Should `catch e` work straight after `map`, `filter`, `sort_by` or `update`?** It doesn't compile if the closure can fail with a `traced.Error`, as in `rows.map(row => row.with_plain_names()) catch e { … }`. Nor does `catch traced.Error(e)`. The caller has to move the call into a function, as README.md's CSV example does without saying why.
5. **Is this much memory acceptable for `map_chars`?** Putting a 9 MB text in upper case and splitting it into lines took 2.4 GB. README.md's costs don't mention it.
