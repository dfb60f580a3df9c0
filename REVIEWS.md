# Reviews

## 2027-01-07, at a55d137
I found one bug. I called the package from a separate program, and tried:
- 6,000 drawn CSV and JSON files, built in Python from known cells, with odd Unicode, quotes, escapes, byte order marks and each separator. They went through plain names, `reverse`, `map_chars`, `split` and `trim`. All 50,518 pieces had the right name, path, excerpt, bytes, line and column.
- `decode` with maps, sets, tuples, tagged and flattened variants, dates, decimals, and rules on lists and records.
- Odd numbers, half surrogates, 10,000 levels of JSON, the same file read twice, JSON inside a CSV cell, and the README's two examples.
- 26 workloads at 10,000 and 100,000 rows or fields, some with many ties. Each took under a second, apart from the computed text below. Making 100,000 names plain took 54 ms, and reading them took 89 ms.

### Bug: `decode` blames a list that's too long on one of its items, or on nothing
It happens when the list is two or more items over its limit.

```stet
type Tags = List<Text> where it.size <= 2
data Post is Json { tags: Tags }
```

Each input is read by `read_json("p.json", …)`, reshaped, and given to `decode<Post>()`.

| Input | Reshaping | What `decode` said |
|-|-|-|
| `{"tags":["a","b","c"]}` | None | `p.json:1:9: tags: must have at most 2 items`, which is right |
| `{"tags":["a","b","c","d"]}` | None | `p.json:1:22: tags[3]: must have at most 2 items` |
| `{"tags":["d","c","b","a"]}` | The tags are sorted by their text | `p.json:1:10: tags[0]: must have at most 2 items` |
| `{"tags":["a","b","c"]}` | The constant "new" is added last, by `list` and `flatten` | `"tags": must have at most 2 items`, with no locations |

**The right answer** is the first row's, in all four. The rule is about the list, and its error should point at what was typed for the list (NOTES.md, rule 1). In the second and third, the person is told that the text "d" has too many items. In the fourth, having no locations means that the input isn't responsible, though three typed tags break the rule by themselves.

A Set does the same, and so does a rule on the record, such as `where tags.size <= 2`. With CSV rows, the error lands on one person's valid row. I read `name\nDee\nAnn\nCy\nBob\nEve\n`, sorted it by name, put it in a record and decoded it with a limit of two guests. That gave `g.csv:2:1: [0]: at most two guests`, which is Dee's row.

### For the owner to decide
These follow README.md, NOTES.md or a test, but could hurt a user.

1. **Should a quote after a comma and a space open a quoted cell?** The ticket names exports with a space after each comma. `Name, City, Zip\nAnn, "Paris, TX"\n` is accepted, with the city ` "Paris` and the zip ` TX"`. It's only refused if the row runs past the header. And the header `"Name", "Qty"` gets the plain names `name` and `"qty"`, with its quotes, so `qty` is still missing.
2. **Should a blank line in a one-column file be a row?** `email\na@b\n\nc@d\n` gives two rows, so nobody is told that an address is missing.
3. **Should a cell that's replaced whole still be found?** After `replace(",", ".")` on the cell `,`, `to_number` fails with `must be a number` and no location. The same goes for `N/A` replaced by `none`.
4. **Should an empty part survive a second join and a split?** Join "" and "Lee", trim that, join it to "Dr" and split at the space. The piece "Lee" no longer points at the empty first name.
5. **Is a slow `computed` acceptable at these sizes?** A running total, `computed(sum, [total, cell])` for each row, took 1.7 s for 4,000 rows and 28 s for 16,000. And if a 3.7 MB text is passed through `computed` and then split, locating each of its 100,000 lines takes 103 s, since each excerpt is the whole file. README.md says to compute last, but not that it costs this.
6. **Should a message ever have a path in the result beside one in the input?** Take an untagged variant that's a Bool or a guest. Reversing `[true,{"name":"a"}]` and decoding it gives `f:1:7: [1]: "[0].age": is needed`, where `[0]` in the file is the `true`.
