# Notes

## Open questions
There are none.

## Rules that must always hold
1. An error points at what I typed for that value, whatever it's called now and wherever it has moved.
2. Filtering or sorting a list never makes my item's error point at someone else's.
3. A joined value points at all of its parts. It points at one that I left empty however it's trimmed or replaced afterwards.
4. A piece of a split text points at its own stretch, and at no other. If there are several pieces, none is blamed for an empty part that was cut off from that text.
5. I'm never blamed for a constant that the program supplied, even in the middle of my text.
6. Reshaping never overwrites one of my fields unless the program says to.
7. A location's bytes, line and column are right in my file, whether or not it begins with a byte order mark.
8. The bytes of my CSV file that a cell or a piece of one points at, with their quoting undone, are exactly that location's excerpt.
9. Nothing that I typed in a cell is silently lost, or put in another row or column.
10. An error in a field with a plain name points at what I typed, under the name that I typed.
11. Making the names plain a second time changes nothing.
12. A broken rule points at all that I typed for the thing that broke it, and never at a neighbour.
13. I'm never blamed for a name that the program supplied.
14. An error from validating gives either places in my input or the path in the result, and never both.

## Other rules
- A location is the input's name, a path in it and a range of bytes if the value is a text. An input that's read from a file's text has lines and columns too.
- A value isn't blamed on the input that only chose it. A default for a missing field traces to nothing, and an item doesn't trace to the key that it was sorted or filtered by.
- Locations are sorted by the input's name, and then in the input's own order. Ranges that touch are merged, and a value is left out if a list or a record around it is listed.
- Two inputs with the same name are the same input only if their contents are the same too.
- A column counts characters from 1. Only a line feed ends a line, and a byte order mark takes no column.
- `read_json` refuses a repeated name, and points at its second use.
- `read_csv` compares a header's names exactly, once their quoting is undone, so `a`, `A` and ` a` are three names. A name or a cell of only spaces isn't empty.
- A CSV line of only separators, spaces or `""` isn't an empty line. It's a row, or the header, even if all its cells are left out.
- A quoted CSV cell ends at its closing quote, so `"x"y\rz` is refused for the `y`, and `"x"\rz` for the carriage return.
- `locate` fails on a path that leads nowhere, so that a wrong path isn't mistaken for a constant. A missing field is blamed on the record that lacks it.
- `rename`, `record`, `split_field` and `join_fields` fail rather than overwrite a field. `put` and `update` replace a value. `remove` accepts a missing field, and `with_default` leaves a null as it is.
- A plain name has one lower-case character for each character that's kept, whatever is around it. So `Σ` is `σ` even at the end of a word, and `İ` is `i`.
- `split_field` and `join_fields` put their new fields last. If `split_field` finds too few pieces, the other fields are empty and trace to the whole text.
- Until it's cut off, an empty part of a joined text is blamed for the whole text, for a range that surrounds it and for the piece of a split that it's in. It isn't blamed for a range that only touches it, unless that range is empty too.
- A part that was cut off gets no position when its text is later left empty. So if that text is joined and split again, its piece isn't blamed for the part. A computed value, or a field that `split_field` has no piece for, is a new value, and does keep all its origins wherever it's joined.
- An empty part inside a separator of `split` is in none of the pieces, and one outside a `slice` isn't in the slice.
- An empty piece points at the place where it is even if what was next to it has been replaced, trimmed or sliced away. So one at either end of a replacement points at that end of what was replaced. But a slice with nothing typed inside it is a constant, and so are its pieces.
- An empty separator matches nowhere.
- `join` spells out numbers and Bools, and refuses null, lists and records. A join of no items traces to the list.
- `to_number` accepts a JSON number, or a whole one with a plus sign or leading zeros, and no whitespace.
- `decode` reports only the first error. If that's in a constant, it gives no location, and the whole path in the result, written like any path and put between quotes. It gives a missing field's name as std's json does, so one of over 32 bytes is cut short and ends in "...".
- `decode` blames too many items on the whole list, set, map or tuple, and a variant with two cases on its whole record. If the limit is a record's rule, it blames either the record or that list, as std's json does: the list if it's two or more items over.
- The names in a `computed` value, and those that `split_field` and `join_fields` add, are the program's, even if they're spelled as I typed them. So is a name that's removed and added again, or renamed and renamed back. Renaming a field to the name that it has changes nothing.
- A variant's unknown case, and a key that's read as the same as an earlier one, are blamed as any bad name is.
