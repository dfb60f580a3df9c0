# Notes

## Rules that must always hold
proved.stet refers to these by their titles.

1. **What I typed.** An error points at what I typed for that value, under the name that I typed, wherever it has moved and whatever it's called now, even by a plain name.
2. **Never a neighbour.** A broken rule points at all that I typed for the thing that broke it, and never at a neighbour, however a list was filtered or sorted.
3. **Every part of a join.** A joined value points at all of its parts. It points at one that I left empty however it's trimmed or replaced afterwards.
4. **A piece's own stretch.** A piece of a split text points at its own stretch, and at no other. If there are several pieces, none is blamed for an empty part that was cut off from that text.
5. **No blame for a constant.** I'm never blamed for a value or a name that the program supplied, even in the middle of my text.
6. **No field overwritten.** Reshaping never overwrites one of my fields unless the program says to.
7. **The right spot in my file.** A location's bytes, line and column are right in my file, whether or not it begins with a byte order mark. For a CSV cell or a piece of one, those bytes, with their quoting undone, are exactly the location's excerpt.
8. **No cell lost.** Nothing that I typed in a cell is silently lost, or put in another row or column.
9. **Plain names stay plain.** Making the names plain a second time changes nothing.
10. **Locations or a path.** An error from validating gives either places in my input or the path in the result, and never both.

## Other rules
### Locations
- A value isn't blamed on the input that only chose it, so an item doesn't trace to the key that it was sorted or filtered by.
- Locations are sorted by the input's name, and then in the input's own order. Ranges that touch are merged, and a value is left out if a list or a record around it is listed.
- Two inputs with the same name are the same input only if their contents are the same too.
- A column counts characters from 1, and only a line feed ends a line.

### Reading
- `read_json` refuses a repeated name, and points at its second use.
- `read_csv` compares a header's names exactly, once their quoting is undone, so `a`, `A` and ` a` are three names. A name or a cell of only spaces isn't empty.
- A CSV line of only separators, spaces or `""` isn't an empty line. It's a row, or the header, even if all its cells are left out.
- A quoted CSV cell ends at its closing quote, so `"x"y\rz` is refused for the `y`, and `"x"\rz` for the carriage return.

### Records
- `put` and `update` replace a value. `remove` accepts a missing field, and `with_default` leaves a null as it is.
- `split_field` and `join_fields` put their new fields last. If `split_field` finds too few pieces, the other fields are empty and trace to the whole text.
- A plain name has one lower-case character for each character that's kept, whatever is around it. So `Σ` is `σ` even at the end of a word, and `İ` is `i`.
- The names in a `computed` value, and those that `split_field` and `join_fields` add, are the program's, even if they're spelled as I typed them. So is a name that's removed and added again, or renamed and renamed back. Renaming a field to the name that it has changes nothing.

### Texts
- An empty separator matches nowhere.
- `join` spells out numbers and Bools, and refuses null, lists and records. A join of no items traces to the list.
- `to_number` accepts a JSON number, or a whole one with a plus sign or leading zeros, and no whitespace.
- Until it's cut off, an empty part of a joined text is blamed for the whole text, for a range that surrounds it and for the piece of a split that it's in. It isn't blamed for a range that only touches it, unless that range is empty too.
- A part that was cut off gets no position when its text is later left empty. So if that text is joined and split again, its piece isn't blamed for the part. A computed value, or a field that `split_field` has no piece for, is a new value, and does keep all its origins wherever it's joined.
- An empty part inside a separator of `split` is in none of the pieces, and one outside a `slice` isn't in the slice.
- An empty piece points at the place where it is even if what was next to it has been replaced, trimmed or sliced away. So one at either end of a replacement points at that end of what was replaced. But a slice with nothing typed inside it is a constant, and so are its pieces.

### Validating
- A path in the result that `decode` gives is written like any path, and then put between quotes.
- `decode` gives a missing field's name as std's json does, so one of over 32 bytes is cut short and ends in "...".
- `decode` blames too many items in a map or a tuple on all of it, and a variant with two cases on its whole record. If a list's limit is a record's rule, it blames either the record or that list, as std's json does: the list if it's two or more items over.
- A variant's unknown case, and a key that's read as the same as an earlier one, are blamed as any bad name is.
