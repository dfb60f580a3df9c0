// The rules of NOTES.md, proved of the locations that a caller gets. `locate` returns the
// `locations` of the value at its path, so those that don't name a path hold at any.
//
// These rules each have a section below, under the title that the notes give them:
// - What I typed.
// - Never a neighbour. What `decode` blames for a broken rule is only tested.
// - Every part of a join.
// - A piece's own stretch.
// - No blame for a constant. That's proved of values, and only tested of names.
// - Plain names stay plain.
//
// These have their claims beside the code:
// - No field overwritten, on each function that reshapes a record.
// - No cell lost, in core/sheet.stet.
// - The right spot in my file, in core/sheet.stet. That covers just the bytes that the CSV reader
//   gives for a cell. Other bytes, and all lines and columns, are only tested.
//
// This one has no proof, and is only tested:
// - Locations or a path.
//
// This has no "pub module" line, so the package's users can't import it.

import ./core/input { Place }
import ./core/marked { Marked, offset_of }
import ./core/origin { Location, Origin, reports, reports_all, reports_what_is_covered }
import ./core/path
import ./core/plain_name { lower_case_is_stable, plain_name }
import ./traced { PartCount, Step, Value }

// ---- What I typed ----
// An error points at what was typed for a value, under the name that was typed.

// `input`, `read_json`, `read_csv` and `read_text` claim that their results are typed at the empty
// path.
pub proof fn a_typed_value_points_at_its_own_path(document: Value, name: Str, written: Str) {
  claim if document.is_typed_at(name, [])
      and path.parse(written) is some(steps)
      and document.locate(written) returns found
      and document.at(written).has_distinct_digests() {
    (any location in found { location.path == steps })
      and every location in found { location.input == name and steps.is_prefix_of(location.path) }
  } by {
    if path.parse(written) is some(steps) { typed_below(document, name, [], steps) }
  }
}

proof fn typed_below(value: Value, name: Str, above: [Step], steps: [Step]) {
  decreases steps.size

  claim if value.is_typed_at(name, above) and value.below(steps) is some(inner) {
    inner.is_typed_at(name, above + steps)
  }

  if steps.size > 0 and value.below(steps[..1]) is some(child) {
    typed_below(child, name, above + [steps[0]], steps[1..])
  }
}

pub proof fn a_renamed_field_points_where_it_did(record: Value, name: Str, new_name: Str) {
  claim if record.rename(name, new_name) returns renamed
      and renamed.field(new_name).locations() returns found {
    record.field(name).traces_to(found)
  }
}

pub proof fn a_plain_name_points_where_the_typed_one_did(record: Value, name: Str) {
  claim if record.has(name)
      and record.with_plain_names() returns renamed
      and renamed.field(plain_name(name)).locations() returns found {
    record.field(name).traces_to(found)
  }
}

// ---- Never a neighbour ----
// An item points at itself, and at no other, after its list is filtered or sorted.

// A function that takes a closure is proved for the closures that it's given, so these give some.
pub fn keep_those_with(take records: Value, name: Str) -> Value {
  records.filter(record => record.has(name))
}

pub fn sort_by_presence(take records: Value, name: Str) -> Value {
  records.sort_by(record => record.has(name))
}

pub proof fn a_filtered_item_points_at_itself(records: Value, name: Str, i: Size) {
  claim if keep_those_with(records, name) returns kept
      and kept.items().get(i) is some(item)
      and item.locations() returns found {
    records.items().filter(record => record.has(name))[i].traces_to(found)
  }
}

pub proof fn a_sorted_item_points_at_itself(records: Value, name: Str, i: Size) {
  claim if sort_by_presence(records, name) returns sorted
      and sorted.items().get(i) is some(item)
      and item.locations() returns found {
    any before in records.items() { identical(before, item) and before.traces_to(found) }
  }
}

// ---- Every part of a join ----
// A joined value points at all of its parts, even empty ones, however it's tidied afterwards.

pub proof fn a_join_points_at_all_its_parts(parts: Value, separator: Str) {
  claim if parts.join(separator) returns joined
      and not parts.items().is_empty()
      and joined.has_distinct_digests()
      and joined.locations() returns found {
    reports(found, origin => any part in parts.items() { part.cites(origin) })
  }
}

pub proof fn joined_fields_are_all_pointed_at(
  record: Value,
  names: [Str],
  separator: Str,
  into: Str,
) {
  claim if record.join_fields(names, separator, into) returns changed
      and changed.field(into).has_distinct_digests()
      and changed.field(into).locations() returns found {
    reports(found, origin => any name in names { record.field_cites(name, origin) })
  } by {
    if record.join_fields(names, separator, into) returns changed
        and changed.field(into) returns joined
        and joined.locations() returns found {
      reports_the_same(
        found,
        origin => joined.cites(origin),
        origin => any name in names { record.field_cites(name, origin) },
      )
    }
  }
}

proof fn reports_the_same(found: [Location], one: fn(Origin) -> Bool, other: fn(Origin) -> Bool) {
  claim if reports(found, one) and every origin: Origin { one(origin) == other(origin) } {
    reports(found, other)
  }
}

// It still holds of an empty part after the text around it is changed, even if that leaves nothing.
pub proof fn a_trim_points_at_every_empty_part(text: Value) {
  claim if text.trim() returns trimmed
      and text.has_distinct_digests()
      and trimmed.has_distinct_digests()
      and trimmed.locations() returns found {
    whole = text.marked()
    reports_all(found, origin => whole.has_any_empty_part(origin))
  } by {
    if text.trim() returns trimmed { empty_parts_are_reported(text, trimmed) }
  }
}

// Apart from those, it points at just the stretch that it keeps.
pub proof fn a_trim_points_at_nothing_else(text: Value) {
  claim if text.trim() returns trimmed
      and not trimmed.text().is_empty()
      and trimmed.has_distinct_digests()
      and trimmed.locations() returns found {
    whole = text.marked()
    start = marked.leading_space(text.text())
    end = start + trimmed.text().size
    reports(
      found,
      origin => whole.bytes_cite(start, end, origin) or whole.has_any_empty_part(origin),
    )
  } by {
    if text.trim() returns trimmed
        and not trimmed.text().is_empty()
        and trimmed.locations() returns found {
      whole = text.marked()
      from = marked.leading_space(text.text())
      to = from + trimmed.text().size

      reports_the_same(
        found,
        origin => trimmed.cites(origin),
        origin => whole.bytes_cite(from, to, origin) or whole.has_any_empty_part(origin),
      )
    }
  }
}

pub proof fn a_replacement_points_at_every_empty_part(text: Value, part: Str, by: Str) {
  claim if text.replace(part, by) returns changed
      and (not changed.text().is_empty() or text.has_distinct_digests())
      and changed.has_distinct_digests()
      and changed.locations() returns found {
    whole = text.marked()
    reports_all(found, origin => whole.has_any_empty_part(origin))
  } by {
    if text.replace(part, by) returns changed { empty_parts_are_reported(text, changed) }
  }
}

proof fn empty_parts_are_reported(text: Value, changed: Value) {
  claim if text.marked() returns before
      and changed.marked() returns after
      and (after.keeps_empty_parts_of(before)
        or (after.is_remnant_of(before) and text.has_distinct_digests()))
      and changed.has_distinct_digests()
      and changed.locations() returns found {
    reports_all(found, origin => before.has_any_empty_part(origin))
  } by {
    if text.marked() returns before
        and changed.marked() returns after
        and changed.locations() returns found {
      prove if text.has_distinct_digests() { before.has_distinct_digests() }
      prove every origin: Origin { changed.cites(origin) == after.cites(origin) }
      reports_what_is_covered(
        found,
        origin => changed.cites(origin),
        origin => before.has_any_empty_part(origin),
      )
    }
  }
}

pub fn in_lower_case(text: Value) -> Value { text.map_chars(char => char.lower_ascii()) }

pub proof fn a_change_of_characters_keeps_the_empty_parts(text: Value) {
  claim if in_lower_case(text) returns changed
      and changed.has_distinct_digests()
      and changed.locations() returns found {
    whole = text.marked()
    reports_all(found, origin => whole.has_any_empty_part(origin))
  }
}

// ---- A piece's own stretch ----
// A piece of a split text points at its own stretch, and at no other.

pub proof fn a_piece_points_at_its_own_stretch(
  text: Value,
  separator: Str,
  most: PartCount,
  i: Size,
) {
  claim if text.split(separator, most) returns pieces
      and pieces.items().get(i) is some(piece)
      and piece.has_distinct_digests()
      and piece.locations() returns found {
    whole = text.marked()
    range = whole.between(separator, most)[i]
    reports(found, origin => whole.piece_cites(range.start, range.end, origin))
  }
}

// In a text that's just as it was typed, that's the very range between the separators.
pub proof fn a_typed_piece_points_at_its_range(
  text: Value,
  place: Place,
  separator: Str,
  most: PartCount,
  i: Size,
) {
  claim if Marked.of_input(place) returns whole
      and text.split(separator, most) returns pieces
      and text.marked() == whole
      and pieces.items().get(i) is some(piece)
      and piece.has_distinct_digests()
      and piece.locations() returns found {
    range = whole.between(separator, most)[i]
    reports(found, origin => origin == Origin { range, place })
  } by {
    a_piece_points_at_its_own_stretch(text, separator, most, i)
    if Marked.of_input(place) returns whole
        and whole.between(separator, most).get(i) is some(range) {
      // A typed text is copied in one stretch, so a piece of it has just one origin.
      prove every origin: Origin {
        whole.piece_cites(range.start, range.end, origin) == (origin == Origin { range, place })
      }
    }
  }
}

// The same goes for an empty piece after its separators are replaced, even if that leaves nothing
// typed on either side. `at` is a position in the ith stretch that's kept, or at an end of it.
pub proof fn a_position_outlasts_a_replacement(text: Value, part: Str, by: Str, i: Size, at: Size) {
  claim if text.replace(part, by) returns changed
      and not changed.text().is_empty()
      and text.marked().between(part).get(i) is some(range)
      and range.start <= at <= range.end
      and changed.slice(
        at + i * (by.size - part.size),
        at + i * (by.size - part.size),
      ) returns empty
      and empty.has_distinct_digests()
      and empty.locations() returns found {
    reports_all(found, origin => text.marked().is_at(at, origin))
  }
}

// If there are several pieces, each points only at what has a position there, and so not at an
// empty part that was cut off.
pub proof fn one_of_several_pieces_has_nothing_that_was_cut_off(
  text: Value,
  separator: Str,
  most: PartCount,
  i: Size,
) {
  claim if text.split(separator, most) returns pieces
      and pieces.items().size > 1
      and pieces.items().get(i) is some(piece)
      and piece.has_distinct_digests()
      and piece.locations() returns found {
    whole = text.marked()
    range = whole.between(separator, most)[i]
    reports(found, origin => whole.shorter_piece_cites(range.start, range.end, origin))
  } by {
    a_piece_points_at_its_own_stretch(text, separator, most, i)
  }
}

// ---- No blame for a constant ----
// The input isn't blamed for a default, a replacement or a separator.

// The path may lead to the default, or to anything inside it.
pub proof fn a_default_is_not_blamed(record: Value, name: Str, default: Value, written: Str) {
  claim if default.is_constant()
      and not record.has(name)
      and record.with_default(name, default) returns filled
      and path.parse(written) is some([:field(first), ..])
      and first == name
      and filled.locate(written) returns found {
    found.is_empty()
  }
}

// The range is anywhere in the ith replacement, but isn't the whole text, which is blamed on its
// empty parts too.
pub proof fn a_replacement_is_not_blamed(
  text: Value,
  part: Str,
  by: Str,
  i: Size,
  start: Int,
  end: Int,
  written: Str,
  document: Value,
) {
  claim if text.replace(part, by) returns changed
      and document.at(written) returns target
      and identical(target, changed)
      and i + 1 < text.marked().between(part).size
      and is_inside(
        start,
        end,
        text.marked().between(part)[i].end + i * (by.size - part.size),
        by.size,
      )
      and end - start < changed.text().size
      and document.locate_range(written, start, end) returns found {
    found.is_empty()
  }
}

pub proof fn a_separator_is_not_blamed(
  parts: [Marked],
  separator: Str,
  i: Size,
  start: Int,
  end: Int,
  written: Str,
  document: Value,
) {
  claim if marked.joined(parts, separator) returns whole
      and document.at(written) returns target
      and target.marked() returns text
      and text == whole
      and 1 <= i < parts.size
      and is_inside(start, end, offset_of(parts, i, separator) - separator.size, separator.size)
      and end - start < whole.text.size
      and document.locate_range(written, start, end) returns found {
    found.is_empty()
  }
}

spec fn is_inside(start: Int, end: Int, offset: Int, size: Int) -> Bool {
  offset <= start < end <= offset + size
}

// ---- Plain names stay plain ----
// Making the names plain a second time changes nothing.

// `with_plain_names` claims that it never refuses a record that `has_plain_names`.
pub proof fn plain_names_stay_as_they_are(record: Value) {
  claim if lower_case_is_stable() and record.with_plain_names() returns once {
    once.has_plain_names() and if once.with_plain_names() returns twice { identical(twice, once) }
  }
}
