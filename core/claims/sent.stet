// The terms in which claims speak of a submission's pairs. None of this is ever run.

import ../entry { with_line_feeds }
import ../field { Field, Rows, Single }
import ../paths
import ../value { Value }
import ./terms

// The pairs have all that the form sends, no other name of the form's, and no row's button.
pub spec fn is_whole(pairs: [(Text, Text)], form: [u8], fields: [Field]) -> Bool {
  has_group(pairs, form, fields) and every pair in pairs {
    if (form + ".").is_prefix_of(pair.0) { is_name_of_group(pair.0, pairs, form, fields) }
  }
}

pub spec fn has_group(pairs: [(Text, Text)], name: [u8], fields: [Field]) -> Bool {
  every field in fields { has_field(pairs, child(name, field.key), field) }
}

pub spec fn has_field(pairs: [(Text, Text)], name: [u8], field: Field) -> Bool {
  match field.kind {
    :single(kind) => has_single(pairs, name, kind)
    :choices(_) => has_list(pairs, name)
    :group(fields) => has_group(pairs, name, fields)
    :rows(rows) => has_rows(pairs, name, rows)
  }
}

pub spec fn has_rows(pairs: [(Text, Text)], name: [u8], rows: Rows) -> Bool {
  keys = items(pairs, name)
  has_list(pairs, name)
    and terms.has_room(rows, keys.size)
    and not (rows.has_buttons and has(pairs, name + ":add"))
    and every key in keys { paths.is_key(key) and has_row(pairs, child(name, key), rows) }
}

pub spec fn has_row(pairs: [(Text, Text)], name: [u8], rows: Rows) -> Bool {
  opaque

  has_field(pairs, name, rows.row.value) and not (rows.has_buttons and has(pairs, name + ":remove"))
}

// No Remove was pressed, though an Add may have been.
pub spec fn removes_nothing(pairs: [(Text, Text)]) -> Bool {
  every pair in pairs { not pair.0.ends_with(":remove") }
}

// The pairs have at most 1,000 rows' keys for the lists that set no `max_rows`.
pub spec fn fits_allowance(pairs: [(Text, Text)], form: [u8], fields: [Field]) -> Bool {
  shared_rows(pairs, form, fields) <= 1000
}

pub spec fn shared_rows(pairs: [(Text, Text)], name: [u8], fields: [Field]) -> Int {
  fields.sum(field => shared_rows_in(pairs, child(name, field.key), field))
}

pub spec fn shared_rows_in(pairs: [(Text, Text)], name: [u8], field: Field) -> Int {
  match field.kind {
    :single(_) | :choices(_) => 0
    :group(fields) => shared_rows(pairs, name, fields)
    :rows(rows) => {
      keys = items(pairs, name)
      terms.share(rows, keys.size) + shared_rows_in_each(pairs, name, rows.row.value, keys)
    }
  }
}

pub spec fn shared_rows_in_each(
  pairs: [(Text, Text)],
  list: [u8],
  row: Field,
  keys: [Text],
) -> Int {
  last = keys.last() else return 0
  shared_rows_in_each(pairs, list, row, keys[..keys.size - 1])
    + shared_rows_in(pairs, child(list, last), row)
}

// Each of these values is what was sent under its own field's name.
pub spec fn says_group(pairs: [(Text, Text)], name: [u8], fields: [Field], values: Value) -> Bool {
  :group(members) = values else return false
  if any key, _ in members { not fields.any(field => field.key == key) } { return false }
  every field in fields {
    members.get(field.key) is some(value) and says(pairs, child(name, field.key), field, value)
  }
}

pub spec fn says(pairs: [(Text, Text)], name: [u8], field: Field, value: Value) -> Bool {
  match field.kind {
    :single(kind) =>
      terms.means(kind, entered(pairs, name, kind), is_unset(pairs, name, kind), value)
    :choices(options) => terms.are_codes_of(options, chosen(pairs, name), value)
    :group(fields) => says_group(pairs, name, fields, value)
    :rows(rows) => says_rows(pairs, name, rows, value)
  }
}

// Rows are in the order that their keys were sent.
pub spec fn says_rows(pairs: [(Text, Text)], name: [u8], rows: Rows, value: Value) -> Bool {
  :list(values) = value else return false
  keys = items(pairs, name)
  values.size == keys.size
    and every i, key in keys { says(pairs, child(name, key), rows.row.value, values[i]) }
}

// What was sent under one name, in order. Any real text is within the limit, but a proof's needn't
// be.
pub spec fn texts(pairs: [(Text, Text)], name: [u8]) -> [Text] {
  claim every text in result { text.size <= Size.max_items() }

  pairs.filter(pair => pair.0.bytes == name and pair.1.size <= Size.max_items()).map(pair => pair.1)
}

pub spec fn has(pairs: [(Text, Text)], name: [u8]) -> Bool { texts(pairs, name).size > 0 }

// The ticked boxes or the rows' keys of a list, without its companion.
pub spec fn items(pairs: [(Text, Text)], name: [u8]) -> [Text] {
  claim every text in result { text.size <= Size.max_items() }

  texts(pairs, name).filter(text => not text.is_empty())
}

pub spec fn has_list(pairs: [(Text, Text)], name: [u8]) -> Bool {
  has(pairs, name) and texts(pairs, name).all_distinct(text => text)
}

// A field of one value has sent it once, and each of its companions at most once.
pub spec fn has_single(pairs: [(Text, Text)], name: [u8], kind: Single) -> Bool {
  own = texts(pairs, name)
  unset = texts(pairs, name + ":unset")
  exact = texts(pairs, name + ":exact")
  match kind {
    :line(_) => own.size == 1 and unset.size <= 1
    :multiline => own.size == 1
      and unset.size <= 1
      and exact.size <= 1
      and (exact.size == 0 or exact[0].percent_decode() is not none)
    :integer | :decimal | :date => own.size == 1
    :checkbox => own.size == 1 or (own.size == 2 and own[0] == "false")
    :choice(_) => own.size == 1 or (own.size == 2 and own[0] == "")
  }
}

// The text in a field's control. If it hasn't been edited, it has its own line breaks.
pub spec fn entered(pairs: [(Text, Text)], name: [u8], kind: Single) -> Text {
  claim result.size <= Size.max_items()

  last = texts(pairs, name).last() else return ""
  if kind is not :multiline { return last }
  encoded = texts(pairs, name + ":exact").last() else return with_line_feeds(last)
  exact = encoded.percent_decode() else return ""
  if with_line_feeds(exact) == with_line_feeds(last) { exact } else { with_line_feeds(last) }
}

pub spec fn is_unset(pairs: [(Text, Text)], name: [u8], kind: Single) -> Bool {
  kind is :line(_) | :multiline and has(pairs, name + ":unset")
}

// `other` is sent by the field called `name`, by a companion or a button of its, or by a field in
// it.
pub spec fn is_name_of(other: [u8], pairs: [(Text, Text)], name: [u8], field: Field) -> Bool {
  match field.kind {
    :single(kind) => is_name_of_single(other, name, kind)
    :choices(_) => other == name or other == name + ":order"
    :group(fields) => is_name_of_group(other, pairs, name, fields)
    :rows(rows) => is_name_of_rows(other, pairs, name, rows)
  }
}

pub spec fn is_name_of_group(
  other: [u8],
  pairs: [(Text, Text)],
  name: [u8],
  fields: [Field],
) -> Bool {
  any field in fields { is_name_of(other, pairs, child(name, field.key), field) }
}

pub spec fn is_name_of_rows(other: [u8], pairs: [(Text, Text)], name: [u8], rows: Rows) -> Bool {
  other == name
    or (rows.has_buttons and other == name + ":add")
    or any key in items(pairs, name) { is_name_of_row(other, pairs, child(name, key), rows) }
}

pub spec fn is_name_of_row(other: [u8], pairs: [(Text, Text)], name: [u8], rows: Rows) -> Bool {
  opaque

  is_name_of(other, pairs, name, rows.row.value) or (rows.has_buttons and other == name + ":remove")
}

pub spec fn child(name: [u8], key: [u8]) -> [u8] { name + "." + key }

pub spec fn is_name_of_single(other: [u8], name: [u8], kind: Single) -> Bool {
  other == name
    or (other == name + ":unset" and kind is :line(_) | :multiline)
    or (other == name + ":exact" and kind is :multiline)
}

pub spec fn chosen(pairs: [(Text, Text)], name: [u8]) -> [Text] {
  in_order(texts(pairs, name + ":order"), items(pairs, name))
}

// Those that stay ticked come first, in the order that they had, and the new ones follow.
pub spec fn in_order(had: [Text], ticked: [Text]) -> [Text] {
  without_repeats(had).filter(code => ticked.has(code)) + ticked.filter(code => not had.has(code))
}

pub spec fn without_repeats(codes: [Text]) -> [Text] {
  claim every code: Text { result.has(code) == codes.has(code) }

  last = codes.last() else return []
  earlier = codes[..codes.size - 1]
  if earlier.has(last) { without_repeats(earlier) } else { without_repeats(earlier) + [last] }
}
