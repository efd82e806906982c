// The terms in which claims speak of a submission's pairs. None of this is ever run.

import ./entry { with_line_feeds }
import ./field { Field, Rows, Single }

// What was sent under one name, in order.
pub spec fn texts(pairs: [(Text, Text)], name: [u8]) -> [Text] {
  pairs.filter(pair => pair.0.bytes == name).map(pair => pair.1)
}

pub spec fn has(pairs: [(Text, Text)], name: [u8]) -> Bool { texts(pairs, name).size > 0 }

// The ticked boxes or the rows' keys of a list, without its companion.
pub spec fn items(pairs: [(Text, Text)], name: [u8]) -> [Text] {
  texts(pairs, name).filter(text => not text.is_empty())
}

pub spec fn has_list(pairs: [(Text, Text)], name: [u8]) -> Bool {
  has(pairs, name) and texts(pairs, name).all_distinct(text => text)
}

// A field of one value has sent it once, and each of its companions at most once.
pub spec fn has_single(pairs: [(Text, Text)], name: [u8], kind: Single) -> Bool {
  own = texts(pairs, name)
  unset = texts(pairs, name + ":unset")
  exact = texts(pairs, name + ":exact")
  match kind {
    :line(_) => own.size == 1 and unset.size <= 1
    :multiline => own.size == 1
      and unset.size <= 1
      and exact.size <= 1
      and (exact.size == 0 or exact[0].percent_decode() is not none)
    :integer | :decimal | :date => own.size == 1
    :checkbox => own.size == 1 or (own.size == 2 and own[0] == "false")
    :choice(_) => own.size == 1 or (own.size == 2 and own[0] == "")
  }
}

// This is the text in the field's control.
pub spec fn is_text(pairs: [(Text, Text)], name: [u8], kind: Single, text: Str) -> Bool {
  last = texts(pairs, name).last() else return false
  if kind is not :multiline { return text == last }
  encoded = texts(pairs, name + ":exact").last() else return text == with_line_feeds(last)
  exact = encoded.percent_decode() else return false
  if with_line_feeds(exact) == with_line_feeds(last) {
    text == exact
  } else {
    text == with_line_feeds(last)
  }
}

pub spec fn is_unset(pairs: [(Text, Text)], name: [u8], kind: Single) -> Bool {
  kind is :line(_) | :multiline and has(pairs, name + ":unset")
}

// `other` is sent by the field called `name`, by a companion or a button of its, or by a field in
// it.
pub spec fn is_name_of(other: [u8], pairs: [(Text, Text)], name: [u8], field: Field) -> Bool {
  match field.kind {
    :single(kind) => is_name_of_single(other, name, kind)
    :choices(_) => other == name or other == name + ":order"
    :group(fields) => is_name_of_group(other, pairs, name, fields)
    :rows(rows) => is_name_of_rows(other, pairs, name, rows)
  }
}

pub spec fn is_name_of_group(
  other: [u8],
  pairs: [(Text, Text)],
  name: [u8],
  fields: [Field],
) -> Bool {
  any field in fields { is_name_of(other, pairs, child(name, field.key), field) }
}

pub spec fn is_name_of_rows(other: [u8], pairs: [(Text, Text)], name: [u8], rows: Rows) -> Bool {
  other == name
    or (rows.has_buttons and other == name + ":add")
    or any key in items(pairs, name) { is_name_of_row(other, pairs, child(name, key), rows) }
}

pub spec fn is_name_of_row(other: [u8], pairs: [(Text, Text)], name: [u8], rows: Rows) -> Bool {
  is_name_of(other, pairs, name, rows.row.value) or (rows.has_buttons and other == name + ":remove")
}

pub spec fn child(name: [u8], key: [u8]) -> [u8] { name + "." + key }

pub spec fn is_name_of_single(other: [u8], name: [u8], kind: Single) -> Bool {
  other == name
    or (other == name + ":unset" and kind is :line(_) | :multiline)
    or (other == name + ":exact" and kind is :multiline)
}

// Those that stay ticked come first, in the order that they had, and the new ones follow.
pub spec fn in_order(had: [Text], ticked: [Text]) -> [Text] {
  without_repeats(had).filter(code => ticked.has(code)) + ticked.filter(code => not had.has(code))
}

pub spec fn without_repeats(codes: [Text]) -> [Text] {
  claim every code: Text { result.has(code) == codes.has(code) }

  last = codes.last() else return []
  earlier = codes[..codes.size - 1]
  if earlier.has(last) { without_repeats(earlier) } else { without_repeats(earlier) + [last] }
}
