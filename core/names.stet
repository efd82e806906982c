// Lemmas that say that no two fields or rows send the same name.

import ./field { Field, Rows }
import ./paths
import ./sent { child }

// Two fields of a group share no name, however deep inside them it's sent.
pub proof fn fields_are_apart(pairs: [(Text, Text)], group: [u8], a: Field, b: Field) {
  require paths.is_key(a.key) and paths.is_key(b.key) and a.key != b.key
  claim every other: Text {
    not (sent.is_name_of(other, pairs, child(group, a.key), a)
      and sent.is_name_of(other, pairs, child(group, b.key), b))
  } by {
    stays_within(other, pairs, child(group, a.key), a)
    stays_within(other, pairs, child(group, b.key), b)
    keys_part_names(other, group, a.key, b.key)
  }
}

// Nor do two rows of a list, whatever keys they were sent under.
pub proof fn rows_are_apart(pairs: [(Text, Text)], list: [u8], rows: Rows, a: Str, b: Str) {
  require paths.is_key(a) and paths.is_key(b) and a != b
  claim every other: Text {
    not (sent.is_name_of_row(other, pairs, child(list, a), rows)
      and sent.is_name_of_row(other, pairs, child(list, b), rows))
  } by {
    stays_within(other, pairs, child(list, a), rows.row.value)
    stays_within(other, pairs, child(list, b), rows.row.value)
    keys_part_names(other, list, a, b)
  }
}

// No field in a row has the name of its list, or of one of their buttons.
pub proof fn row_is_apart_from_list(pairs: [(Text, Text)], list: [u8], row: Field, key: Str) {
  claim every other: Text {
    if sent.is_name_of(other, pairs, child(list, key), row) {
      other != list and other != list + ":add" and other != child(list, key) + ":remove"
    }
  } by {
    stays_within(other, pairs, child(list, key), row)
  }
}

spec fn is_within(other: [u8], name: [u8]) -> Bool {
  name.is_prefix_of(other) and (other.size == name.size or other[name.size] is '.' | ':')
}

proof fn stays_within(other: [u8], pairs: [(Text, Text)], name: [u8], field: Field) {
  claim if sent.is_name_of(other, pairs, name, field) {
    is_within(other, name) and other != name + ":remove"
  }

  if field.kind is :group(fields) {
    prove every inner in fields {
      if sent.is_name_of(other, pairs, child(name, inner.key), inner) {
        (name + ".").is_prefix_of(other)
      }
    } by {
      stays_within(other, pairs, child(name, inner.key), inner)
    }
  }

  if field.kind is :rows(rows) {
    prove every key in sent.items(pairs, name) {
      if sent.is_name_of_row(other, pairs, child(name, key), rows) {
        (name + ".").is_prefix_of(other)
      }
    } by {
      stays_within(other, pairs, child(name, key), rows.row.value)
    }
  }
}

proof fn keys_part_names(other: [u8], parent: [u8], a: Str, b: Str) {
  require paths.is_key(a) and paths.is_key(b)
  claim if is_within(other, child(parent, a)) and is_within(other, child(parent, b)) { a == b }
}
