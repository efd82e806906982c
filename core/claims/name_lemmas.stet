// Lemmas that say that no two fields or rows send the same name.

import ../field { Field, Rows }
import ../paths
import ./sent { child }

// A field shares no name with the others in its group, however deep inside them it's sent.
pub proof fn fields_are_apart(pairs: [(Text, Text)], group: [u8], others: [Field], field: Field) {
  require paths.is_key(field.key)
  require every other in others { paths.is_key(other.key) and other.key != field.key }

  claim every other in others {
    every name: Text {
      not (sent.is_name_of(name, pairs, child(group, other.key), other)
        and sent.is_name_of(name, pairs, child(group, field.key), field))
    }
  } by {
    stays_within(name, pairs, child(group, other.key), other)

    // The name would be within this field's name too.
    stays_within(name, pairs, child(group, field.key), field)

    // The name would start with both keys, each ending where no key can go on.
    keys_part_names(name, group, other.key, field.key)
  }
}

// Nor does a row with the others in its list, whatever keys they were sent under.
pub proof fn rows_are_apart(
  pairs: [(Text, Text)],
  list: [u8],
  rows: Rows,
  others: [Text],
  key: Str,
) {
  require paths.is_key(key)
  require every other in others { paths.is_key(other) and other != key }

  claim every other in others {
    every name: Text {
      not (sent.is_name_of_row(name, pairs, child(list, other), rows)
        and sent.is_name_of_row(name, pairs, child(list, key), rows))
    }
  } by {
    row_stays_within(name, pairs, child(list, other), rows)

    // The name would be within this row's name too.
    row_stays_within(name, pairs, child(list, key), rows)
    keys_part_names(name, list, other, key)
  }
}

pub proof fn rows_are_apart_from_list(pairs: [(Text, Text)], list: [u8], rows: Rows) {
  claim every key in sent.items(pairs, list) {
    every name: Text {
      if sent.is_name_of_row(name, pairs, child(list, key), rows) {
        name != list and name != list + ":add"
      }
    }
  } by {
    row_stays_within(name, pairs, child(list, key), rows)
  }
}

pub proof fn row_is_apart_from_button(pairs: [(Text, Text)], row: [u8], field: Field) {
  claim every name: Text {
    if sent.is_name_of(name, pairs, row, field) { name != row + ":remove" }
  } by {
    stays_within(name, pairs, row, field)
  }
}

pub proof fn start_with_group(pairs: [(Text, Text)], group: [u8], fields: [Field]) {
  claim every field in fields {
    every name: Text {
      if sent.is_name_of(name, pairs, child(group, field.key), field) {
        (group + ".").is_prefix_of(name)
      }
    }
  } by {
    stays_within(name, pairs, child(group, field.key), field)
  }
}

proof fn row_stays_within(other: [u8], pairs: [(Text, Text)], name: [u8], rows: Rows) {
  claim if sent.is_name_of_row(other, pairs, name, rows) { is_within(other, name) }

  stays_within(other, pairs, name, rows.row.value)
}

spec fn is_within(other: [u8], name: [u8]) -> Bool {
  name.is_prefix_of(other) and (other.size == name.size or other[name.size] is '.' | ':')
}

proof fn stays_within(other: [u8], pairs: [(Text, Text)], name: [u8], field: Field) {
  claim if sent.is_name_of(other, pairs, name, field) {
    is_within(other, name) and other != name + ":remove"
  }

  if field.kind is :group(fields) {
    prove every inner in fields {
      if sent.is_name_of(other, pairs, child(name, inner.key), inner) {
        (name + ".").is_prefix_of(other)
      }
    } by {
      stays_within(other, pairs, child(name, inner.key), inner)
    }
  }

  if field.kind is :rows(rows) {
    prove every key in sent.items(pairs, name) {
      if sent.is_name_of_row(other, pairs, child(name, key), rows) {
        (name + ".").is_prefix_of(other)
      }
    } by {
      stays_within(other, pairs, child(name, key), rows.row.value)
    }
  }
}

proof fn keys_part_names(other: [u8], parent: [u8], a: Str, b: Str) {
  require paths.is_key(a) and paths.is_key(b)
  claim if is_within(other, child(parent, a)) and is_within(other, child(parent, b)) { a == b }
}
