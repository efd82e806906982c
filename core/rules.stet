// The terms that the claims are written in. None of this is ever run.

import ./decimals
import ./field { Field, Rows, Single, is_blank }
import ./option { Option }
import ./paths
import ./value { Value }
import ./wording { Wording }

// Each field is well described, and has a key of its own.
pub spec fn are_valid(fields: [Field]) -> Bool {
  (every i in 0..fields.size {
    every j in 0..i { fields[i].key != fields[j].key }
  }) and every field in fields { paths.is_key(field.key) and is_valid(field) }
}

pub spec fn is_valid(field: Field) -> Bool {
  if is_blank(field.label) or (field.is_hidden and field.kind is not :single(_)) { return false }
  match field.kind {
    :single(kind) => is_valid_single(kind)
    :choices(options) => are_valid_options(options)
      and every option in options { option.code() != "" }
    :group(fields) => are_valid(fields)
    :rows(rows) => is_valid(rows.row.value)
  }
}

pub spec fn is_valid_single(kind: Single) -> Bool {
  if kind is :choice(options) { are_valid_options(options) } else { true }
}

// Each option has a label, and is submitted as a text of its own.
pub spec fn are_valid_options(options: [Option]) -> Bool {
  (every option in options { not is_blank(option.label) and option.can_be_submitted() })
    and every i in 0..options.size {
      every j in 0..i { options[i].code() != options[j].code() }
    }
}

pub spec fn labels_buttons(wording: Wording) -> Bool {
  not (is_blank(wording.add_row) or is_blank(wording.remove_row) or is_blank(wording.submit))
}

// There's a value that fits each field, and no other.
pub spec fn fit(fields: [Field], values: Value) -> Bool {
  :group(members) = values else return false
  (every key, _ in members {
    any field in fields { field.key == key }
  }) and every field in fields { members.get(field.key) is some(value) and fits(field, value) }
}

pub spec fn fits(field: Field, value: Value) -> Bool {
  match field.kind {
    :single(kind) => fits_single(kind, value)
    :choices(options) => fits_choices(options, value)
    :group(fields) => fit(fields, value)
    :rows(rows) => fits_rows(rows, value)
  }
}

pub spec fn fits_rows(rows: Rows, value: Value) -> Bool {
  :list(items) = value else return false
  has_room(rows, items.size) and every item in items { fits(rows.row.value, item) }
}

pub spec fn has_room(rows: Rows, count: Int) -> Bool {
  not (rows.max_rows is some(most) and count > most)
}

pub spec fn fits_choices(options: [Option], value: Value) -> Bool {
  :list(items) = value else return false
  every i, item in items {
    offers(options, item) and every j in 0..i { items[j] != item }
  }
}

pub spec fn fits_single(kind: Single, value: Value) -> Bool {
  match (kind, value) {
    (:choice(options), _) => offers(options, value)
      or (value is :empty and every option in options { option.code() != "" })
    (:checkbox, _) => value is :bool(_)
    (_, :empty) | (:integer, :int(_)) | (:date, :date(_)) => true
    (:line(_), :text(text)) => not (text.has(0) or text.has('\n') or text.has('\r'))
    (:multiline, :text(text)) => not text.has(0)
    (:decimal, :decimal(digits)) => decimals.is_decimal(digits)
    else => false
  }
}

pub spec fn offers(options: [Option], value: Value) -> Bool {
  any option in options { option.value == value }
}
