// The terms that the claims are written in. None of this is ever run.

import ./field { Field, Single, is_blank }
import ./option { Option }
import ./paths
import ./wording { Wording }

// Each field is well described, and has a key of its own.
pub spec fn are_valid(fields: [Field]) -> Bool {
  (every i in 0..fields.size {
    every j in 0..i { fields[i].key != fields[j].key }
  }) and every field in fields { paths.is_key(field.key) and is_valid(field) }
}

pub spec fn is_valid(field: Field) -> Bool {
  if is_blank(field.label) or (field.is_hidden and field.kind is not :single(_)) { return false }
  match field.kind {
    :single(kind) => is_valid_single(kind)
    :choices(options) => are_valid_options(options)
      and every option in options { option.code() != "" }
    :group(fields) => are_valid(fields)
    :rows(rows) => is_valid(rows.row.value)
  }
}

pub spec fn is_valid_single(kind: Single) -> Bool {
  if kind is :choice(options) { are_valid_options(options) } else { true }
}

// Each option has a label, and is submitted as a text of its own.
pub spec fn are_valid_options(options: [Option]) -> Bool {
  (every option in options { not is_blank(option.label) and option.can_be_submitted() })
    and every i in 0..options.size {
      every j in 0..i { options[i].code() != options[j].code() }
    }
}

pub spec fn labels_buttons(wording: Wording) -> Bool {
  not (is_blank(wording.add_row) or is_blank(wording.remove_row) or is_blank(wording.submit))
}
