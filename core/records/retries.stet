// Offers a form's values to a record until it takes them, or until a field has to be blamed.

import format { Written }
import json { Json }
import ../draft { FieldError }
import ../field { Field, Kind }
import ../paths
import ../value { Value }
import ../wording { Wording }
import ./blame
import ./from_values { read_record, slot_in_group }
import ./slots { Slot }

// Nobody can type a none, so where the record refuses blank text, it's offered none in its place.
pub fn to_record<T: Json + Owned>(fields: [Field], values: Value, wording: Wording) -> T {
  slot = slots.of_record<T>()
  var offered = copy values, first_errors = Map<Text, FieldError>()
  loop {
    return read_record<T>(slot, offered) catch json.Error(refusal) {
      error = blame.field_error(fields, offered, refusal, wording)
      is_unset = became_empty(error.path, values, offered)

      // If both are refused, the field is required, and its own rule has the better message.
      if first_errors.get(error.path) is some(first) {
        fail if is_unset { first } else { error }
      }

      if is_unset {
        // It was only unset along with another row's, so it gets its own try as blank text.
        _ = offered.set(error.path, :text(""))
      } else {
        // A repeat in a Set doesn't show that the type refuses blank text.
        if refusal.cause is :duplicate_name { fail error }
        unset_blanks(fields, error.path, type_at(slot, offered, error.path), slot, edit offered)
        if not became_empty(error.path, values, offered) { fail error }
      }

      first_errors[error.path] = error
      continue
    }
  }
}

fn became_empty(path: Str, before: Value, after: Value) -> Bool {
  before.at(path) != :empty and after.at(path) == :empty
}

fn type_at(slot: Slot, value: Value, path: Str) -> Written {
  if path.is_empty() { return slot.written }
  (step, below) = path.cut('.')
  inner = value.at(step) else return :anything
  inside = if value is :list(_) and paths.row_number(step) is some(index) {
    slot.item(index)
  } else {
    slot_in_group(slot, value, step)
  }

  // allow(may-not-terminate): each call takes a step off the path.
  type_at(inside, inner, below else "")
}

// Makes the text field at `path` `:empty` if it's blank. It does so in every row where its type is
// `strict`, so that more rows don't mean more tries.
fn unset_blanks(fields: [Field], path: Str, strict: Written, slot: Slot, edit values: Value) {
  (key, below) = path.cut('.')
  field = fields.first_where(each => each.key == key) else return
  inside = slot_in_group(slot, values, key)
  if edit values is :group(members) and edit members.get(key) is some(member) {
    unset_blanks_inside(field.kind, below else "", strict, inside, edit member)
  }
}

fn unset_blanks_inside(kind: Kind, path: Str, strict: Written, slot: Slot, edit value: Value) {
  match kind {
    :single(:line(_) | :multiline) => if value == :text("") and slot.written == strict {
      value = :empty
    }
    :group(fields) => unset_blanks(fields, path, strict, slot, edit value)
    :rows(rows) => if edit value is :list(items) {
      (_, below) = path.cut('.')
      for index, edit item in items {
        unset_blanks_inside(rows.row.value.kind, below else "", strict, slot.item(index), edit item)
      }
    }
    :single(_) | :choices(_) => {}
  }
}
