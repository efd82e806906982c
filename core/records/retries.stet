// Offers a form's values to a record until it takes them, or until a field has to be blamed.

import format { Written }
import json { Json }
import ../draft { FieldError }
import ../field { Field, Kind }
import ../paths
import ../value { Value }
import ../wording { Wording }
import ./blame
import ./from_values { read_record, slot_in_group }
import ./slots { Slot }

// Nobody can type a none, so where the record refuses blank text, it's offered none in its place.
pub fn to_record<T: Json + Owned>(fields: [Field], values: Value, wording: Wording) -> T {
  var offer = Offer { fields, slot: slots.of_record<T>(), given: values, values }
  loop {
    return read_record<T>(offer.slot, offer.values) catch json.Error(refusal) {
      error = blame.field_error(fields, offer.values, refusal, wording)
      offer.revise(error, is_repeat: refusal.cause is :duplicate_name)
      continue
    }
  }
}

// `values` are the `given` ones, with none swapped in for some of their blank text. `first_errors`
// has each field that has been refused once, by its path.
type Offer {
  fields: [Field],
  slot: Slot,
  given: read Value,
  values: Value,
  first_errors: Map<Text, FieldError> = Map(),
}

// Gives a refused field its second try, as none if it was blank text or the other way around. If it
// has no try left, this fails with the error to show.
fn Offer.revise(edit self, error: FieldError, is_repeat: Bool) {
  // If both are refused, the field is required, and its own rule has the better message.
  if @first_errors.get(error.path) is some(first) {
    fail if @is_swapped(error.path) { first } else { error }
  }

  if @is_swapped(error.path) {
    // It was only swapped along with another row's, so it hasn't been tried as blank text.
    _ = @values.set(error.path, :text(""))
  } else {
    // A repeat in a Set doesn't show that the type refuses blank text.
    if is_repeat { fail error }
    swap_blanks(@fields, error.path, type_at(@slot, @values, error.path), @slot, edit @values)
    if not @is_swapped(error.path) { fail error }
  }

  @first_errors[error.path] = error
}

fn Offer.is_swapped(self, path: Str) -> Bool {
  @given.at(path) != :empty and @values.at(path) == :empty
}

fn type_at(slot: Slot, value: Value, path: Str) -> Written {
  if path.is_empty() { return slot.written }
  (step, below) = path.cut('.')
  inner = value.at(step) else return :anything
  inside = if value is :list(_) and paths.row_number(step) is some(index) {
    slot.item(index)
  } else {
    slot_in_group(slot, value, step)
  }

  // allow(may-not-terminate): each call takes a step off the path.
  type_at(inside, inner, below else "")
}

// Makes the text field at `path` `:empty` if it's blank. It does so in every row where its type is
// `strict`, so that more rows don't mean more tries.
fn swap_blanks(fields: [Field], path: Str, strict: Written, slot: Slot, edit values: Value) {
  (key, below) = path.cut('.')
  field = fields.first_where(each => each.key == key) else return
  inside = slot_in_group(slot, values, key)
  if edit values is :group(members) and edit members.get(key) is some(member) {
    swap_blanks_inside(field.kind, below else "", strict, inside, edit member)
  }
}

fn swap_blanks_inside(kind: Kind, path: Str, strict: Written, slot: Slot, edit value: Value) {
  match kind {
    :single(:line(_) | :multiline) => if value == :text("") and slot.written == strict {
      value = :empty
    }
    :group(fields) => swap_blanks(fields, path, strict, slot, edit value)
    :rows(rows) => if edit value is :list(items) {
      (_, below) = path.cut('.')
      for index, edit item in items {
        swap_blanks_inside(rows.row.value.kind, below else "", strict, slot.item(index), edit item)
      }
    }
    :single(_) | :choices(_) => {}
  }
}
