// Finds the field that's to blame when a record refuses a form's values.

import json
import ../draft { FieldError, Mismatch }
import ../field { Field, Kind }
import ../paths
import ../value { Value }
import ../wording { Wording }

pub fn field_error(
  fields: [Field],
  values: Value,
  error: json.Error,
  wording: Wording,
) -> FieldError {
  place = path_in_json(error)
  path = field_at(fields, "", place) else fail Mismatch { path: place, reason: :no_such_field }
  message = if values.at(path) == :empty { wording.needed } else { "{error.reason}" }
  FieldError { path, message }
}

// JSON writes a path as items[0].quantity.
pub fn path_in_json(error: json.Error) -> Text { error.path.replace("[", ".").replace("]", "") }

// Returns the path of the field whose value holds `place`, which is a path below `parent`.
fn field_at(fields: [Field], parent: Str, place: Str) -> Text? {
  if place.is_empty() { return parent }
  (key, below) = place.cut('.')
  field = try fields.first_where(each => each.key == key)
  field_inside(field.kind, paths.child(parent, key), below else "")
}

fn field_inside(kind: Kind, path: Str, place: Str) -> Text? {
  match kind {
    :group(fields) => field_at(fields, path, place)
    :rows(rows) if not place.is_empty() => {
      (number, below) = place.cut('.')
      field_inside(rows.row.value.kind, paths.child(path, number), below else "")
    }
    :single(_) | :choices(_) | :rows(_) => path
  }
}
