// Converts between a form's values and a program's own records, by way of their JSON.

import format { Written }
import json { Json, Tree }
import time
import ./draft { FieldError, Mismatch }
import ./field { Field, Kind }
import ./option { Option }
import ./paths
import ./slots { Slot }
import ./value { Value }
import ./wording { Wording }

// What doesn't fit the fields is kept as it is, for rendering to report.
pub fn values_of<T: Json>(fields: [Field], record: T) -> Value {
  tree = Tree.read_json(json.encode(record)) else panic("JSON reads back")
  group_of(fields, slots.of_record<T>(), tree)
}

// Nobody can type a none, so where the record refuses blank text, it's offered none in its place.
pub fn to_record<T: Json + Owned>(fields: [Field], values: Value, wording: Wording) -> T {
  slot = slots.of_record<T>()
  var offered = copy values, first_errors = Map<Text, FieldError>()
  loop {
    return read_record<T>(slot, offered) catch json.Error(refusal) {
      error = field_error(fields, offered, refusal, wording)
      is_unset = became_empty(error.path, values, offered)

      // If both are refused, the field is required, and its own rule has the better message.
      if first_errors.get(error.path) is some(first) {
        fail if is_unset { first } else { error }
      }

      if is_unset {
        // It was only unset along with another row's, so it gets its own try as blank text.
        _ = offered.set(error.path, :text(""))
      } else {
        // A repeat in a Set doesn't show that the type refuses blank text.
        if refusal.cause is :duplicate_name { fail error }
        unset_blanks(fields, error.path, type_at(slot, offered, error.path), slot, edit offered)
        if not became_empty(error.path, values, offered) { fail error }
      }

      first_errors[error.path] = error
      continue
    }
  }
}

fn became_empty(path: Str, before: Value, after: Value) -> Bool {
  before.at(path) != :empty and after.at(path) == :empty
}

fn type_at(slot: Slot, value: Value, path: Str) -> Written {
  if path.is_empty() { return slot.written }
  (step, below) = path.cut('.')
  inner = value.at(step) else return :anything
  inside = if value is :list(_) and paths.row_number(step) is some(index) {
    slot.item(index)
  } else {
    slot_in_group(slot, value, step)
  }

  // allow(may-not-terminate): each call takes a step off the path.
  type_at(inside, inner, below else "")
}

// Makes the text field at `path` `:empty` if it's blank. It does so in every row where its type is
// `strict`, so that more rows don't mean more tries.
fn unset_blanks(fields: [Field], path: Str, strict: Written, slot: Slot, edit values: Value) {
  (key, below) = path.cut('.')
  field = fields.first_where(each => each.key == key) else return
  inside = slot_in_group(slot, values, key)
  if edit values is :group(members) and edit members.get(key) is some(member) {
    unset_blanks_inside(field.kind, below else "", strict, inside, edit member)
  }
}

fn unset_blanks_inside(kind: Kind, path: Str, strict: Written, slot: Slot, edit value: Value) {
  match kind {
    :single(:line(_) | :multiline) => if value == :text("") and slot.written == strict {
      value = :empty
    }
    :group(fields) => unset_blanks(fields, path, strict, slot, edit value)
    :rows(rows) => if edit value is :list(items) {
      (_, below) = path.cut('.')
      for index, edit item in items {
        unset_blanks_inside(rows.row.value.kind, below else "", strict, slot.item(index), edit item)
      }
    }
    :single(_) | :choices(_) => {}
  }
}

fn read_record<T: Json + Owned>(slot: Slot, values: Value) -> T {
  source = json_of(slot, values)
  record = json.decode_strict<T>(source, ignores_unknown_names: true)

  // The record would lose such a value, and whoever is filling in the form can't mend that.
  _ = json.decode_strict<T>(source) catch _ {
    // A reader that refuses unknown names refuses 3.0 for an integer too, so that's ruled out.
    json.decode_strict<T>(json_of(slot, without_trailing_zeros(slot, values))) catch error {
      fail Mismatch { path: place_of(error), reason: :not_in_record }
    }
  }

  record
}

fn without_trailing_zeros(slot: Slot, value: Value) -> Value {
  match value {
    :decimal(digits) if not slot.keeps_digits() => :decimal(digits.without_trailing_zeros())
    :list(items) =>
      :list(List.filled_by(items.size, i => without_trailing_zeros(slot.item(i), items[i])))
    :group(members) => Value.of(members.map((key, member) => {
      (key, without_trailing_zeros(slot_in_group(slot, value, key), member))
    }))
    else => value
  }
}

fn field_error(fields: [Field], values: Value, error: json.Error, wording: Wording) -> FieldError {
  place = place_of(error)
  path = field_at(fields, "", place) else fail Mismatch { path: place, reason: :no_such_field }
  message = if values.at(path) == :empty { wording.needed } else { "{error.reason}" }
  FieldError { path, message }
}

// JSON writes a path as items[0].quantity.
fn place_of(error: json.Error) -> Text { error.path.replace("[", ".").replace("]", "") }

// Returns the path of the field whose value holds `place`, which is a path below `parent`.
fn field_at(fields: [Field], parent: Str, place: Str) -> Text? {
  if place.is_empty() { return parent }
  (key, below) = place.cut('.')
  field = try fields.first_where(each => each.key == key)
  field_inside(field.kind, paths.child(parent, key), below else "")
}

fn field_inside(kind: Kind, path: Str, place: Str) -> Text? {
  match kind {
    :group(fields) => field_at(fields, path, place)
    :rows(rows) if not place.is_empty() => {
      (number, below) = place.cut('.')
      field_inside(rows.row.value.kind, paths.child(path, number), below else "")
    }
    :single(_) | :choices(_) | :rows(_) => path
  }
}

fn group_of(fields: [Field], slot: Slot, tree: Tree) -> Value {
  :object(object) = tree else return plain(tree)
  var members = Map<Text, Value>()

  // JSON may leave out a none or a default. If there's no telling what that was, the field gets no
  // value, for rendering to report.
  for field in fields {
    if tree.get(field.key) is some(inner) {
      members[field.key] = value_of(field.kind, inner, () => slot_in_tree(slot, tree, field.key))
    } else if slot_in_tree(slot, tree, field.key).left_out() is some(inner) {
      members[field.key] = value_of(field.kind, inner, () => slot_in_tree(slot, tree, field.key))
    }
  }

  for index, name in object.value.names {
    if not members.has(name) { members[name] = plain(object.value.values[index]) }
  }

  :group(members)
}

fn slot_in_tree(slot: Slot, object: Tree, key: Str) -> Slot {
  slot.named(key, tag => object.get(tag)?.as_text())
}

// Most values need no slot, so it's only looked up for a group or for rows.
fn value_of(kind: Kind, tree: Tree, slot: fn() -> Slot) -> Value {
  match (kind, tree) {
    (:single(:integer), :number(number)) if to_whole(number) is some(whole) => :int(whole)
    (:single(:decimal), :number(number)) => :decimal(number.source)
    (:single(:date), :text(text)) if time.Date.parse(text) is some(date) => :date(date)
    (:single(:choice(options)), _) => choice_of(options, tree)
    (:choices(options), :list(items)) => :list(items.map(item => choice_of(options, item)))
    (:group(fields), _) => group_of(fields, slot(), tree)
    (:rows(rows), :list(items)) => {
      list = slot()
      :list(
        List.filled_by(items.size, i => value_of(rows.row.value.kind, items[i], () => list.item(i)))
      )
    }
    else => plain(tree)
  }
}

// A record spells a number in its own way, so 10 may be 10.00.
fn to_whole(number: json.Number) -> Int? { number.source.without_trailing_zeros().to_int() }

fn choice_of(options: [Option], tree: Tree) -> Value {
  options.first_where(option => tree_of_option(option) == tree)?.value
    else options.first_where(option => is_same_number(tree_of_option(option), tree))?.value
    else plain(tree)
}

// An option is spelled alike whatever type holds it.
fn tree_of_option(option: Option) -> Tree { tree_of(option.value, () => slots.of_record<Tree>()) }

fn is_same_number(a: Tree, b: Tree) -> Bool {
  (a, b) is (:number(ours), :number(theirs)) and ours.compare(theirs) == 0
}

fn plain(tree: Tree) -> Value {
  match tree {
    :null => :empty
    :bool(answer) => :bool(answer)
    :number(number) => if number.source.to_int() is some(whole) {
      :int(whole)
    } else {
      :decimal(number.source)
    }
    :text(text) => :text(text)
    :list(items) => :list(items.map(plain))
    :object(object) => {
      var members = Map<Text, Value>()
      for index, member in object.value.values {
        members[object.value.names[index]] = plain(member)
      }

      :group(members)
    }
  }
}

fn json_of(slot: Slot, values: Value) -> Text { tree_of(values, () => slot).json() }

fn tree_of(value: Value, slot: fn() -> Slot) -> Tree {
  match value {
    :empty => :null
    :bool(answer) => :bool(answer)
    :int(number) => json.from_int(number)
    :decimal(digits) => if json.Number.of(digits) is some(number) {
      :number(number)
    } else {
      :text(digits)
    }
    :date(date) => :text("{date}")
    :text(text) => :text(text)
    :list(items) => {
      list = slot()
      :list(List.filled_by(items.size, i => tree_of(items[i], () => list.item(i))))
    }
    :group(members) => {
      group = slot()
      var object = json.from_members([])
      for key, member in members {
        if member is :empty and slot_in_group(group, value, key).is_none_only_if_left_out() {
          continue
        }

        _ = object.put(key, tree_of(member, () => slot_in_group(group, value, key)))
      }

      object
    }
  }
}

fn slot_in_group(slot: Slot, group: Value, key: Str) -> Slot {
  from slot

  slot.named(key, tag => if group.at(tag) is some(:text(text)) { text } else { none })
}
