// Turns a program's own record into a form's values, by way of its JSON.

import json { Json, Tree }
import time
import ../field { Field, Kind }
import ../option { Option }
import ../value { Value }
import ./from_values { leaf_tree }
import ./slots { Slot }

// What doesn't fit the fields is kept as it is, for rendering to report.
pub fn values_of<T: Json>(fields: [Field], record: T) -> Value {
  tree = Tree.read_json(json.encode(record)) else panic("JSON reads back")
  group_of(fields, slots.of_record<T>(), tree)
}

fn group_of(fields: [Field], slot: Slot, tree: Tree) -> Value {
  :object(object) = tree else return plain(tree)
  var members = Map<Text, Value>()
  members.reserve(fields.size)
  for field in fields {
    if member_value(field, slot, tree) is some(value) { members[field.key] = value }
  }

  for index, name in object.value.names {
    if not members.has(name) { members[name] = plain(object.value.values[index]) }
  }

  :group(members)
}

// JSON may leave out a none or a default. If there's no telling what that was, the field gets no
// value, for rendering to report.
fn member_value(field: Field, slot: Slot, object: Tree) -> Value? {
  written = object.get(field.key)
  if is_leaf(field.kind) and written is some(tree) { return leaf_value(field.kind, tree) }

  inside = slot.named(field.key, tag => object.get(tag)?.as_text())
  field_value(field.kind, inside, written else try inside.left_out())
}

fn field_value(kind: Kind, slot: Slot, tree: Tree) -> Value {
  match (kind, tree) {
    (:group(fields), _) => group_of(fields, slot, tree)
    (:rows(rows), :list(items)) => rows_of(rows.row.value.kind, slot, items)
    else => leaf_value(kind, tree)
  }
}

fn rows_of(row: Kind, slot: Slot, items: [Tree]) -> Value {
  if is_leaf(row) { return :list(items.map(item => leaf_value(row, item))) }
  :list(List.filled_by(items.size, i => field_value(row, slot.item(i), items[i])))
}

// A leaf has no fields inside it, so its JSON can be read without a search for its slot.
fn is_leaf(kind: Kind) -> Bool { kind is :single(_) | :choices(_) }

fn leaf_value(kind: Kind, tree: Tree) -> Value {
  match (kind, tree) {
    (:single(:integer), :number(number)) if to_whole(number) is some(whole) => :int(whole)
    (:single(:decimal), :number(number)) => :decimal(number.source)
    (:single(:date), :text(text)) if time.Date.parse(text) is some(date) => :date(date)
    (:single(:choice(options)), _) => choice_of(options, tree)
    (:choices(options), :list(items)) => :list(items.map(item => choice_of(options, item)))
    else => plain(tree)
  }
}

// A record spells a number in its own way, so 10 may be 10.00.
fn to_whole(number: json.Number) -> Int? { number.source.without_trailing_zeros().to_int() }

fn choice_of(options: [Option], tree: Tree) -> Value {
  options.first_where(option => leaf_tree(option.value) == tree)?.value
    else options.first_where(option => is_same_number(option.value, tree))?.value
    else plain(tree)
}

fn is_same_number(value: Value, tree: Tree) -> Bool {
  leaf_tree(value) is some(:number(ours)) and tree is :number(theirs) and ours.compare(theirs) == 0
}

fn plain(tree: Tree) -> Value {
  match tree {
    :null => :empty
    :bool(answer) => :bool(answer)
    :number(number) => if number.source.to_int() is some(whole) {
      :int(whole)
    } else {
      :decimal(number.source)
    }
    :text(text) => :text(text)
    :list(items) => :list(items.map(plain))
    :object(object) => {
      var members = Map<Text, Value>()
      for index, member in object.value.values {
        members[object.value.names[index]] = plain(member)
      }

      :group(members)
    }
  }
}
