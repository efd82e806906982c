// Turns a program's own record into a form's values, by way of its JSON.

import json { Json, Tree }
import time
import ../field { Field, Kind }
import ../option { Option }
import ../value { Value }
import ./from_values { tree_of }
import ./slots { Slot }

// What doesn't fit the fields is kept as it is, for rendering to report.
pub fn values_of<T: Json>(fields: [Field], record: T) -> Value {
  tree = Tree.read_json(json.encode(record)) else panic("JSON reads back")
  group_of(fields, slots.of_record<T>(), tree)
}

fn group_of(fields: [Field], slot: Slot, tree: Tree) -> Value {
  :object(object) = tree else return plain(tree)
  var members = Map<Text, Value>()

  // JSON may leave out a none or a default. If there's no telling what that was, the field gets no
  // value, for rendering to report.
  for field in fields {
    if tree.get(field.key) is some(inner) {
      members[field.key] = field_value(field.kind, inner, () => slot_in_tree(slot, tree, field.key))
    } else if slot_in_tree(slot, tree, field.key).left_out() is some(inner) {
      members[field.key] = field_value(field.kind, inner, () => slot_in_tree(slot, tree, field.key))
    }
  }

  for index, name in object.value.names {
    if not members.has(name) { members[name] = plain(object.value.values[index]) }
  }

  :group(members)
}

fn slot_in_tree(slot: Slot, object: Tree, key: Str) -> Slot {
  slot.named(key, tag => object.get(tag)?.as_text())
}

// Most values need no slot, so it's only looked up for a group or for rows.
fn field_value(kind: Kind, tree: Tree, slot: fn() -> Slot) -> Value {
  match (kind, tree) {
    (:single(:integer), :number(number)) if to_whole(number) is some(whole) => :int(whole)
    (:single(:decimal), :number(number)) => :decimal(number.source)
    (:single(:date), :text(text)) if time.Date.parse(text) is some(date) => :date(date)
    (:single(:choice(options)), _) => choice_of(options, tree)
    (:choices(options), :list(items)) => :list(items.map(item => choice_of(options, item)))
    (:group(fields), _) => group_of(fields, slot(), tree)
    (:rows(rows), :list(items)) => {
      list = slot()
      :list(
        List.filled_by(
          items.size,
          i => field_value(rows.row.value.kind, items[i], () => list.item(i)),
        )
      )
    }
    else => plain(tree)
  }
}

// A record spells a number in its own way, so 10 may be 10.00.
fn to_whole(number: json.Number) -> Int? { number.source.without_trailing_zeros().to_int() }

fn choice_of(options: [Option], tree: Tree) -> Value {
  options.first_where(option => tree_of_option(option) == tree)?.value
    else options.first_where(option => is_same_number(tree_of_option(option), tree))?.value
    else plain(tree)
}

// An option is spelled alike whatever type holds it.
fn tree_of_option(option: Option) -> Tree { tree_of(option.value, () => slots.of_record<Tree>()) }

fn is_same_number(a: Tree, b: Tree) -> Bool {
  (a, b) is (:number(ours), :number(theirs)) and ours.compare(theirs) == 0
}

fn plain(tree: Tree) -> Value {
  match tree {
    :null => :empty
    :bool(answer) => :bool(answer)
    :number(number) => if number.source.to_int() is some(whole) {
      :int(whole)
    } else {
      :decimal(number.source)
    }
    :text(text) => :text(text)
    :list(items) => :list(items.map(plain))
    :object(object) => {
      var members = Map<Text, Value>()
      for index, member in object.value.values {
        members[object.value.names[index]] = plain(member)
      }

      :group(members)
    }
  }
}
