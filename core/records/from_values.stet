// Makes one try at turning a form's values into a record, by way of its JSON.

import json { Json, Tree }
import ../draft { Mismatch }
import ../value { Value }
import ./blame
import ./slots { Slot }

pub fn read_record<T: Json + Owned>(slot: Slot, values: Value) -> T {
  source = json_of(slot, values)
  record = json.decode_strict<T>(source, ignores_unknown_names: true)

  // The record would lose such a value, and whoever is filling in the form can't mend that.
  _ = json.decode_strict<T>(source) catch _ {
    // A reader that refuses unknown names refuses 3.0 for an integer too, so that's ruled out.
    json.decode_strict<T>(json_of(slot, without_trailing_zeros(slot, values))) catch error {
      fail Mismatch { path: blame.path_in_json(error), reason: :not_in_record }
    }
  }

  record
}

fn without_trailing_zeros(slot: Slot, value: Value) -> Value {
  match value {
    :decimal(digits) if not slot.keeps_digits() => :decimal(digits.without_trailing_zeros())
    :list(items) =>
      :list(List.filled_by(items.size, i => without_trailing_zeros(slot.item(i), items[i])))
    :group(members) => Value.of(members.map((key, member) => {
      (key, without_trailing_zeros(slot_in_group(slot, value, key), member))
    }))
    else => value
  }
}

fn json_of(slot: Slot, values: Value) -> Text { tree_of(slot, values).json() }

// Finding a slot takes a search, so it's only done for the values that need one.
fn tree_of(slot: Slot, value: Value) -> Tree {
  match value {
    :list(items) => :list(
      List.filled_by(items.size, i => leaf_tree(items[i]) else tree_of(slot.item(i), items[i]))
    )
    :group(members) => {
      var object = json.from_members([])
      for key, member in members {
        if member is :empty and slot_in_group(slot, value, key).is_none_only_if_left_out() {
          continue
        }

        tree = leaf_tree(member) else tree_of(slot_in_group(slot, value, key), member)
        _ = object.put(key, tree)
      }

      object
    }
    else => leaf_tree(value) else never
  }
}

// Returns none for a list or a group. Any other value is spelled alike whatever type holds it.
pub fn leaf_tree(value: Value) -> Tree? {
  claim result is not none or value is :list(_) | :group(_)

  match value {
    :empty => :null
    :bool(answer) => :bool(answer)
    :int(number) => json.from_int(number)
    :decimal(digits) => if json.Number.of(digits) is some(number) {
      :number(number)
    } else {
      :text(digits)
    }
    :date(date) => :text("{date}")
    :text(text) => :text(text)
    :list(_) | :group(_) => none
  }
}

pub fn slot_in_group(slot: Slot, group: Value, key: Str) -> Slot {
  from slot

  slot.named(key, tag => if group.at(tag) is some(:text(text)) { text } else { none })
}
