// The nested values that go into a form and come back out of it.

import time
import ./paths

// `empty` is what a field holds when it has no answer, such as a date that wasn't filled in. A
// `decimal` is kept as its digits, such as "12.50", so that nothing rounds it.
pub type Value =
  | empty
  | bool(Bool)
  | int(Int)
  | decimal(Text)
  | date(time.Date)
  | text(Text)
  | list(List<Value>)
  | group(Map<Text, Value>)

// Makes a group from its keys and their values.
pub fn Value.of(members: [(Text, Value)]) -> Value { :group(Map.of_pairs(members)) }

// Returns the value at a path such as "items.0.quantity", or none if nothing is there.
pub fn Value.at(self, path: Str) -> read Value? {
  if path.is_empty() { return self }
  (step, rest) = path.cut('.')
  if rest == "" { return none }
  inner = try @member(step)
  if rest is some(below) { inner.at(below) } else { inner }
}

// Replaces the value at a path. Returns false, and changes nothing, if nothing is there.
pub fn Value.set(edit self, path: Str, take value: Value) -> Bool {
  if path.is_empty() {
    self = value
    return true
  }

  (step, rest) = path.cut('.')
  if rest == "" { return false }
  edit inner = @member(step) else return false
  inner.set(rest else "", value)
}

fn Value.member(self, step: Str) -> edit Value? {
  match edit self {
    :group(members) => members.get(step)
    :list(rows) => rows.get(try paths.row_number(step))
    else => none
  }
}
