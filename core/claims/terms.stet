// The terms in which claims speak of descriptions, values and drafts. None of this is ever run.

import time
import ../decimals
import ../draft { Node, Pressed }
import ../field { Field, Kind, Rows, Single }
import ../field_rules { Bound }
import ../option { Option }
import ../paths
import ../value { Value }
import ../wording { Wording }

// Each field is well described, and has a key of its own.
pub spec fn are_valid(fields: [Field]) -> Bool {
  (every i in 0..fields.size {
    every j in 0..i { fields[i].key != fields[j].key }
  }) and every field in fields { paths.is_key(field.key) and is_valid(field) }
}

pub spec fn is_valid(field: Field) -> Bool {
  if field.label.is_blank() or (field.is_hidden and field.kind is not :single(_)) { return false }
  if not has_valid_rules(field) { return false }
  match field.kind {
    :single(kind) => is_valid_single(kind)
    :choices(options) => are_valid_options(options)
      and every option in options { option.code() != "" }
    :group(fields) => are_valid(fields)
    :rows(rows) => is_valid(rows.row.value)
  }
}

// Each rule suits the field, which isn't hidden, and no least is above a most.
pub spec fn has_valid_rules(field: Field) -> Bool {
  bounds = field.rules.bounds
  (field.rules.required is none or (not field.is_hidden and field.kind is :single(_)))
    and (every bound in bounds { not field.is_hidden and suits(bound, field.kind) })
    and every least in bounds {
      every most in bounds {
        if least.side is :least and most.side is :most { not is_above(least.limit, most.limit) }
      }
    }
}

spec fn suits(bound: Bound, kind: Kind) -> Bool {
  match kind {
    :single(:integer) => bound.measure is :value and bound.limit is :int(_)
    :single(:date) => bound.measure is :value and bound.limit is :date(_)
    :single(:decimal) =>
      bound.measure is :value and bound.limit is :decimal(digits) and decimals.is_decimal(digits)
    :single(:line(_) | :multiline) => bound.measure is :length and bound.limit is :int(_)
    :choices(_) => bound.measure is :count and bound.limit is :int(_)
    :rows(rows) => (bound.measure, bound.side, bound.limit) is (:count, :least, :int(least))
      and has_room(rows, least)
      and share(rows, least) <= 1000
    :single(:checkbox | :choice(_)) | :group(_) => false
  }
}

pub spec fn is_above(a: Value, b: Value) -> Bool {
  match (a, b) {
    (:int(ours), :int(theirs)) => ours > theirs
    (:date(ours), :date(theirs)) => ours > theirs
    (:decimal(ours), :decimal(theirs)) => decimals.is_less(theirs, ours)
    else => false
  }
}

pub spec fn is_valid_single(kind: Single) -> Bool {
  if kind is :choice(options) { are_valid_options(options) } else { true }
}

// Each option has a label, and is submitted as a text of its own.
pub spec fn are_valid_options(options: [Option]) -> Bool {
  (every option in options { not option.label.is_blank() and option.can_be_submitted() })
    and every i in 0..options.size {
      every j in 0..i { options[i].code() != options[j].code() }
    }
}

pub spec fn labels_buttons(wording: Wording) -> Bool {
  not (wording.add_row.is_blank() or wording.remove_row.is_blank() or wording.submit.is_blank())
}

// There's a value that fits each field, and no other.
pub spec fn fit(fields: [Field], values: Value) -> Bool {
  :group(members) = values else return false
  (every key, _ in members {
    any field in fields { field.key == key }
  }) and every field in fields { members.get(field.key) is some(value) and fits(field, value) }
}

pub spec fn fits(field: Field, value: Value) -> Bool {
  match field.kind {
    :single(kind) => fits_single(kind, value)
    :choices(options) => fits_choices(options, value)
    :group(fields) => fit(fields, value)
    :rows(rows) => fits_rows(rows, value)
  }
}

pub spec fn fits_rows(rows: Rows, value: Value) -> Bool {
  :list(items) = value else return false
  has_room(rows, items.size) and every item in items { fits(rows.row.value, item) }
}

pub spec fn has_room(rows: Rows, count: Int) -> Bool {
  not (rows.max_rows is some(most) and count > most)
}

// The lists that set no `max_rows` have at most 1,000 rows between them, at any depth.
pub spec fn fit_allowance(fields: [Field], values: Value) -> Bool {
  shared_rows(fields, values) <= 1000
}

pub spec fn shared_rows(fields: [Field], values: Value) -> Int {
  :group(members) = values else return 0
  fields.sum(field => if members.get(field.key) is some(value) {
    shared_rows_in(field, value)
  } else {
    0
  })
}

pub spec fn shared_rows_in(field: Field, value: Value) -> Int {
  match field.kind {
    :group(fields) => shared_rows(fields, value)
    :rows(rows) if value is :list(items) =>
      share(rows, items.size) + shared_rows_in_each(rows.row.value, items)
    else => 0
  }
}

// With a `sum`, the prover couldn't see that this recursion ends.
pub spec fn shared_rows_in_each(row: Field, items: [Value]) -> Int {
  last = items.last() else return 0
  shared_rows_in_each(row, items[..items.size - 1]) + shared_rows_in(row, last)
}

// How much of the allowance a list's own rows take.
pub spec fn share(rows: Rows, count: Int) -> Int {
  if rows.max_rows is none { count } else { 0 }
}

pub spec fn fits_choices(options: [Option], value: Value) -> Bool {
  :list(items) = value else return false
  every i, item in items {
    offers(options, item) and every j in 0..i { items[j] != item }
  }
}

pub spec fn fits_single(kind: Single, value: Value) -> Bool {
  match (kind, value) {
    (:choice(options), _) => offers(options, value)
      or (value is :empty and every option in options { option.code() != "" })
    (:checkbox, _) => value is :bool(_)
    (_, :empty) | (:integer, :int(_)) | (:date, :date(_)) => true
    (:line(_), :text(text)) => not (text.has(0) or text.has('\n') or text.has('\r'))
    (:multiline, :text(text)) => not text.has(0)
    (:decimal, :decimal(digits)) => decimals.is_decimal(digits)
    else => false
  }
}

pub spec fn offers(options: [Option], value: Value) -> Bool {
  any option in options { option.value == value }
}

// The text in a control stands for this value.
pub spec fn means(kind: Single, text: Str, is_unset: Bool, value: Value) -> Bool {
  if not fits_single(kind, value) { return false }
  match (kind, value) {
    (:choice(options), _) if offers(options, value) => is_code_of(options, text, value)
    (:choice(_), _) => text == ""
    (:line(_) | :multiline, :text(same)) => same == text and not (is_unset and text == "")
    (:line(_) | :multiline, _) => is_unset and text == ""
    (_, :bool(is_ticked)) => text == if is_ticked { "true" } else { "false" }
    (:decimal, _) if decimals.is_decimal(text) => value is :decimal(digits) and digits == text
    _ if text.is_blank() => value is :empty
    (_, :int(number)) => parsed_int(text.trim()) == number
    (_, :decimal(digits)) => decimals.parse(text.trim()) == digits
    (_, :date(date)) => time.Date.parse(text.trim()) == date
    else => false
  }
}

pub spec fn is_code_of(options: [Option], code: Str, value: Value) -> Bool {
  any option in options { option.value == value and option.code() == code }
}

pub spec fn are_codes_of(options: [Option], codes: [Text], value: Value) -> Bool {
  :list(items) = value else return false
  items.size == codes.size and every i, item in items { is_code_of(options, codes[i], item) }
}

// A draft stands for these values, with each row and choice in its place.
pub spec fn hold(nodes: [Node], values: Value) -> Bool {
  :group(members) = values else return false
  (every key, _ in members {
    any node in nodes { node.field.key == key }
  })
    and every node in nodes {
      members.get(node.field.key) is some(value) and holds(node, value)
    }
}

pub spec fn holds(node: Node, value: Value) -> Bool {
  match node.state {
    :single(kind, held) => means(kind, held.text, held.is_unset, value)
    :choices(options, codes) => are_codes_of(options, codes.keys(), value)
    :group(nodes) => hold(nodes, value)
    :rows(_, nodes, _) => hold_rows(nodes, value)
  }
}

pub spec fn hold_rows(nodes: [Node], value: Value) -> Bool {
  :list(items) = value else return false
  items.size == nodes.size and every i, node in nodes { holds(node, items[i]) }
}

// A draft keeps its form's rules about keys and options.
pub spec fn are_sound(nodes: [Node]) -> Bool {
  every i, node in nodes {
    is_sound(node) and every j in 0..i { nodes[j].field.key != node.field.key }
  }
}

pub spec fn is_sound(node: Node) -> Bool {
  match node.state {
    :single(kind, _) => is_valid_single(kind)
    :choices(options, codes) => are_valid_options(options) and not codes.has("")
    :group(nodes) => are_sound(nodes)
    :rows(_, nodes, _) => every row in nodes { is_sound(row) }
  }
}

// This is `a == b`, spelled out, since the prover can't follow that through a Value's Maps.
pub spec fn is_same(a: Value, b: Value) -> Bool {
  match a {
    :list(items) => b is :list(others)
      and items.size == others.size
      and every i, item in items { is_same(item, others[i]) }
    :group(members) => b is :group(others)
      and (every key, _ in others { members.has(key) })
      and every key, member in members { others.get(key) is some(other) and is_same(member, other) }
    else => a == b
  }
}

// A draft has these fields, whatever has been entered in them.
pub spec fn are_drafts_of(nodes: [Node], fields: [Field]) -> Bool {
  nodes.size == fields.size and every i, node in nodes {
    node.field.key == fields[i].key and is_draft_of(node, fields[i])
  }
}

pub spec fn is_draft_of(node: Node, field: Field) -> Bool {
  if not identical(node.field, field) { return false }
  match node.state {
    :single(kind, _) => field.kind is :single(own) and identical(kind, own)
    :choices(options, codes) =>
      field.kind is :choices(own) and identical(options, own) and not codes.has("")
    :group(nodes) => field.kind is :group(fields) and are_drafts_of(nodes, fields)
    :rows(rows, nodes, pressed) =>
      field.kind is :rows(own) and identical(rows, own) and are_rows_of(nodes, pressed, own)
  }
}

pub spec fn is_valid_draft(node: Node) -> Bool {
  is_valid(node.field) and is_draft_of(node, node.field)
}

pub spec fn are_rows_of(nodes: [Node], pressed: Pressed?, rows: Rows) -> Bool {
  has_room(rows, nodes.size + added(pressed))
    and every node in nodes { is_draft_of(node, rows.row.value) }
}

pub spec fn added(pressed: Pressed?) -> Int {
  if pressed == :add { 1 } else { 0 }
}

// How many of a draft's lists have had a row added or removed.
pub spec fn changed_lists(nodes: [Node]) -> Int {
  claim result >= 0

  nodes.sum(node => changed_lists_in(node))
}

pub spec fn changed_lists_in(node: Node) -> Int {
  claim result >= 0

  match node.state {
    :single(_, _) | :choices(_, _) => 0
    :group(nodes) | :rows(_, nodes, none) => changed_lists(nodes)
    :rows(_, nodes, some(_)) => changed_lists(nodes) + 1
  }
}

// The allowance holds for a draft too, though one that has a typo stands for no values.
pub spec fn drafts_fit_allowance(nodes: [Node]) -> Bool { drafted_rows(nodes) <= 1000 }

pub spec fn drafted_rows(nodes: [Node]) -> Int {
  claim result >= 0

  nodes.sum(node => drafted_rows_in(node))
}

pub spec fn drafted_rows_in(node: Node) -> Int {
  claim result >= 0

  match node.state {
    :single(_, _) | :choices(_, _) => 0
    :group(nodes) => drafted_rows(nodes)
    :rows(rows, nodes, pressed) => {
      inside_new_row = if pressed == :add { starting_rows_in(rows.row.value) } else { 0 }
      share(rows, nodes.size + added(pressed)) + drafted_rows(nodes) + inside_new_row
    }
  }
}

// The fewest rows that meet each of a list's leasts.
pub spec fn least_rows(bounds: [Bound]) -> Int {
  claim result >= 0
  claim every bound in bounds {
    if (bound.side, bound.limit) is (:least, :int(least)) { least <= result }
  }

  claim result == 0 or any bound in bounds {
    (bound.side, bound.limit) is (:least, :int(least)) and least == result
  }

  last = bounds.last() else return 0
  earlier = least_rows(bounds[..bounds.size - 1])
  if (last.side, last.limit) is (:least, :int(least)) and least > earlier { least } else { earlier }
}

// How much of the allowance is taken when every list has its least rows.
pub spec fn starting_rows(fields: [Field]) -> Int {
  claim result >= 0

  fields.sum(field => starting_rows_in(field))
}

pub spec fn starting_rows_in(field: Field) -> Int {
  claim result >= 0

  match field.kind {
    :single(_) | :choices(_) => 0
    :group(fields) => starting_rows(fields)
    :rows(rows) => least_rows(field.rules.bounds) * share_of_new_row(rows)
  }
}

pub spec fn share_of_new_row(rows: Rows) -> Int {
  claim result >= 0

  share(rows, 1) + starting_rows_in(rows.row.value)
}

// Nothing is filled in, and each list has exactly its least rows.
pub spec fn are_blank(fields: [Field], values: Value) -> Bool {
  :group(members) = values else return false
  every field in fields {
    members.get(field.key) is some(value) and is_blank(field, value)
  }
}

pub spec fn is_blank(field: Field, value: Value) -> Bool {
  match field.kind {
    :single(:checkbox) => value is :bool(false)
    :single(kind) => means(kind, "", false, value)
    :choices(_) => value is :list(items) and items.size == 0
    :group(fields) => are_blank(fields, value)
    :rows(rows) => value is :list(items)
      and items.size == least_rows(field.rules.bounds)
      and every item in items { is_blank(rows.row.value, item) }
  }
}

pub spec fn is_blank_draft(node: Node) -> Bool {
  match node.state {
    :single(:checkbox, held) => held.text == "false"
    :single(_, held) => held.text == "" and not held.is_unset
    :choices(_, codes) => codes.size == 0
    :group(nodes) => every inner in nodes { is_blank_draft(inner) }
    :rows(_, nodes, pressed) => pressed is none
      and nodes.size == least_rows(node.field.rules.bounds)
      and every row in nodes { is_blank_draft(row) }
  }
}
