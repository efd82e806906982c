// Facts about the terms in rules.stet and kept.stet that take an induction over a draft.

import ./draft { Node }
import ./field { Field }
import ./kept
import ./rules
import ./value { Value }

// A draft can't stand for two different values.
pub proof fn holds_one(nodes: [Node]) {
  require rules.are_sound(nodes)
  claim every a: Value {
    every b: Value {
      if rules.hold(nodes, a) and rules.hold(nodes, b) { rules.is_same(a, b) }
    }
  } by {
    group_holds_one(nodes, a, b)
  }
}

proof fn group_holds_one(nodes: [Node], a: Value, b: Value) {
  require rules.are_sound(nodes) and rules.hold(nodes, a) and rules.hold(nodes, b)
  claim rules.is_same(a, b)

  if (a, b) is (:group(ours), :group(theirs)) {
    prove every node in nodes { rules.is_same(ours[node.field.key], theirs[node.field.key]) } by {
      node_holds_one(node, ours[node.field.key], theirs[node.field.key])
    }
  }
}

proof fn node_holds_one(node: Node, a: Value, b: Value) {
  require rules.is_sound(node) and rules.holds(node, a) and rules.holds(node, b)
  claim rules.is_same(a, b)

  if node.state is :group(nodes) { group_holds_one(nodes, a, b) }
  if node.state is :rows(_, nodes, _) and (a, b) is (:list(ours), :list(theirs)) {
    prove every i in 0..nodes.size { rules.is_same(ours[i], theirs[i]) } by {
      node_holds_one(nodes[i], ours[i], theirs[i])
    }
  }
}

// A valid form's draft is sound, and can only stand for values that fit the form.
pub proof fn group_fits(nodes: [Node], fields: [Field]) {
  require rules.are_valid(fields) and rules.are_drafts_of(nodes, fields)
  claim rules.are_sound(nodes)
  claim every values: Value {
    if rules.hold(nodes, values) { rules.fit(fields, values) }
  }

  prove every i, node in nodes {
    rules.is_sound(node) and every value: Value {
      if rules.holds(node, value) { rules.fits(fields[i], value) }
    }
  } by {
    node_fits(node, fields[i])
  }
}

proof fn node_fits(node: Node, field: Field) {
  require rules.is_valid(field) and rules.is_draft_of(node, field)
  claim rules.is_sound(node)
  claim every value: Value {
    if rules.holds(node, value) { rules.fits(field, value) }
  }

  if node.state is :group(nodes) and field.kind is :group(fields) { group_fits(nodes, fields) }
  if node.state is :rows(_, nodes, _) and field.kind is :rows(rows) {
    prove every row in nodes {
      rules.is_sound(row) and every value: Value {
        if rules.holds(row, value) { rules.fits(rows.row.value, value) }
      }
    } by {
      node_fits(row, rows.row.value)
    }
  }
}

// A draft takes at least as much of the allowance as its values, which lack any row that's being
// added.
pub proof fn counts_every_row(nodes: [Node], fields: [Field]) {
  require rules.are_drafts_of(nodes, fields)
  claim every values: Value {
    if rules.hold(nodes, values) {
      rules.drafted_rows(nodes) >= rules.shared_rows(fields, values)
    }
  } by {
    group_counts_every_row(nodes, fields, values, nodes.size)
  }
}

proof fn group_counts_every_row(nodes: [Node], fields: [Field], values: Value, count: Int) {
  require rules.are_drafts_of(nodes, fields) and rules.hold(nodes, values)
  require 0 <= count <= nodes.size
  claim rules.drafted_rows(nodes[..count]) >= rules.shared_rows(fields[..count], values)

  if count > 0 and values is :group(members) {
    group_counts_every_row(nodes, fields, values, count - 1)
    node_counts_every_row(nodes[count - 1], fields[count - 1], members[fields[count - 1].key])
  }
}

proof fn node_counts_every_row(node: Node, field: Field, value: Value) {
  require rules.is_draft_of(node, field) and rules.holds(node, value)
  claim rules.drafted_rows_in(node) >= rules.shared_rows_in(field, value)
}

// A draft that can be read has no field that's wrong exactly when its values break no rule.
pub proof fn finds_every_break(nodes: [Node], fields: [Field]) {
  require rules.are_valid(fields) and rules.are_drafts_of(nodes, fields)
  claim every values: Value {
    if rules.hold(nodes, values) {
      (kept.wrong_paths(nodes).size == 0) == kept.by_all(fields, values)
    }
  } by {
    group_finds_every_break(nodes, fields, values)
  }
}

proof fn group_finds_every_break(nodes: [Node], fields: [Field], values: Value) {
  require rules.are_valid(fields)
    and rules.are_drafts_of(nodes, fields)
    and rules.hold(nodes, values)
  claim (kept.wrong_paths(nodes).size == 0) == kept.by_all(fields, values)

  if values is :group(members) {
    prove every i, node in nodes {
      (kept.wrong_paths_in(node).size == 0) == kept.throughout(fields[i], members[fields[i].key])
    } by {
      node_finds_every_break(node, fields[i], members[fields[i].key])
    }
  }
}

proof fn node_finds_every_break(node: Node, field: Field, value: Value) {
  require rules.is_valid(field) and rules.is_draft_of(node, field) and rules.holds(node, value)
  claim (kept.wrong_paths_in(node).size == 0) == kept.throughout(field, value)

  if node.state is :group(nodes) and field.kind is :group(fields) {
    group_finds_every_break(nodes, fields, value)
  }

  if node.state is :rows(_, nodes, _) and field.kind is :rows(rows) and value is :list(items) {
    prove every i, row in nodes {
      (kept.wrong_paths_in(row).size == 0) == kept.throughout(rows.row.value, items[i])
    } by {
      node_finds_every_break(row, rows.row.value, items[i])
    }
  }
}

// A blank draft can only stand for blank values.
pub proof fn group_is_blank(nodes: [Node], fields: [Field]) {
  require rules.are_drafts_of(nodes, fields) and every node in nodes { rules.is_blank_draft(node) }
  claim every values: Value {
    if rules.hold(nodes, values) { rules.are_blank(fields, values) }
  }

  prove every i, node in nodes {
    every value: Value {
      if rules.holds(node, value) { rules.is_blank(fields[i], value) }
    }
  } by {
    node_is_blank(node, fields[i])
  }
}

proof fn node_is_blank(node: Node, field: Field) {
  require rules.is_draft_of(node, field) and rules.is_blank_draft(node)
  claim every value: Value {
    if rules.holds(node, value) { rules.is_blank(field, value) }
  }

  if node.state is :rows(_, nodes, _) and field.kind is :rows(rows) {
    prove every row in nodes {
      every value: Value {
        if rules.holds(row, value) { rules.is_blank(rows.row.value, value) }
      }
    } by {
      node_is_blank(row, rows.row.value)
    }
  }
}
