// Facts about the terms in terms.stet and rule_terms.stet that take an induction over a draft.

import ../draft { Node }
import ../field { Field }
import ../value { Value }
import ./rule_terms
import ./terms

// A draft can't stand for two different values.
pub proof fn holds_one(nodes: [Node]) {
  require terms.are_sound(nodes)
  claim every a: Value {
    every b: Value {
      if terms.hold(nodes, a) and terms.hold(nodes, b) { terms.is_same(a, b) }
    }
  } by {
    group_holds_one(nodes, a, b)
  }
}

proof fn group_holds_one(nodes: [Node], a: Value, b: Value) {
  require terms.are_sound(nodes) and terms.hold(nodes, a) and terms.hold(nodes, b)
  claim terms.is_same(a, b)

  if (a, b) is (:group(ours), :group(theirs)) {
    prove every node in nodes { terms.is_same(ours[node.field.key], theirs[node.field.key]) } by {
      node_holds_one(node, ours[node.field.key], theirs[node.field.key])
    }
  }
}

proof fn node_holds_one(node: Node, a: Value, b: Value) {
  require terms.is_sound(node) and terms.holds(node, a) and terms.holds(node, b)
  claim terms.is_same(a, b)

  if node.state is :group(nodes) { group_holds_one(nodes, a, b) }
  if node.state is :rows(_, nodes, _) and (a, b) is (:list(ours), :list(theirs)) {
    prove every i in 0..nodes.size { terms.is_same(ours[i], theirs[i]) } by {
      node_holds_one(nodes[i], ours[i], theirs[i])
    }
  }
}

// A valid form's draft is sound, and can only stand for values that fit the form.
pub proof fn group_fits(nodes: [Node], fields: [Field]) {
  require terms.are_valid(fields) and terms.are_drafts_of(nodes, fields)
  claim terms.are_sound(nodes)
  claim every values: Value {
    if terms.hold(nodes, values) { terms.fit(fields, values) }
  }

  prove every i, node in nodes {
    terms.is_sound(node) and every value: Value {
      if terms.holds(node, value) { terms.fits(fields[i], value) }
    }
  } by {
    node_fits(node, fields[i])
  }
}

proof fn node_fits(node: Node, field: Field) {
  require terms.is_valid(field) and terms.is_draft_of(node, field)
  claim terms.is_sound(node)
  claim every value: Value {
    if terms.holds(node, value) { terms.fits(field, value) }
  }

  if node.state is :group(nodes) and field.kind is :group(fields) { group_fits(nodes, fields) }
  if node.state is :rows(_, nodes, _) and field.kind is :rows(rows) {
    prove every row in nodes {
      terms.is_sound(row) and every value: Value {
        if terms.holds(row, value) { terms.fits(rows.row.value, value) }
      }
    } by {
      node_fits(row, rows.row.value)
    }
  }
}

// A draft takes at least as much of the allowance as its values, which lack any row that's being
// added.
pub proof fn counts_every_row(nodes: [Node], fields: [Field]) {
  require terms.are_drafts_of(nodes, fields)
  claim every values: Value {
    if terms.hold(nodes, values) {
      terms.drafted_rows(nodes) >= terms.shared_rows(fields, values)
    }
  } by {
    group_counts_every_row(nodes, fields, values, nodes.size)
  }
}

proof fn group_counts_every_row(nodes: [Node], fields: [Field], values: Value, count: Int) {
  require terms.are_drafts_of(nodes, fields) and terms.hold(nodes, values)
  require 0 <= count <= nodes.size
  claim terms.drafted_rows(nodes[..count]) >= terms.shared_rows(fields[..count], values)

  if count > 0 and values is :group(members) {
    group_counts_every_row(nodes, fields, values, count - 1)
    node_counts_every_row(nodes[count - 1], fields[count - 1], members[fields[count - 1].key])
  }
}

proof fn node_counts_every_row(node: Node, field: Field, value: Value) {
  require terms.is_draft_of(node, field) and terms.holds(node, value)
  claim terms.drafted_rows_in(node) >= terms.shared_rows_in(field, value)
}

// A draft that can be read has no field that's wrong exactly when its values break no rule.
pub proof fn finds_every_break(nodes: [Node], fields: [Field]) {
  require terms.are_valid(fields) and terms.are_drafts_of(nodes, fields)
  claim every values: Value {
    if terms.hold(nodes, values) {
      (rule_terms.wrong_paths(nodes).size == 0) == rule_terms.are_kept(fields, values)
    }
  } by {
    group_finds_every_break(nodes, fields, values)
  }
}

proof fn group_finds_every_break(nodes: [Node], fields: [Field], values: Value) {
  require terms.are_valid(fields)
    and terms.are_drafts_of(nodes, fields)
    and terms.hold(nodes, values)
  claim (rule_terms.wrong_paths(nodes).size == 0) == rule_terms.are_kept(fields, values)

  if values is :group(members) {
    prove every i, node in nodes {
      (rule_terms.wrong_paths_in(node).size == 0)
        == rule_terms.are_kept_throughout(fields[i], members[fields[i].key])
    } by {
      node_finds_every_break(node, fields[i], members[fields[i].key])
    }
  }
}

proof fn node_finds_every_break(node: Node, field: Field, value: Value) {
  require terms.is_valid(field) and terms.is_draft_of(node, field) and terms.holds(node, value)
  claim (rule_terms.wrong_paths_in(node).size == 0) == rule_terms.are_kept_throughout(field, value)

  if node.state is :group(nodes) and field.kind is :group(fields) {
    group_finds_every_break(nodes, fields, value)
  }

  if node.state is :rows(_, nodes, _) and field.kind is :rows(rows) and value is :list(items) {
    prove every i, row in nodes {
      (rule_terms.wrong_paths_in(row).size == 0)
        == rule_terms.are_kept_throughout(rows.row.value, items[i])
    } by {
      node_finds_every_break(row, rows.row.value, items[i])
    }
  }
}

// A blank draft can only stand for blank values.
pub proof fn group_is_blank(nodes: [Node], fields: [Field]) {
  require terms.are_drafts_of(nodes, fields) and every node in nodes { terms.is_blank_draft(node) }
  claim every values: Value {
    if terms.hold(nodes, values) { terms.are_blank(fields, values) }
  }

  prove every i, node in nodes {
    every value: Value {
      if terms.holds(node, value) { terms.is_blank(fields[i], value) }
    }
  } by {
    node_is_blank(node, fields[i])
  }
}

proof fn node_is_blank(node: Node, field: Field) {
  require terms.is_draft_of(node, field) and terms.is_blank_draft(node)
  claim every value: Value {
    if terms.holds(node, value) { terms.is_blank(field, value) }
  }

  if node.state is :rows(_, nodes, _) and field.kind is :rows(rows) {
    prove every row in nodes {
      every value: Value {
        if terms.holds(row, value) { terms.is_blank(rows.row.value, value) }
      }
    } by {
      node_is_blank(row, rows.row.value)
    }
  }
}
