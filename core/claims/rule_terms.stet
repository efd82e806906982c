// The terms in which claims say that a field's rules are kept. None of this is ever run.

import ../draft { Node }
import ../entry { with_line_feeds }
import ../field { Field, Kind }
import ../field_rules { Bound }
import ../value { Value }
import ./terms

// No value breaks a rule, in any row or at any depth.
pub spec fn are_kept(fields: [Field], values: Value) -> Bool {
  :group(members) = values else return false
  every field in fields {
    members.get(field.key) is some(value) and are_kept_throughout(field, value)
  }
}

pub spec fn are_kept_throughout(field: Field, value: Value) -> Bool {
  are_kept_by_value(field, value) and match field.kind {
    :single(_) | :choices(_) => true
    :group(fields) => are_kept(fields, value)
    :rows(rows) => value is :list(items)
      and every item in items { are_kept_throughout(rows.row.value, item) }
  }
}

// The field's own rules are kept, whatever those inside it are.
pub spec fn are_kept_by_value(field: Field, value: Value) -> Bool {
  (field.rules.required is none or is_answer(field.kind, value))
    and every bound in field.rules.bounds { is_within(bound, value) }
}

spec fn is_answer(kind: Kind, value: Value) -> Bool {
  match kind {
    :single(:line(_) | :multiline) => value is :text(text) and not text.is_blank()
    :single(:choice(_)) => value is not :empty | :text("")
    :single(:checkbox) => value is :bool(true)
    else => value is not :empty
  }
}

spec fn is_within(bound: Bound, value: Value) -> Bool {
  match (bound.measure, value) {
    (:value | :length, :empty | :text("")) => true
    (:value, _) if bound.side is :least => not terms.is_above(bound.limit, value)
    (:value, _) => not terms.is_above(value, bound.limit)
    (:length, :text(text)) => allows(bound, with_line_feeds(text).char_count())
    (:count, :list(items)) => allows(bound, items.size)
    else => false
  }
}

spec fn allows(bound: Bound, size: Int) -> Bool {
  :int(limit) = bound.limit else return false
  if bound.side is :least { size >= limit } else { size <= limit }
}

// What's entered in this field can be read, and keeps its own rules. A list's rows count even if
// they can't be read.
pub spec fn is_right(node: Node) -> Bool {
  match node.state {
    :single(_, _) | :choices(_, _) => any value: Value {
      terms.holds(node, value) and are_kept_by_value(node.field, value)
    }
    :group(_) => true
    :rows(_, nodes, _) => every bound in node.field.rules.bounds { allows(bound, nodes.size) }
  }
}

// The path of each field that's wrong, in the order of the page.
pub spec fn wrong_paths(nodes: [Node]) -> [Text] {
  claim (result.size == 0) == every node in nodes { wrong_paths_in(node).size == 0 }

  last = nodes.last() else return []
  wrong_paths(nodes[..nodes.size - 1]) + wrong_paths_in(last)
}

pub spec fn wrong_paths_in(node: Node) -> [Text] {
  own: [Text] = if is_right(node) { [] } else { [node.path] }
  if node.state is :group(nodes) | :rows(_, nodes, _) { own + wrong_paths(nodes) } else { own }
}
