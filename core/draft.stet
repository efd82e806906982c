// A draft is a form as it stands on the page: each field with what its controls hold.

import ./claims/rule_terms
import ./claims/terms
import ./entry { Entry, Reason }
import ./field { Field, Rows, Single }
import ./option { Option }
import ./paths
import ./value { Value }
import ./wording { Wording }

pub data Node { field: read Field, path: Text, state: State }

pub type State =
  | single(read Single, Entry)
  | choices([Option], Set<Text>)
  | group(List<Node>)
  | rows(read Rows, List<Node>, Pressed?)

// The button of a list that submitted the form.
pub type Pressed = add | remove

// The blank row that Add asks for counts, but has no node until the page is laid out. Many rows may
// start inside it, and they mustn't be built before they've been counted.
pub fn row_count(nodes: [Node], pressed: Pressed?) -> Int {
  if pressed == :add { nodes.size + 1 } else { nodes.size }
}

// A message for whoever is filling in the field at `path`. The path "" is the whole form.
pub data FieldError { path: Text, message: Text }

// Something that was given for `path`, and that the form can't show.
pub data Mismatch { path: Text, reason: Reason }

Mismatch is Shown {
  fn text(self) -> Text { "'{@path}' {@reason}" }
}

// Fills in the fields of the group at `parent`.
pub fn fill_all(fields: [Field], parent: Str, values: Value) -> List<Node> {
  from fields
  claim if terms.are_valid(fields) { succeeds == terms.fit(fields, values) }
  claim if terms.are_valid(fields) and succeeds {
    terms.are_sound(result) and terms.hold(result, values)
  }

  claim if terms.are_valid(fields) and succeeds { terms.are_drafts_of(result, fields) }
  claim if succeeds {
    terms.drafted_rows(result) == terms.shared_rows(fields, values)
  }

  :group(members) = values else fail Mismatch { path: parent, reason: :wrong_kind }

  // A value that has no field would be lost on the way back.
  keys = Set.of(fields.map(field => field.key))
  for key, _ in members {
    if not keys.has(key) {
      fail Mismatch { path: paths.child(parent, key), reason: :no_such_field }
    }
  }

  var nodes = List<Node>()
  for at, field in fields {
    invariant nodes.size == at
    invariant every i in 0..at { nodes[i].field.key == fields[i].key }
    invariant terms.drafted_rows(nodes) == terms.shared_rows(fields[..at], values)

    path = paths.child(parent, field.key)
    value = members.get(field.key) else fail Mismatch { path, reason: :missing }
    nodes.push(fill(field, path, value))
  }

  nodes
}

fn fill(field: Field, take path: Text, value: Value) -> Node {
  from field
  claim if terms.is_valid(field) { succeeds == terms.fits(field, value) }
  claim if terms.is_valid(field) and succeeds {
    terms.is_sound(result) and terms.holds(result, value)
  }

  claim if terms.is_valid(field) and succeeds { terms.is_draft_of(result, field) }
  claim if succeeds { result.field.key == field.key }
  claim if succeeds {
    terms.drafted_rows_in(result) == terms.shared_rows_in(field, value)
  }

  state: State = {
    match field.kind {
      :single(kind) => :single(kind, entry.of_value(kind, value))
      :choices(options) => :choices(options, entry.codes_of(options, value))
      :group(fields) => :group(fill_all(fields, path, value))
      :rows(rows) => :rows(rows, fill_rows(rows, path, value), none)
    }
  } catch Reason(reason) {
    fail Mismatch { path, reason }
  }

  Node { field, path, state }
}

fn fill_rows(rows: Rows, path: Str, value: Value) -> List<Node> {
  from rows
  claim if terms.is_valid(rows.row.value) { succeeds == terms.fits_rows(rows, value) }
  claim if terms.is_valid(rows.row.value) and succeeds {
    terms.hold_rows(result, value) and every node in result { terms.is_sound(node) }
  }

  claim if terms.is_valid(rows.row.value) and succeeds { terms.are_rows_of(result, none, rows) }
  claim if succeeds {
    value is :list(given)
      and result.size == given.size
      and terms.drafted_rows(result) == terms.shared_rows_in_each(rows.row.value, given)
  }

  :list(items) = value else fail Mismatch { path, reason: :wrong_kind }
  if not rows.allows(items.size) { fail Mismatch { path, reason: :too_many_rows } }
  var nodes = List<Node>()
  for index, item in items {
    nodes.push(fill(rows.row.value, paths.row(path, index), item))
  }

  nodes
}

// Returns a field with nothing entered, ticked or chosen, and with its least rows in each list.
pub fn blank(field: Field, take path: Text) -> Node {
  from field
  claim result.field.key == field.key and terms.is_blank_draft(result)
  claim terms.drafted_rows_in(result) == terms.starting_rows_in(field)
  claim if terms.is_valid(field) { terms.is_draft_of(result, field) }

  state: State = match field.kind {
    :single(kind) => :single(kind, entry.blank(kind))
    :choices(options) => :choices(options, Set())
    :group(fields) => :group(blank_all(fields, path))
    :rows(rows) => :rows(rows, blank_rows(rows, path, field.least_rows()), none)
  }

  Node { field, path, state }
}

pub fn blank_all(fields: [Field], parent: Str) -> List<Node> {
  from fields
  claim every node in result { terms.is_blank_draft(node) }
  claim terms.drafted_rows(result) == terms.starting_rows(fields)
  claim if terms.are_valid(fields) { terms.are_drafts_of(result, fields) }

  var nodes = List<Node>()
  for field in fields { nodes.push(blank(field, paths.child(parent, field.key))) }
  nodes
}

fn blank_rows(rows: Rows, path: Str, count: Int) -> List<Node> {
  from rows
  proved require count >= 0
  claim result.size == count and every node in result { terms.is_blank_draft(node) }
  claim terms.drafted_rows(result) == count * terms.starting_rows_in(rows.row.value)
  claim if terms.is_valid(rows.row.value) {
    every node in result { terms.is_draft_of(node, rows.row.value) }
  }

  var nodes = List<Node>()
  for index in 0..count { nodes.push(blank(rows.row.value, paths.row(path, index))) }
  nodes
}

// Returns the values in a draft, or else an error for each entry that isn't a value of its field.
pub fn read_all(nodes: [Node], wording: Wording) -> Reading {
  var errors = List<FieldError>()
  values = read_group(nodes, wording, edit errors)
  if errors.is_empty() { :values(values) } else { :errors(errors) }
}

pub type Reading = values(Value) | errors(List<FieldError>)

fn read_group(nodes: [Node], wording: Wording, edit errors: List<FieldError>) -> Value {
  claim errors.size >= old errors.size
  claim if terms.are_sound(nodes) and errors.size == old errors.size { terms.hold(nodes, result) }
  claim every values: Value {
    if terms.are_sound(nodes) and terms.hold(nodes, values) { errors.size == old errors.size }
  }

  claim if terms.are_sound(nodes) and rule_terms.wrong_paths(nodes).size == 0 {
    errors.size == old errors.size
  }

  var members = Map<Text, Value>()
  for node in nodes {
    members[node.field.key] = read_node(node, wording, edit errors)
  }

  :group(members)
}

fn read_node(node: Node, wording: Wording, edit errors: List<FieldError>) -> Value {
  claim errors.size >= old errors.size
  claim if terms.is_sound(node) and errors.size == old errors.size { terms.holds(node, result) }
  claim every value: Value {
    if terms.is_sound(node) and terms.holds(node, value) { errors.size == old errors.size }
  }

  claim if terms.is_sound(node) and rule_terms.wrong_paths_in(node).size == 0 {
    errors.size == old errors.size
  }

  {
    match node.state {
      :single(kind, held) => entry.to_value(kind, held)
      :choices(options, codes) => entry.value_of_codes(options, codes)
      :group(nodes) => read_group(nodes, wording, edit errors)
      :rows(_, nodes, _) => :list(nodes.map(row => read_node(row, wording, edit errors)))
    }
  } catch mistake {
    errors.push(FieldError { path: node.path, message: wording.message(mistake) })
    :empty  // This only holds the place, since no values are returned beside an error.
  }
}
