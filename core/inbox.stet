// Sorts the pairs that a browser submitted into a draft.

import ./claims/name_lemmas
import ./claims/sent
import ./claims/terms
import ./draft { Node, Pressed, State }
import ./entry { Entry }
import ./field { Field, Rows, Single }
import ./paths
import ./refusal { BadSubmission }
import ./ticks
import ./value { Value }

// `changed_rows` says that the form was submitted to add or remove a row.
pub data Received { nodes: List<Node>, changed_rows: Bool }

pub fn receive(form: Str, fields: [Field], pairs: [(Text, Text)]) -> Received {
  from fields
  proved require paths.is_key(form) and terms.are_valid(fields)
  claim if succeeds { terms.are_drafts_of(result.nodes, fields) }
  claim if succeeds { terms.changed_lists(result.nodes) <= 1 }
  claim (succeeds and not result.changed_rows) == sent.is_whole(pairs, form, fields)
  claim if succeeds and (not result.changed_rows or sent.removes_nothing(pairs)) {
    every values: Value {
      terms.hold(result.nodes, values) == sent.says_group(pairs, form, fields, values)
    }
  }

  claim if succeeds and not result.changed_rows {
    terms.drafted_rows(result.nodes) == sent.shared_rows(pairs, form, fields)
  }

  // Other names belong to the page around the form, as a CSRF token's does.
  prefix = "{form}."
  var inbox = Inbox { pairs: proof_only(pairs), unread: by_name(pairs, prefix) }
  proof name_lemmas.start_with_group(pairs, form, fields)
  nodes = inbox.group(fields, form, "")

  // Skipping one of these would lose what someone entered.
  for name, _ in inbox.unread { fail BadSubmission { name, fault: :unexpected } }

  Received { nodes, changed_rows: inbox.changed_rows }
}

fn by_name(pairs: [(Text, Text)], prefix: Str) -> Map<Text, List<Text>> {
  claim every name, texts in result { texts == sent.texts(pairs, name) }
  claim every name: Text {
    result.has(name) == (name.starts_with(prefix) and sent.has(pairs, name))
  }

  var found = Map<Text, List<Text>>()
  for at, (name, text) in pairs {
    invariant every other, texts in found { texts == sent.texts(pairs[..at], other) }
    invariant every other: Text {
      found.has(other) == (other.starts_with(prefix) and sent.has(pairs[..at], other))
    }

    if name.starts_with(prefix) { found.get_or_insert(name, []).push(text) }
  }

  found
}

// The values that were sent under each name, in order, until a field takes them.
type Inbox {
  pairs: ProofOnly<List<(Text, Text)>>,
  unread: Map<Text, List<Text>>,
  changed_rows: Bool = false,
}
  claim every name, texts in @unread { texts == sent.texts(@pairs, name) }

spec fn Inbox.is_unread(self, name: Str) -> Bool { @unread.has(name) or not sent.has(@pairs, name) }

spec fn Inbox.has_left(self, is_wanted: fn(Text) -> Bool) -> Bool {
  every name: Text {
    if is_wanted(name) { @is_unread(name) }
  }
}

spec fn Inbox.has_kept_rows(self) -> Bool { not @changed_rows or sent.removes_nothing(@pairs) }

spec fn Inbox.presses_since(self, earlier: Inbox) -> Int {
  Int(@changed_rows) - Int(earlier.changed_rows)
}

// Just these names have been taken since `earlier`.
spec fn Inbox.has_taken(self, earlier: Inbox, is_taken: fn(Text) -> Bool) -> Bool {
  every name: Text {
    @unread.has(name) == (earlier.unread.has(name) and not is_taken(name))
  }
}

// This and the next three methods make the same claims, each for its own part of a form. If that
// part's names are still unread, the method takes them and no others. It accepts the part if it's
// all there, and unless a row was removed, its draft stands for just what the pairs say.
fn Inbox.group(edit self, fields: [Field], name: Str, path: Str) -> List<Node> {
  from fields
  proved require not name.is_empty() and terms.are_valid(fields)
  proved require @has_left(other => sent.is_name_of_group(other, @pairs, name, fields))

  claim identical(@pairs, old @pairs)
  claim if sent.has_group(@pairs, name, fields) { succeeds }
  claim if succeeds { terms.are_drafts_of(result, fields) }
  claim if succeeds {
    @changed_rows == (old @changed_rows or not sent.has_group(@pairs, name, fields))
  }

  claim if succeeds {
    @has_taken(old self, other => sent.is_name_of_group(other, @pairs, name, fields))
  }

  claim if succeeds and @has_kept_rows() {
    every values: Value {
      terms.hold(result, values) == sent.says_group(@pairs, name, fields, values)
    }
  }

  claim if succeeds and not @changed_rows {
    terms.drafted_rows(result) == sent.shared_rows(@pairs, name, fields)
  }

  claim if succeeds { terms.changed_lists(result) == @presses_since(old self) }

  var nodes = List<Node>()
  for at, field in fields {
    invariant @has_taken(
      old self,
      other => sent.is_name_of_group(other, @pairs, name, fields[..at]),
    )

    invariant if @has_kept_rows() {
      every i in 0..at {
        every value: Value {
          terms.holds(nodes[i], value)
            == sent.says(@pairs, sent.child(name, fields[i].key), fields[i], value)
        }
      }
    }

    invariant if not @changed_rows {
      terms.drafted_rows(nodes) == sent.shared_rows(@pairs, name, fields[..at])
    }

    proof name_lemmas.fields_are_apart(@pairs, name, fields[..at], field)
    nodes.push(@node(field, paths.child(name, field.key), paths.child(path, field.key)))
  }

  nodes
}

fn Inbox.node(edit self, field: Field, name: Str, take path: Text) -> Node {
  from field
  proved require not name.is_empty() and terms.is_valid(field)
  proved require @has_left(other => sent.is_name_of(other, @pairs, name, field))

  claim identical(@pairs, old @pairs)
  claim if sent.has_field(@pairs, name, field) { succeeds }
  claim if succeeds {
    result.field.key == field.key and terms.is_draft_of(result, field)
  }

  claim if succeeds {
    @changed_rows == (old @changed_rows or not sent.has_field(@pairs, name, field))
  }

  claim if succeeds {
    @has_taken(old self, other => sent.is_name_of(other, @pairs, name, field))
  }

  claim if succeeds and @has_kept_rows() {
    every value: Value {
      terms.holds(result, value) == sent.says(@pairs, name, field, value)
    }
  }

  claim if succeeds and not @changed_rows {
    terms.drafted_rows_in(result) == sent.shared_rows_in(@pairs, name, field)
  }

  claim if succeeds { terms.changed_lists_in(result) == @presses_since(old self) }

  state: State = match field.kind {
    :single(kind) => :single(kind, @entry(kind, name))
    :choices(options) => :choices(options, @choices(name))
    :group(fields) => :group(@group(fields, name, path))
    :rows(rows) => @rows(rows, name, path)
  }

  Node { field, path, state }
}

// A row may have been sent under any key, but its path has its position.
fn Inbox.rows(edit self, rows: Rows, name: Str, path: Str) -> State {
  from rows
  proved require not name.is_empty() and terms.is_valid(rows.row.value)
  proved require @has_left(other => sent.is_name_of_rows(other, @pairs, name, rows))

  claim identical(@pairs, old @pairs)
  claim if sent.has_rows(@pairs, name, rows) { succeeds }
  claim if succeeds {
    result is :rows(own, found, button)
      and identical(own, rows)
      and terms.are_rows_of(found, button, rows)
  }

  claim if succeeds {
    @changed_rows == (old @changed_rows or not sent.has_rows(@pairs, name, rows))
  }

  claim if succeeds {
    @has_taken(old self, other => sent.is_name_of_rows(other, @pairs, name, rows))
  }

  claim if succeeds and @has_kept_rows() and result is :rows(_, found, _) {
    every value: Value {
      terms.hold_rows(found, value) == sent.says_rows(@pairs, name, rows, value)
    }
  }

  claim if succeeds and not @changed_rows and result is :rows(_, found, button) {
    sent_keys = sent.items(@pairs, name)
    button is none
      and found.size == sent_keys.size
      and terms.drafted_rows(found)
        == sent.shared_rows_in_each(@pairs, name, rows.row.value, sent_keys)
  }

  claim if succeeds and result is :rows(_, found, button) {
    terms.changed_lists(found) + Int(button is not none) == @presses_since(old self)
  }

  // A Remove takes out just one row, and nothing else takes out any. The rows haven't been counted
  // against the allowance yet, so none is built that wasn't sent.
  claim if succeeds and result is :rows(_, found, button) {
    found.size == sent.items(@pairs, name).size - (if button == :remove { 1 } else { 0 })
  }

  var nodes = List<Node>(), pressed: Pressed? = none
  keys = @take_list(name).into_list()
  prove keys == sent.items(@pairs, name)
  proof name_lemmas.rows_are_apart_from_list(@pairs, name, rows)
  for at, key in keys {
    invariant pressed != :add and nodes.size == at - Int(pressed is not none)
    invariant terms.changed_lists(nodes) + Int(pressed is not none) == @presses_since(old self)
    invariant (not @changed_rows)
      == (not old @changed_rows
        and every i in 0..at { sent.has_row(@pairs, sent.child(name, keys[i]), rows) })
    invariant every other: Text {
      @unread.has(other)
        == ((old @unread).has(other) and other != name and every i in 0..at {
          not sent.is_name_of_row(other, @pairs, sent.child(name, keys[i]), rows)
        })
    }

    invariant if sent.removes_nothing(@pairs) { pressed is none }
    invariant if @has_kept_rows() and pressed is none {
      every i in 0..at {
        every value: Value {
          terms.holds(nodes[i], value)
            == sent.says(@pairs, sent.child(name, keys[i]), rows.row.value, value)
        }
      }
    }

    row_name = paths.child(name, key)
    if not paths.is_key(key) { fail BadSubmission { name: row_name, fault: :unexpected } }

    proof name_lemmas.rows_are_apart(@pairs, name, rows, keys[..at], key)
    if @row(rows, row_name, paths.row(path, nodes.size)) is some(row) {
      nodes.push(row)
    } else {
      pressed = :remove
    }
  }

  if rows.has_buttons and @take_flag("{name}:add") {
    @accept_first_press("{name}:add")
    pressed = :add
  }

  if not rows.allows(draft.row_count(nodes, pressed)) {
    fail BadSubmission { name, fault: :too_many_rows }
  }

  :rows(rows, nodes, pressed)
}

// Returns none if the row's button was pressed to remove it.
fn Inbox.row(edit self, rows: Rows, name: Str, take path: Text) -> Node? {
  from rows
  proved require not name.is_empty() and terms.is_valid(rows.row.value)
  proved require @has_left(other => sent.is_name_of_row(other, @pairs, name, rows))

  claim identical(@pairs, old @pairs)
  claim if sent.has_row(@pairs, name, rows) { succeeds and result is not none }
  claim if succeeds and result is some(row) { terms.is_draft_of(row, rows.row.value) }
  claim if succeeds {
    @changed_rows == (old @changed_rows or not sent.has_row(@pairs, name, rows))
  }

  claim if succeeds {
    @has_taken(old self, other => sent.is_name_of_row(other, @pairs, name, rows))
  }

  claim if succeeds and sent.removes_nothing(@pairs) { result is not none }
  claim if succeeds and @has_kept_rows() and result is some(row) {
    every value: Value {
      terms.holds(row, value) == sent.says(@pairs, name, rows.row.value, value)
    }
  }

  claim if succeeds and not @changed_rows and result is some(row) {
    terms.drafted_rows_in(row) == sent.shared_rows_in(@pairs, name, rows.row.value)
  }

  claim if succeeds {
    (if result is some(row) { terms.changed_lists_in(row) } else { 1 }) == @presses_since(old self)
  }

  proof name_lemmas.row_is_apart_from_button(@pairs, name, rows.row.value)
  node = @node(rows.row.value, name, path)
  if rows.has_buttons and @take_flag("{name}:remove") {
    @accept_first_press("{name}:remove")
    return none
  }

  node
}

// A browser sends one button at most. A forger who could press every Add would get a huge page.
fn Inbox.accept_first_press(edit self, button: Str) fails BadSubmission {
  if @changed_rows { fail BadSubmission { name: button, fault: :second_press } }

  @changed_rows = true
}

fn Inbox.entry(edit self, kind: Single, name: Str) -> Entry {
  spec is_fresh = (old self).has_left(other => sent.is_name_of_single(other, name, kind))

  claim if is_fresh { succeeds == sent.has_single(@pairs, name, kind) }
  claim if is_fresh and succeeds {
    result.text == sent.entered(@pairs, name, kind)
      and result.is_unset == sent.is_unset(@pairs, name, kind)
  }

  claim if succeeds {
    @has_taken(old self, other => sent.is_name_of_single(other, name, kind))
  }

  match kind {
    :line(_) => Entry { text: @take_one(name), is_unset: @take_flag("{name}:unset") }
    :multiline => Entry { text: @take_lines(name), is_unset: @take_flag("{name}:unset") }
    :integer | :decimal | :date => Entry { text: @take_one(name) }
    :checkbox => Entry { text: @take_one_after_companion(name, entry.unticked) }
    :choice(_) => Entry { text: @take_one_after_companion(name, "") }
  }
}

fn Inbox.choices(edit self, name: Str) -> Set<Text> {
  spec is_fresh = (old self).has_left(other => other == name or other == name + ":order")

  claim if is_fresh { succeeds == sent.has_list(@pairs, name) }
  claim if is_fresh and succeeds { result.keys() == sent.chosen(@pairs, name) }
  claim if succeeds { not result.has("") }
  claim if succeeds {
    every other: Text {
      @unread.has(other)
        == ((old @unread).has(other) and other != name and other != name + ":order")
    }
  }

  ticked = @take_list(name)
  ticks.in_order(@take_all("{name}:order"), ticked)
}

// Returns what was sent for a list, apart from its companion's "".
fn Inbox.take_list(edit self, name: Str) -> Set<Text> {
  claim if (old self).is_unread(name) { succeeds == sent.has_list(@pairs, name) }
  claim if (old self).is_unread(name) and succeeds { result.keys() == sent.items(@pairs, name) }
  claim if succeeds { not result.has("") }
  claim every other: Text {
    @unread.has(other) == (other != name and (old @unread).has(other))
  }

  texts = @take_all(name)
  if texts.is_empty() { fail BadSubmission { name, fault: :missing } }
  var items = Set.of(texts)
  if items.size < texts.size { fail BadSubmission { name, fault: :repeated } }
  prove items.keys() == texts
  items.retain(item => not item.is_empty())
  items
}

// Text that hasn't been edited gets back the line breaks that it was given with.
fn Inbox.take_lines(edit self, name: Str) -> Text {
  text = entry.with_line_feeds(@take_one(name))
  encoded = @take_at_most_one("{name}:exact") else return text
  exact = encoded.percent_decode()
    else fail BadSubmission { name: "{name}:exact", fault: :not_utf8 }

  if entry.with_line_feeds(exact) == text { exact } else { text }
}

// Takes a name whose value doesn't matter, such as a button's, and says whether it was sent.
fn Inbox.take_flag(edit self, name: Str) -> Bool { @take_at_most_one(name) is not none }

// Returns what the control sent, or its companion's value if it sent nothing.
fn Inbox.take_one_after_companion(edit self, name: Str, companion: Str) -> Text {
  var texts = @take_all(name)
  if texts.size == 2 and texts[0] == companion { _ = texts.remove(0) }
  only(name, texts) else fail BadSubmission { name, fault: :missing }
}

// Every field sends something, so one that didn't is never taken to be false or empty.
fn Inbox.take_one(edit self, name: Str) -> Text {
  @take_at_most_one(name) else fail BadSubmission { name, fault: :missing }
}

fn Inbox.take_at_most_one(edit self, name: Str) -> Text? { only(name, @take_all(name)) }

fn Inbox.take_all(edit self, name: Str) -> List<Text> {
  claim if (old self).is_unread(name) { result == sent.texts(@pairs, name) }
  claim every other: Text {
    @unread.has(other) == (other != name and (old @unread).has(other))
  }

  @unread.swap_remove(name) else []
}

fn only(name: Str, take texts: List<Text>) -> Text? {
  if texts.size > 1 { fail BadSubmission { name, fault: :repeated } }
  texts.pop()
}
