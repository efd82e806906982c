// Laws about several calls. Nothing imports this file, which is only here for its proofs.

import ../../webform { Form, Submission }
import ../draft
import ../field { Field }
import ../paths
import ../value { Value }
import ../wording { Wording }
import ./draft_lemmas
import ./rule_terms
import ./terms

// Whatever a form is given to hold reads back as the same values, with its groups, its rows and the
// order of its lists of choices.
pub fn form_reads_back(fields: [Field], values: Value, wording: Wording) -> ProofOnly<Bool> {
  proved require terms.are_valid(fields)
  claim result

  nodes = draft.fill_all(fields, "", values) catch _ { return proof_only(true) }
  :values(back) = draft.read_all(nodes, wording) else return proof_only(false)
  proof draft_lemmas.holds_one(nodes)
  proof_only(terms.is_same(back, values))
}

// A check completes exactly when decoding does and its values break no rule, and with those values.
pub fn check_agrees_with_decode(form: Form, pairs: [(Text, Text)]) -> ProofOnly<Bool> {
  claim result

  decoded = values_in(form.decode(pairs)) catch _ { none }
  checked = values_in(form.check(pairs)) catch _ { none }
  values = decoded else return proof_only(checked is none)
  errors = form.check_values(values) catch _ { return proof_only(false) }
  if not errors.is_empty() { return proof_only(checked is none) }
  proof_only(checked is some(same) and terms.is_same(values, same))
}

fn values_in(submission: Submission) -> Value? {
  if submission is :complete(values) { values } else { none }
}

// Two fields have the same name only if they have the same key in the same group.
pub proof fn names_are_distinct(group: Str, key: Str, other_group: Str, other_key: Str) {
  require paths.is_key(key) and paths.is_key(other_key)
  require not group.is_empty() and not other_group.is_empty()

  claim if paths.child(group, key) == paths.child(other_group, other_key) {
    group == other_group and key == other_key
  }
}

// A row sends its number as a key, and is looked for under the name that it was rendered with. So
// the law above covers rows too.
pub proof fn rows_are_named_by_keys(list: Str, index: Int, other_index: Int) {
  require not list.is_empty()

  claim paths.is_key("{index}") and paths.row(list, index) == paths.child(list, "{index}")
  claim if paths.row(list, index) == paths.row(list, other_index) { index == other_index }
}

// Values that keep every rule take at least as much of the allowance as the starting rows do. So a
// description is only refused for those rows if nobody could ever have completed its form.
pub proof fn starting_rows_are_fewest(fields: [Field], values: Value) {
  require terms.are_valid(fields) and rule_terms.are_kept(fields, values)
  claim terms.shared_rows(fields, values) >= terms.starting_rows(fields)

  if fields.last() is some(last) and values is :group(members) {
    starting_rows_are_fewest(fields[..fields.size - 1], values)
    starting_rows_are_fewest_in(last, members[last.key])
  }
}

proof fn starting_rows_are_fewest_in(field: Field, value: Value) {
  require terms.is_valid(field) and rule_terms.are_kept_throughout(field, value)
  claim terms.shared_rows_in(field, value) >= terms.starting_rows_in(field)

  if field.kind is :rows(rows) and value is :list(items) {
    starting_rows_are_fewest_in_each(rows.row.value, items)
  }
}

proof fn starting_rows_are_fewest_in_each(row: Field, items: [Value]) {
  require terms.is_valid(row) and every item in items { rule_terms.are_kept_throughout(row, item) }
  claim terms.shared_rows_in_each(row, items) >= items.size * terms.starting_rows_in(row)

  if items.last() is some(last) {
    starting_rows_are_fewest_in_each(row, items[..items.size - 1])
    starting_rows_are_fewest_in(row, last)
  }
}
