// Finds all that's wrong in a draft: entries that can't be read, and rules that are broken.

import ./claims/rule_terms
import ./claims/terms
import ./draft { FieldError, Node }
import ./entry
import ./field { Field, Single }
import ./value { Value }
import ./wording { Wording }

// Returns one error for each field that's wrong, in the order of the page.
pub fn errors_in(nodes: [Node], wording: Wording) -> List<FieldError> {
  proved require every node in nodes { terms.is_valid_draft(node) }
  claim result.map(error => error.path) == rule_terms.wrong_paths(nodes)

  var errors = List<FieldError>()
  for node in nodes {
    if own_error(node, wording) is some(message) {
      errors.push(FieldError { path: node.path, message })
    }

    if node.state is :group(inner) | :rows(_, inner, _) { errors += errors_in(inner, wording) }
  }

  errors
}

// Says what's wrong with a field itself, whatever is wrong with those inside it.
fn own_error(node: Node, wording: Wording) -> Text? {
  proved require terms.is_valid_draft(node)
  claim (result is none) == rule_terms.is_right(node)

  {
    match node.state {
      :single(kind, held) => broken_rule(node.field, kind, entry.to_value(kind, held), wording)
      :choices(options, codes) => {
        _ = entry.value_of_codes(options, codes)  // This fails if an option has been withdrawn.
        broken_bound(node.field, :int(codes.size), wording)
      }
      :rows(_, rows, _) => broken_bound(node.field, :int(rows.size), wording)
      :group(_) => none
    }
  } catch mistake {
    wording.message(mistake)
  }
}

fn broken_rule(field: Field, kind: Single, value: Value, wording: Wording) -> Text? {
  if field.rules.required is some(required) and not is_answered(kind, value) {
    return if required.message.is_blank() { wording.unanswered(kind) } else { required.message }
  }

  :text(text) = value else return broken_bound(field, value, wording)
  if text.is_empty() { return none }
  broken_bound(field, :int(entry.with_line_feeds(text).char_count()), wording)
}

fn broken_bound(field: Field, amount: Value, wording: Wording) -> Text? {
  bound = try field.rules.bounds.first_where(each => each.excludes(amount))
  if bound.message.is_blank() { wording.out_of_bounds(field.kind, bound) } else { bound.message }
}

fn is_answered(kind: Single, value: Value) -> Bool {
  match (kind, value) {
    (_, :empty) => false
    (:choice(_), :text(text)) => not text.is_empty()
    (_, :text(text)) => not text.is_blank()
    (:checkbox, :bool(is_ticked)) => is_ticked
    else => true
  }
}
