// A row can take a few bytes to send and many to show again. So the lists of a form that set no
// `max_rows` share one allowance of rows.

import ./draft { Mismatch, Node }
import ./rules

pub const total = 1000

pub const complaint: Text =
  "takes the form over the {total} rows that are shared by its lists without `max_rows`"

// Returns how much of the allowance a draft leaves, or fails at the list where it runs out.
pub fn spare_rows(nodes: [Node], available: Size = total) -> Size fails Mismatch {
  claim succeeds == (rules.drafted_rows(nodes) <= available)
  claim if succeeds { result == available - rules.drafted_rows(nodes) }

  var spare = available
  for at, node in nodes {
    invariant spare == available - rules.drafted_rows(nodes[..at])

    match node.state {
      :single(_, _) | :choices(_, _) => {}
      :group(inner) => spare = spare_rows(inner, spare)
      :rows(rows, inner, pressed) => {
        if rows.max_rows is none {
          spare = Size.of(spare - draft.row_count(inner, pressed))
            else fail Mismatch { path: node.path, reason: :over_allowance }
        }

        spare = spare_rows(inner, spare)
      }
    }
  }

  spare
}
