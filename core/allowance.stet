// A row can take a few bytes to send and many to show again. So the lists of a form that set no
// `max_rows` share one allowance of rows.

import ./claims/terms
import ./draft { Mismatch, Node }
import ./field { Field, Rows }
import ./paths

pub const total = 1000

pub const complaint: Text =
  "takes the form over the {total} rows that are shared by its lists without `max_rows`"

// Returns how much of the allowance a draft leaves, or fails at the list where it runs out.
pub fn spare_rows(nodes: [Node], available: Size = total) -> Size fails Mismatch {
  claim succeeds == (terms.drafted_rows(nodes) <= available)
  claim if succeeds { result == available - terms.drafted_rows(nodes) }

  var spare = available
  for at, node in nodes {
    invariant spare == available - terms.drafted_rows(nodes[..at])

    match node.state {
      :single(_, _) | :choices(_, _) => {}
      :group(inner) => spare = spare_rows(inner, spare)
      :rows(rows, inner, pressed) => {
        spare = spare_after_own_rows(rows, node.path, draft.row_count(inner, pressed), spare)
        spare = spare_rows(inner, spare)
        if pressed == :add {
          spare = spare_after_blank(rows.row.value, paths.row(node.path, inner.size), spare)
        }
      }
    }
  }

  spare
}

// Says whether a list's next row fits in `spare`, along with the rows that start inside it.
pub fn covers_new_row(rows: Rows, spare: Size) -> Bool {
  claim result == (terms.share_of_new_row(rows) <= spare)

  _ = spare_after_blank_rows(rows, "", 1, spare) catch _ { return false }
  true
}

// Does what `spare_rows` would for a blank draft of the group at `parent`, without building one.
pub fn spare_after_blanks(fields: [Field], parent: Str, available: Size = total) -> Size
    fails Mismatch {
  claim succeeds == (terms.starting_rows(fields) <= available)
  claim if succeeds { result == available - terms.starting_rows(fields) }

  var spare = available
  for at, field in fields {
    invariant spare == available - terms.starting_rows(fields[..at])

    if field.kind is :group(_) | :rows(_) {
      spare = spare_after_blank(field, paths.child(parent, field.key), spare)
    }
  }

  spare
}

fn spare_after_blank(field: Field, path: Str, available: Size) -> Size fails Mismatch {
  claim succeeds == (terms.starting_rows_in(field) <= available)
  claim if succeeds { result == available - terms.starting_rows_in(field) }

  match field.kind {
    :single(_) | :choices(_) => available
    :group(fields) => spare_after_blanks(fields, path, available)
    :rows(rows) => spare_after_blank_rows(rows, path, field.least_rows(), available)
  }
}

// A least may be huge, so this doesn't visit each row. They all take as much as the first.
fn spare_after_blank_rows(rows: Rows, path: Str, count: Int, available: Size) -> Size
    fails Mismatch {
  proved require count >= 0
  claim succeeds == (count * terms.share_of_new_row(rows) <= available)
  claim if succeeds { result == available - count * terms.share_of_new_row(rows) }

  if count == 0 { return available }
  spare = spare_after_own_rows(rows, path, count, available)
  per_row = spare - spare_after_blank(rows.row.value, paths.row(path, 0), spare)
  if per_row == 0 { return spare }
  fitting = spare / per_row
  if count <= fitting { return spare - count * per_row }

  // This is the first row that doesn't fit, so it fails with the list where the allowance runs out.
  spare_after_blank(rows.row.value, paths.row(path, fitting), spare % per_row)
}

fn spare_after_own_rows(rows: Rows, path: Str, count: Int, available: Size) -> Size {
  proved require count >= 0

  if rows.max_rows is not none { return available }
  Size.of(available - count) else fail Mismatch { path, reason: :over_allowance }
}
