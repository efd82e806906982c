// Lays a draft out as HTML, with each error beside its field and linked from a summary.

import markup
import ./allowance
import ./claims/terms
import ./controls { Control }
import ./draft { FieldError, Mismatch, Node, Pressed }
import ./field { Rows }
import ./paths
import ./wording { Wording }

// `spare_rows` is how much of the allowance the draft leaves.
pub fn render(
  form: Str,
  nodes: [Node],
  spare_rows: Size,
  errors: [FieldError],
  wording: Wording,
) -> Html {
  var page = Page { form, wording, spare_rows }
  for error in errors {
    page.unplaced.get_or_insert(error.path, []).push(error.message)
  }

  for message in page.take_messages("") { page.links.push(link(form, message)) }
  fields = page.group(nodes, "")
  if errors.first_where(error => page.unplaced.has(error.path)) is some(stray) {
    fail Mismatch { path: stray.path, reason: :no_such_field }
  }

  // Enter presses a form's first button, which mustn't be one that removes a row.
  default_button: Html = if page.has_buttons {
    "<button type=\"submit\" hidden>{wording.submit}</button>\n"
  } else {
    ""
  }

  """
    {summary(page.links, wording)}<div class="webform" id="{form}" tabindex="-1">
    {default_button}{fields}</div>\n
    """
}

// An error leaves `unplaced` for `links` when its field is rendered, so no link can dangle.
type Page {
  form: Str,
  wording: read Wording,
  spare_rows: Size,
  unplaced: Map<Text, List<Text>> = Map(),
  links: List<Html> = [],
  has_buttons: Bool = false,
}

// `trail` has the labels of the groups and rows around these nodes, as in "Address, ". The summary
// needs it to tell apart fields that have the same label.
fn Page.group(edit self, nodes: [Node], trail: Str) -> List<Html> {
  var row_labels = Map<Text, Int>()
  for node in nodes {
    if node.field.kind is :rows(rows) { row_labels.increment(rows.row.value.label) }
  }

  var fields = List<Html>()
  for node in nodes {
    label = node.field.label
    if node.state is :rows(rows, inner, pressed) and row_labels.get(rows.row.value.label) == 1 {
      // No other list here has this label for its rows, so links to them can leave the list out.
      list = @control(node, label, trail)

      // allow(may-not-terminate): it follows the draft down, and no Add is pressed inside a new row.
      fields.push(@rows(list, node.path, rows, inner, pressed, trail))
    } else {
      fields.push(@node(node, label, trail))
    }
  }

  fields
}

// Lays out a field or a row. Its label joins the trail of whatever is inside it.
fn Page.node(edit self, node: Node, label: Str, trail: Str) -> Html {
  control = @control(node, label, trail)
  match node.state {
    :single(kind, entry) if node.field.is_hidden => control.unseen(kind, entry)
    :single(kind, entry) => control.single(kind, entry, @wording)
    :choices(options, codes) => control.checkboxes(options, codes)
    :group(nodes) => control.fieldset(@group(nodes, "{trail}{label}, "))
    :rows(rows, nodes, pressed) =>
      @rows(control, node.path, rows, nodes, pressed, "{trail}{label}, ")
  }
}

// Moves a field's errors to its control, and links to each of them from the summary.
inline fn Page.control(edit self, node: Node, label: Str, trail: Str) -> Control {
  control = Control {
    name: paths.child(@form, node.path),
    label,
    suffix: if node.field.rules.required is none { "" } else { @wording.required_suffix },
    hint: node.field.hint,
    messages: @take_messages(node.path),
  }

  for message in control.messages { @links.push(link(control.name, "{trail}{label}: {message}")) }
  control
}

// After a button has been pressed, the focus brings the new page back to the same place.
fn Page.rows(
  edit self,
  list: Control,
  path: Str,
  rows: Rows,
  nodes: [Node],
  pressed: Pressed?,
  trail: Str,
) -> Html {
  var shown = List<Html>()
  for index, node in nodes { shown.push(@row(list, rows, index, node, trail)) }
  if pressed == :add {
    blank = draft.blank(rows.row.value, paths.row(path, nodes.size))
    shown.push(@row(list, rows, nodes.size, blank, trail, has_focus: true))
  }

  var add_button: Html = ""
  if rows.has_buttons
      and rows.allows(shown.size + 1)
      and allowance.covers_new_row(rows, @spare_rows) {
    words = @wording.add_row.replace("%s", rows.row.value.label)
    add_button = controls.row_button("{list.name}:add", words, has_focus: pressed == :remove)
  } else if pressed == :remove {
    // The row freed less of the allowance than a new one needs, so this takes the button's place.
    add_button = "<div tabindex=\"-1\" autofocus></div>\n"
  }

  if rows.has_buttons { @has_buttons = true }
  list.rows(shown, add_button)
}

fn Page.row(
  edit self,
  list: Control,
  rows: Rows,
  index: Size,
  node: Node,
  trail: Str,
  has_focus: Bool = false,
) -> Html {
  // Only a row that has just been added takes the focus.
  proved require if has_focus and terms.is_valid(rows.row.value) {
    terms.is_draft_of(node, rows.row.value) and terms.is_blank_draft(node)
  }

  label = "{node.field.label} {index + 1}"
  var contents: List<Html> = [@node(node, label, trail)]
  if rows.has_buttons {
    name = "{paths.child(@form, node.path)}:remove"
    contents.push(controls.row_button(name, @wording.remove_row.replace("%s", label)))
  }

  list.row(index, contents, has_focus)
}

fn Page.take_messages(edit self, path: Str) -> List<Text> { @unplaced.swap_remove(path) else [] }

fn link(id: Str, words: Str) -> Html { "<li><a href=\"#{id}\">{words}</a></li>\n" }

fn summary(links: [Html], wording: Wording) -> Html {
  if links.is_empty() { return "" }
  """
    <div class="webform-summary" role="alert">
    <h2>{wording.problems_title}</h2>
    <ul>
    {links}</ul>
    </div>\n
    """
}
