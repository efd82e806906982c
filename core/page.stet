// Lays a draft out as HTML, with each error beside its field and linked from a summary.

import markup
import ./controls { Control }
import ./draft { FieldError, Mismatch, Node }
import ./paths
import ./wording { Wording }

pub fn render(form: Str, nodes: [Node], errors: [FieldError], wording: Wording) -> Html {
  var page = Page { form, wording }
  for error in errors {
    page.unplaced.get_or_insert(error.path, []).push(error.message)
  }

  for message in page.take_messages("") { page.links.push(link(form, message)) }
  fields = page.group(nodes, "")
  if errors.first_where(error => page.unplaced.has(error.path)) is some(stray) {
    fail Mismatch { path: stray.path, reason: :no_such_field }
  }

  "{summary(page.links, wording)}<div class=\"webform\" id=\"{form}\" tabindex=\"-1\">\n{fields}</div>\n"
}

// An error leaves `unplaced` for `links` when its field is rendered, so no link can dangle.
type Page {
  form: Str,
  wording: read Wording,
  unplaced: Map<Text, List<Text>> = Map(),
  links: List<Html> = [],
}

// `trail` has the labels of the groups around these nodes, as in "Address, ". The summary needs it
// to tell apart fields that have the same label.
fn Page.group(edit self, nodes: [Node], trail: Str) -> List<Html> {
  var fields = List<Html>()
  for node in nodes { fields.push(@node(node, node.field.label, trail)) }
  fields
}

fn Page.node(edit self, node: Node, label: Str, trail: Str) -> Html {
  control = Control {
    name: paths.name(@form, node.path),
    label,
    hint: node.field.hint,
    messages: @take_messages(node.path),
  }

  for message in control.messages { @links.push(link(control.name, "{trail}{label}: {message}")) }

  match node.state {
    :single(kind, entry) => control.single(kind, entry, @wording)
    :choices(options, codes) => control.checkboxes(options, codes)
    :group(nodes) => control.fieldset(@group(nodes, "{trail}{label}, "))
    :rows(nodes) => control.rows(@rows(nodes, trail))
  }
}

fn Page.rows(edit self, nodes: [Node], trail: Str) -> List<Html> {
  var rows = List<Html>()
  for index, node in nodes {
    rows.push(@node(node, "{node.field.label} {index + 1}", trail))
  }

  rows
}

fn Page.take_messages(edit self, path: Str) -> List<Text> { @unplaced.swap_remove(path) else [] }

fn link(id: Str, words: Str) -> Html { "<li><a href=\"#{id}\">{words}</a></li>\n" }

fn summary(links: [Html], wording: Wording) -> Html {
  if links.is_empty() { return "" }
  """
    <div class="webform-summary" role="alert">
    <h2>{wording.problems_title}</h2>
    <ul>
    {links}</ul>
    </div>\n
    """
}
