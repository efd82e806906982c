// Lays a draft out as HTML.

import markup
import ./controls { Control }
import ./draft { Node }
import ./paths

pub fn render(form: Str, nodes: [Node]) -> Html {
  page = Page { form }
  fields = nodes.map(node => page.node(node))
  "<div class=\"webform\" id=\"{form}\">\n{fields}</div>\n"
}

type Page { form: Str }

fn Page.node(self, node: Node) -> Html {
  control = Control {
    name: paths.name(@form, node.path),
    label: node.field.label,
    hint: node.field.hint,
  }

  match node.state {
    :single(kind, entry) => control.single(kind, entry)
    :group(nodes) => control.fieldset(nodes.map(inner => @node(inner)))
  }
}
