# webform
Renders a typed description of a form as HTML controls, and decodes what a browser submits back into nested values. It picks each field's control, names it by its path, labels it, links errors to it, and adds the hidden inputs that unticked boxes and empty lists need. It needs no script, and keeps nothing between requests.

```stet
import markup
import acme/webform { Field, FieldError, Form, Option }

fn order_form() -> Form {
  item = Field.group("items", "Item", [
    Field.choice("loaf", "Loaf", [Option.text("rye", "Rye"), Option.text("spelt", "Spelt")]),
    Field.integer("quantity", "Quantity"),
  ])

  Form.new("order", [
    Field.text("name", "Your name"),
    Field.checkbox("is_sliced", "Slice my bread"),
    item.repeated("Items", max_rows: 10),
  ])
}

fn get(form: Form) -> Html { page(form.render(form.blank())) }

// If this fails with a BadSubmission, respond with 400.
fn post(form: Form, body: [u8]) -> Html {
  values = match form.decode_body(body) {
    :complete(values) => values
    :unfinished(again) => return page(again.html)  // There's a typo, or a row was added or removed.
  }

  if values.at("items") == :list([]) {
    return page(form.render(values, [FieldError { path: "items", message: "Add an item" }]))
  }

  "<p>Thank you.</p>"
}

fn page(controls: Html) -> Html {
  "<meta charset='utf-8'><form method='post'>{controls}<button>Order</button></form>"
}
```

demo/main.stet is a whole program, with records and a style sheet. Build it with `stet build demo/main.stet -o tmp/demo`. Then `tmp/demo` prints the page, and `tmp/demo 'order.name=&order.pickup=&order.is_sliced=false&order.items='` prints the response to that POST.

## Adding it
Run `stet add PATH/TO/webform acme/webform`, with any scope that you like, and write `trusted` at the end of its line in your package.stet. Stet asks that of any package whose Html has form controls. Each method of `Form` is declared `uses nothing`, so it can't reach files or the network.

## Fields
| Field | Control | Value |
|-|-|-|
| `Field.text`, `Field.multiline` | A text input, or a textarea | `:text`, or `:empty` if it was given that and left blank |
| `Field.integer`, `Field.decimal`, `Field.date` | A number or date input, or a text input for a value that those would lose | `:int`, `:decimal`, `:date` or `:empty` |
| `Field.checkbox` | A checkbox | `:bool` |
| `Field.choice` | Radio buttons for up to five options, or else a menu | An option's value, or `:empty` |
| `Field.choices` | Checkboxes | A `:list` of options' values. Those that stay ticked keep their order, and new ones follow in the page's order |
| `Field.group` | A fieldset | A `:group`, which `Value.of` builds |
| `field.repeated(label)` | Rows, with buttons to add and remove them | A `:list` |
| `field.hidden()` | A hidden input | The field's own |

A path such as `items.0.quantity` names a field in `values.at`, `values.set` and a `FieldError`. Its control's name and id are `order.items.0.quantity`. Submitted names that don't start with `order.` are ignored, so the `<form>` can also hold your own CSRF token, password or file input. If your server has already split the body, pass the pairs to `form.decode`. To translate the built-in words, give `Form.new` a `Wording`.

The package checks each value's kind, and leaves rules such as "required" to you. You can state them in a record that `is Json`: `form.values_of(record)` gives its values, and `form.to_record<Order>(values)` gives the record back, or fails with a `FieldError` for the first rule that's broken.

## Failures
| Failure | From | Meaning |
|-|-|-|
| `BadForm` | `Form.new` | A key is malformed or repeated, a label is blank, or two options can't be told apart. |
| `Mismatch` | `render`, `to_record` | A value, an error or a record doesn't fit the form. For a current choice that's missing from the options, its `reason` is `:not_an_option(value)`. Add the option, or clear the choice with `values.set(mismatch.path, :empty)`, or `:list([])` for a list of choices. |
| `BadSubmission` | `decode`, `decode_body` | A name is missing, repeated or unknown. The request was forged, or the form has changed since its page was rendered. |

## What's proved
These are about one field's value and the text in its control.
- A text, number, date, checkbox or single choice reads back from that text as the value that it was given. For a choice, this assumes that no two options have the same text, which `Form.new` is only tested to ensure.
- No Bool, whole number or date is refused by its field, and nor is `:empty` by a text, number or date. Text is refused only for a null character, or a line break in one line.
- A current choice that's missing from the options is refused, alone or in a list. A single choice may be `:empty`.
- A submitted single choice is one of the options or `:empty`, and one line of text never has a line break.

It's also proved that a group's name and a key are never joined into the same name as another group's name or another key, and that no index or sum can fail. Four panics for the package's own bugs, and the stack's depth, are checked at run time. The depth follows the description, whatever is submitted. Stet's `Html` type does the escaping.

## What's only tested
The rest is tested, by examples and on generated forms: the whole trip through markup and back, including the hidden inputs and rows; the order of a list of choices, through clicks and pages that are sent back; rows' names; that each control has a label and each error a link; forged submissions; and records. The tests use a model of a browser that follows the HTML standard (tests/browser.tests). No real browser has been tried.
