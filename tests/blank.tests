import webform { Field, Form, Option, Value }
import ./outcomes { untouched }

test "a blank form has an empty value for each field" {
  form = Form.new("new", [
    Field.group("about", "About", [Field.text("name", "Name"), Field.date("born", "Born")]),
    Field.checkbox("agrees", "I agree"),
    Field.choice("size", "Size", [Option.int(1, "Small")]),
    Field.choices("days", "Days", [Option.int(1, "Monday")]),
    Field.text("pets", "Pet").repeated("Pets"),
  ])

  expect form.blank() == Value.of([
    ("about", Value.of([("name", :text("")), ("born", :empty)])),
    ("agrees", :bool(false)),
    ("size", :empty),
    ("days", :list([])),
    ("pets", :list([])),
  ])

  expect untouched(form, form.blank()) == form.blank()
}
