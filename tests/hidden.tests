import webform { BadForm, Field, FieldError, Form, Value }
import ./browser
import ./outcomes { untouched }

fn kept() -> Form {
  Form.new("kept", [
    Field.integer("id", "Number").hidden(),
    Field.multiline("note", "Note").hidden(),
    Field.checkbox("is_new", "New").hidden(),
  ])
}

test "hidden values come back, and nothing is shown" {
  values = Value.of([
    ("id", each(Value.empty, :int(7))),
    ("note", each(Value.empty, :text("\na\r\nb"))),
    ("is_new", :bool(each(false, true))),
  ])

  expect untouched(kept(), values) == values
  expect browser.open(kept().render(values)).controls.all(control => control.kind == "hidden")
  expect not kept().render(values).text().contains("<label")
}

test "a hidden field's error has somewhere to link to" {
  page = kept().render(kept().blank(), [FieldError { path: "id", message: "It was deleted" }])
  expect page.text().contains(`<a href="#kept.id">Number: It was deleted</a>`)
  expect page.text().contains(`<div class="webform-field" id="kept.id" tabindex="-1">`)
}

test "only a field of one value can be hidden" {
  field =
    each(Field.group("a", "A", []), Field.choices("a", "A", []), Field.text("a", "A").repeated("A"))
  expect Form.new("kept", [field.hidden()]) fails BadForm { path: "a", flaw: :cannot_be_hidden }
}
