import webform { BadForm, Field, FieldError, Form, Option, Value }
import ./browser
import ./outcomes { completed, unfinished, untouched }

fn kept() -> Form {
  Form.new("kept", [
    Field.integer("id", "Number").hidden(),
    Field.multiline("note", "Note").hidden(),
    Field.checkbox("is_new", "New").hidden(),
  ])
}

test "hidden values come back, and nothing is shown" {
  values = Value.of([
    ("id", each(Value.empty, :int(7))),
    ("note", each(Value.empty, :text("\na\r\nb"))),
    ("is_new", :bool(each(false, true))),
  ])

  expect untouched(kept(), values) == values
  expect browser.open(kept().render(values)).controls.all(control => control.kind == "hidden")
  expect not kept().render(values).text().contains("<label")
}

test "a hidden field's error has somewhere to link to" {
  page = kept().render(kept().blank(), [FieldError { path: "id", message: "It was deleted" }])
  expect page.text().contains(`<a href="#kept.id">Number: It was deleted</a>`)
  expect page.text().contains(`<div class="webform-field" id="kept.id" tabindex="-1">`)
}

fn kept_shop(number: Int) -> Form {
  Form.new("kept", [Field.choice("shop", "Shop", [Option.int(number, "Ours")]).hidden()])
}

test "a hidden choice whose option is withdrawn gets an error, and then the form can be finished" {
  tab = browser.open(kept_shop(1).render(Value.of([("shop", :int(1))])))
  again = unfinished(kept_shop(2).decode(tab.submit()))
  expect again.errors.map(error => error.path) == ["shop"]
  expect completed(kept_shop(2).decode(browser.open(again.html).submit())).at("shop") == :empty
}

test "any other hidden value that can't be read is kept, and never taken to be empty" {
  body = "kept.id=x&kept.note=&kept.is_new=false"
  tab = browser.open(unfinished(kept().decode_body(body)).html)
  expect unfinished(kept().decode(tab.submit())).errors.map(error => error.path) == ["id"]
}

test "only a field of one value can be hidden" {
  field =
    each(Field.group("a", "A", []), Field.choices("a", "A", []), Field.text("a", "A").repeated("A"))
  expect Form.new("kept", [field.hidden()]) fails BadForm { path: "a", flaw: :cannot_be_hidden }
}
