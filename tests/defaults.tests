// Records whose JSON leaves out a member that has its default.

import json { Json }
import webform { Field, FieldError, Form }
import ./browser
import ./outcomes { completed, untouched }

data Loaf {
  country: Text = "UK",
  quantity: Int = 1,
  note: Text = "",
  sliced: Bool = false,
  tags: List<Text> = [],
}

Loaf is Json { omits_defaults = true }

data Basket is Json { loaves: List<Loaf> }

fn loaf_fields() -> List<Field> {
  [
    Field.text("country", "Country"),
    Field.integer("quantity", "Quantity"),
    Field.text("note", "Note"),
    Field.checkbox("sliced", "Sliced"),
    Field.text("tags", "Tag").repeated("Tags"),
  ]
}

test "a page shows a record's defaults, and gives the record back" {
  form = Form.new("f", loaf_fields())
  pairs = browser.open(form.render(form.values_of(Loaf {}))).submit()
  expect pairs == [
    ("f.country", "UK"),
    ("f.quantity", "1"),
    ("f.note", ""),
    ("f.sliced", "false"),
    ("f.tags", ""),
  ]
  expect form.to_record<Loaf>(completed(form.decode(pairs))) == Loaf {}
}

test "rows keep their defaults too" {
  form = Form.new("f", [Field.group("loaves", "Loaf", loaf_fields()).repeated("Loaves")])
  basket = Basket { loaves: [Loaf {}, Loaf { quantity: 2, sliced: true }] }
  expect form.to_record<Basket>(untouched(form, form.values_of(basket))) == basket
}

fn after_clearing(name: Str) -> Loaf {
  form = Form.new("f", loaf_fields())
  var tab = browser.open(form.render(form.values_of(Loaf {})))
  tab.enter(name, "")
  form.to_record<Loaf>(completed(form.decode(tab.submit())))
}

test "a field that's cleared doesn't go back to its default" {
  expect after_clearing("f.country") == Loaf { country: "" }
  expect after_clearing("f.quantity") fails FieldError { path: "quantity", message: "Fill this in" }
}
