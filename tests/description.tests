import webform { BadForm, Field, Form, Wording }

fn with_address(take fields: List<Field>) -> Form {
  Form.new("order", [Field.text("name", "Name"), Field.group("address", "Address", fields)])
}

test "a key may be used again in another group" {
  expect with_address([Field.text("name", "House name")]) succeeds
}

test "two fields can't have the same path" {
  expect with_address([Field.text("city", "City"), Field.text("city", "Town")]) fails BadForm {
    path: "address.city",
    flaw: :repeated_key,
  }
}

test "a key can't be mistaken for a path, or break an id" {
  key = each("", "a.b", "a:b", "a b", "a[0]")
  expect with_address([Field.text(key, "City")]) fails BadForm { flaw: :bad_key, .. }
  expect Form.new(key, []) fails BadForm { flaw: :bad_key, .. }
}

test "a label can't be blank" {
  label = each("", " \n", "\u{a0}", "\u{200b}", "\u{feff} ")
  expect with_address([Field.text("city", label)]) fails BadForm { flaw: :blank_label, .. }
  expect with_address([Field.group("town", label, [])]) fails BadForm { flaw: :blank_label, .. }
}

test "a button's label can't be blank" {
  wording = each(Wording { add_row: "" }, Wording { remove_row: " " }, Wording { submit: "" })
  expect Form.new("order", [], wording) fails BadForm { path: "", flaw: :blank_label }
}

expect "{BadForm { path: "address.city", flaw: :blank_label }}" == `'address.city' needs a label`
