import webform { Field, Form, Mismatch, Value }

fn contact() -> Form {
  Form.new("contact", [
    Field.text("email", "Email", hint: "For the receipt", keyboard: :email, autocomplete: "email"),
    Field.group("address", "Address", [Field.text("city", "City")]),
  ])
}

fn values(take email: Value, take city: Value = :text("Leeds")) -> Value {
  Value.of([("email", email), ("address", Value.of([("city", city)]))])
}

test "a control is named by its path, and tied to its label and hint" {
  expect contact().render(values(:text("ann@example.com"))).text() == """
    <div class="webform" id="contact" tabindex="-1">
    <div class="webform-field">
    <label for="contact.email">Email</label>
    <p class="webform-hint" id="contact.email:hint">For the receipt</p>
    <input type="text" id="contact.email" name="contact.email" value="ann@example.com" inputmode="email" autocomplete="email" aria-describedby="contact.email:hint">
    </div>
    <fieldset class="webform-field" id="contact.address" tabindex="-1">
    <legend>Address</legend>
    <div class="webform-field">
    <label for="contact.address.city">City</label>
    <input type="text" id="contact.address.city" name="contact.address.city" value="Leeds">
    </div>
    </fieldset>
    </div>\n
    """
}

test "values have to match the fields" {
  form = contact()
  expect form.render(:empty) fails Mismatch { path: "", reason: :wrong_kind }
  expect form.render(Value.of([])) fails Mismatch { path: "email", reason: :missing }
  expect form.render(Value.of([("age", :int(3))])) fails Mismatch {
    path: "age",
    reason: :no_such_field,
  }

  expect form.render(values(:empty, :int(3))) fails Mismatch {
    path: "address.city",
    reason: :wrong_kind,
  }
}

test "text that a browser would change is reported" {
  text = each("a\nb", "a\r", "a\0")
  expect contact().render(values(:text(text))) fails Mismatch {
    path: "email",
    reason: :altered_by_browser,
  }
}
