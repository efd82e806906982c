import webform { BadSubmission, Field, Form, Mismatch, Value }
import ./browser
import ./outcomes { completed, refused, unfinished, untouched }

fn contact() -> Form {
  Form.new("contact", [
    Field.text("email", "Email", hint: "For the receipt", keyboard: :email, autocomplete: "email"),
    Field.group("address", "Address", [Field.text("city", "City")]),
  ])
}

fn values(take email: Value, take city: Value = :text("Leeds")) -> Value {
  Value.of([("email", email), ("address", Value.of([("city", city)]))])
}

test "a control is named by its path, and tied to its label and hint" {
  expect contact().render(values(:text("ann@example.com"))).text() == """
    <div class="webform" id="contact" tabindex="-1">
    <div class="webform-field">
    <label for="contact.email">Email</label>
    <p class="webform-hint" id="contact.email:hint">For the receipt</p>
    <input type="text" id="contact.email" name="contact.email" value="ann@example.com" inputmode="email" autocomplete="email" aria-describedby="contact.email:hint">
    </div>
    <fieldset class="webform-field" id="contact.address" tabindex="-1">
    <legend>Address</legend>
    <div class="webform-field">
    <label for="contact.address.city">City</label>
    <input type="text" id="contact.address.city" name="contact.address.city" value="Leeds">
    </div>
    </fieldset>
    </div>\n
    """
}

test "values have to match the fields" {
  form = contact()
  expect form.render(:empty) fails Mismatch { path: "", reason: :wrong_kind }
  expect form.render(Value.of([])) fails Mismatch { path: "email", reason: :missing }
  expect form.render(Value.of([("age", :int(3))])) fails Mismatch {
    path: "age",
    reason: :no_such_field,
  }

  expect form.render(values(:empty, :int(3))) fails Mismatch {
    path: "address.city",
    reason: :wrong_kind,
  }
}

test "text that a browser would change is reported" {
  text = each("a\nb", "a\r", "a\0")
  expect contact().render(values(:text(text))) fails Mismatch {
    path: "email",
    reason: :altered_by_browser,
  }
}

test "untouched text comes back as it was, even if it's empty or has no value" {
  email = each(Value.empty, :text(""), :text("  ann "), :text(`"><b>&amp;+%41`), :text("é\t😀"))
  expect untouched(contact(), values(email)) == values(email)
}

test "what's typed comes back in its own field" {
  var tab = browser.open(contact().render(values(:empty)))
  tab.enter("contact.email", "bo@example.com")
  tab.enter("contact.address.city", "")
  expect completed(contact().decode(tab.submit())) == values(:text("bo@example.com"), :text(""))
}

test "a body is decoded, and the page's own names are left alone" {
  body = "csrf=%FF&contact=1&contacts.x=2&contact.address.city=St+Ives&contact.email=a%40b"
  expect completed(contact().decode_body(body)) == values(:text("a@b"), :text("St Ives"))
}

test "a line break can't be smuggled into one line of text" {
  again = unfinished(contact().decode_body("contact.email=a%0D%0ABcc:b&contact.address.city=York"))
  expect again.errors.map(error => error.path) == ["email"]
  expect again.html.text().contains(`value="York"`)

  // The browser drops the line break, so the page can be submitted again.
  expect completed(contact().decode(browser.open(again.html).submit()))
    == values(:text("aBcc:b"), :text("York"))
}

test "pairs that the form couldn't have sent are refused" {
  city = "contact.address.city=York"
  expect refused(contact(), "{city}&") == BadSubmission { name: "contact.email", fault: :missing }
  expect refused(contact(), "{city}&contact.email=%FF")
    == BadSubmission { name: "contact.email", fault: :not_utf8 }
  expect refused(contact(), "{city}&contact.email=a&contact.email=b").fault == :repeated
  expect refused(contact(), "{city}&contact.email=a&contact.is_admin=true")
    == BadSubmission { name: "contact.is_admin", fault: :unexpected }
}

expect "{BadSubmission { name: "contact.email", fault: :missing }}"
  == "'contact.email' wasn't submitted"
