import webform { Field, FieldError, Form, Mismatch, Value, Wording }

fn shown(errors: [FieldError], take wording: Wording = Wording {}) -> Text {
  address = Field.group("address", "Address", [Field.text("city", "City", hint: "Or town")])
  form = Form.new("order", [Field.text("name", "Name"), address], wording)
  values = Value.of([("name", :text("")), ("address", Value.of([("city", :text(""))]))])
  form.render(values, errors).into_text()
}

test "the summary links to each error's field, in the order of the page" {
  page = shown([
    FieldError { path: "address.city", message: "Enter a city" },
    FieldError { path: "address", message: "We don't deliver there" },
    FieldError { path: "name", message: "Enter a name" },
    FieldError { path: "", message: "The shop is closed" },
  ])

  expect page.starts_with("""
    <div class="webform-summary" role="alert">
    <h2>There is a problem</h2>
    <ul>
    <li><a href="#order">The shop is closed</a></li>
    <li><a href="#order.name">Name: Enter a name</a></li>
    <li><a href="#order.address">Address: We don&#39;t deliver there</a></li>
    <li><a href="#order.address.city">Address, City: Enter a city</a></li>
    </ul>
    """)
}

test "a field is described by its hint and all of its errors" {
  page = shown([
    FieldError { path: "address.city", message: "Too short" },
    FieldError { path: "address.city", message: "Not a city" },
  ])

  expect page.contains(`id="order.address.city:error"><p>Too short</p><p>Not a city</p></div>`)
  expect page.contains(
    `aria-describedby="order.address.city:hint order.address.city:error" aria-invalid="true"`
  )

  expect page.count("aria-invalid") == 1
}

test "an error that has no field to link to is reported" {
  path = each("age", "name.first", "address.", "order.name")
  expect shown([FieldError { path, message: "Wrong" }]) fails Mismatch {
    path,
    reason: :no_such_field,
  }
}

test "the summary's title can be translated" {
  page = shown([FieldError { path: "", message: "Fermé" }], Wording { problems_title: "Erreur" })
  expect page.contains("<h2>Erreur</h2>")
}
