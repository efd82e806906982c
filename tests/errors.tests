import webform { Field, FieldError, Form, Mismatch, Value, Wording }
import ./audit { links_in }

fn shown(errors: [FieldError], take wording: Wording = Wording {}) -> Text {
  address = Field.group("address", "Address", [Field.text("city", "City", hint: "Or town")])
  form = Form.new("order", [Field.text("name", "Name"), address], wording)
  values = Value.of([("name", :text("")), ("address", Value.of([("city", :text(""))]))])
  form.render(values, errors).into_text()
}

test "the summary links to each error's field, in the order of the page" {
  page = shown([
    FieldError { path: "address.city", message: "Enter a city" },
    FieldError { path: "address", message: "We don't deliver there" },
    FieldError { path: "name", message: "Enter a name" },
    FieldError { path: "", message: "The shop is closed" },
  ])

  expect page.starts_with("""
    <div class="webform-summary" role="alert">
    <h2>There is a problem</h2>
    <ul>
    <li><a href="#order">The shop is closed</a></li>
    <li><a href="#order.name">Name: Enter a name</a></li>
    <li><a href="#order.address">Address: We don&#39;t deliver there</a></li>
    <li><a href="#order.address.city">Address, City: Enter a city</a></li>
    </ul>
    """)
}

test "a field is described by its hint and all of its errors" {
  page = shown([
    FieldError { path: "address.city", message: "Too short" },
    FieldError { path: "address.city", message: "Not a city" },
  ])

  expect page.contains(`id="order.address.city:error"><p>Too short</p><p>Not a city</p></div>`)
  expect page.contains(
    `aria-describedby="order.address.city:hint order.address.city:error" aria-invalid="true"`
  )

  expect page.count("aria-invalid") == 1
}

test "an error that has no field to link to is reported" {
  path = each("age", "name.first", "address.", "order.name")
  expect shown([FieldError { path, message: "Wrong" }]) fails Mismatch {
    path,
    reason: :no_such_field,
  }
}

test "the summary's title can be translated" {
  page = shown([FieldError { path: "", message: "Fermé" }], Wording { problems_title: "Erreur" })
  expect page.contains("<h2>Erreur</h2>")
}

// Returns the words of the link to an error at `path`.
fn link_to(path: Str, form: Form, values: Value, message: Str = "Check this") -> Text? {
  page = form.render(values, [FieldError { path, message }])
  links_in(page, href: "#f.{path}").first()
}

fn phones(key: Str, label: Str) -> Field { Field.text(key, "Phone").repeated(label) }

fn one_phone() -> Value { :list([:text("")]) }

test "a link names its list if another list's rows have the same label" {
  form = Form.new("f", [phones("work", "Work phones"), phones("home", "Home phones")])
  var values = Value.of([("work", one_phone()), ("home", one_phone())])
  expect link_to("work.0", form, values) == "Work phones, Phone 1: Check this"
  expect link_to("home.0", form, values) == "Home phones, Phone 1: Check this"

  expect values.set("home", :list([]))
  expect link_to("work.0", form, values) == "Work phones, Phone 1: Check this"
  expect link_to("home", form, values) == "Home phones: Check this"
}

test "in a group, only the lists whose rows share a label are named" {
  name = Field.text("name", "Name")
  party = Field.group("party", "Party", [
    Field.group("adults", "Person", [name]).repeated("Adults"),
    Field.group("children", "Person", [name]).repeated("Children"),
    Field.group("pets", "Pet", [name]).repeated("Pets"),
  ])

  form = Form.new("f", [party])
  two = Value.list(List.filled(2, Value.of([("name", :text(""))])))
  values = Value.of([("party", Value.of([("adults", two), ("children", two), ("pets", two)]))])
  expect link_to("party.children.1.name", form, values, "Enter a name")
    == "Party, Children, Person 2, Name: Enter a name"
  expect link_to("party.pets.0.name", form, values, "Enter a name")
    == "Party, Pet 1, Name: Enter a name"
}

test "lists in different groups aren't named, since their groups tell them apart" {
  form = Form.new("f", [
    Field.group("billing", "Billing", [phones("phones", "Phones")]),
    Field.group("delivery", "Delivery", [phones("phones", "Phones")]),
  ])

  address = Value.of([("phones", one_phone())])
  values = Value.of([("billing", address), ("delivery", address)])
  expect link_to("billing.phones.0", form, values) == "Billing, Phone 1: Check this"
}

test "a list isn't named for a label that's only similar, or that isn't a row's" {
  other = each(Field.text("home", "phone").repeated("Phone"), Field.text("home", "Phone"))
  form = Form.new("f", [phones("work", "Work phones"), other])
  var values = form.blank()
  expect values.set("work", one_phone())
  expect link_to("work.0", form, values) == "Phone 1: Check this"
}
