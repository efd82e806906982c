import webform { BadForm, Field, FieldError, Form, Option, Value, Wording }
import ./audit
import ./outcomes { verdict }

fn numbered(count: Size) -> List<Option> { List.filled_by(count, i => Option.int(i, "Option {i}")) }

fn singles() -> List<Field> {
  [
    Field.text("a", "A"),
    Field.multiline("a", "A"),
    Field.integer("a", "A"),
    Field.decimal("a", "A"),
    Field.date("a", "A"),
    Field.checkbox("a", "A"),
    Field.choice("a", "A", numbered(2)),
    Field.choice("a", "A", numbered(6)),
  ]
}

test "a required field's label or legend says so, and nothing holds a browser back" {
  form = Form.new("f", [each(singles()).required()])
  page = form.render(form.blank())
  audit.check(page)
  expect page.text().contains(">A (required)</l") and page.text().count("required") == 1
}

test "the word after a required label can be translated, and links and buttons don't gain it" {
  phones = Field.text("phones", "Phone").required().repeated("Phones")
  form = Form.new("f", [phones], Wording { required_suffix: " (obligatoire)" })
  values = Value.of([("phones", :list([:text("")]))])
  page = form.render(values, [FieldError { path: "phones.0", message: "Wrong" }]).into_text()
  expect page.contains(">Phone 1 (obligatoire)</label>") and page.count("obligatoire") == 1
}

test "only a field of one value can be required" {
  field =
    each(Field.group("a", "A", []), Field.choices("a", "A", []), Field.text("a", "A").repeated("A"))
  expect Form.new("f", [field.required()]) fails BadForm { path: "a", flaw: :unsuitable_rule }
}

test "a hidden field can't be required" {
  single = each(singles())
  field = each(single.required().hidden(), single.hidden().required())
  expect Form.new("f", [field]) fails BadForm { path: "a", flaw: :hidden_with_rule }
  expect Form.new("f", [field.repeated("List")]) fails BadForm {
    path: "a.0",
    flaw: :hidden_with_rule,
  }
}

test "required text can't be blank" {
  field = each(Field.text("a", "A"), Field.multiline("a", "A")).required()
  blank = each(Value.empty, :text(""), :text("  "), :text("\u{a0}\u{200b}"))
  expect verdict(field, blank) == "Fill this in"
  expect verdict(field, :text(" a ")) is none
}

test "a required number or date can't be empty, but may be zero" {
  field = each(Field.integer("a", "A"), Field.decimal("a", "A"), Field.date("a", "A"))
  expect verdict(field.required(), :empty) == "Fill this in"
  expect verdict(field, :empty) is none
  expect verdict(Field.integer("a", "A").required(), :int(0)) is none
  expect verdict(Field.decimal("a", "A").required(), :decimal("0")) is none
}

test "a required choice accepts any option but an empty one" {
  value = each(Value.empty, :text(""), :text(" "), :bool(false), :int(0))
  field = Field.choice("a", "A", [Option { value, label: "This" }]).required()
  expected: Text? = if value is :empty | :text("") { "Choose one" } else { none }
  expect verdict(field, value) == expected
  expect verdict(Field.choice("a", "A", numbered(each(2, 6))).required(), :empty) == "Choose one"
}

test "a required checkbox has to be ticked" {
  field = Field.checkbox("a", "A").required()
  expect verdict(field, :bool(false)) == "Tick this box"
  expect verdict(field, :bool(true)) is none
}

test "a required field's message is its own, or else the wording's" {
  french = Wording { needed: "Remplissez", choice_needed: "Choisissez", tick_needed: "Cochez" }
  expect verdict(Field.text("a", "A").required(), :empty, french) == "Remplissez"
  expect verdict(Field.choice("a", "A", []).required(), :empty, french) == "Choisissez"
  expect verdict(Field.checkbox("a", "A").required(" "), :bool(false), french) == "Cochez"
  expect verdict(Field.text("a", "A").required("Votre nom"), :empty, french) == "Votre nom"
}

test "a second required replaces the first one's message, but a second length adds to the first" {
  field = Field.text("a", "A")
    .required("First")
    .required("Second")
    .length(least: 3, message: "Short")
    .length(least: 5, message: "Still short")
  expect verdict(field, :text("")) == "Second"
  expect verdict(field, :text("ab")) == "Short"
  expect verdict(field, :text("abcd")) == "Still short"
  expect verdict(field, :text("abcde")) is none
}
