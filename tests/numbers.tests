import webform { Field, Form, Mismatch, Value, Wording }
import ./audit
import ./browser
import ./builders { day }
import ./outcomes { completed, unfinished, untouched }

fn parcel() -> Form {
  Form.new("parcel", [
    Field.integer("count", "Count"),
    Field.decimal("kilos", "Kilos"),
    Field.date("due", "Due"),
  ])
}

fn only(key: Str, take value: Value) -> Value {
  var values = Value.of([("count", :empty), ("kilos", :empty), ("due", :empty)])
  expect values.set(key, value)
  values
}

test "each kind has its own control" {
  tab = browser.open(parcel().render(only("kilos", :decimal("0.25"))))
  expect tab.controls.map(control => control.kind) == ["number", "number", "date"]
}

test "a number that a browser might round gets a text input" {
  values =
    each(only("count", :int(9_007_199_254_740_993)), only("kilos", :decimal("0.12345678901234567")))
  expect browser.open(parcel().render(values)).controls
      .first_where(control => control.value != "")?.kind
    == "text"
}

test "untouched numbers and dates come back, even those that their controls can't hold" {
  values = each(
    only("count", :empty),
    only("count", :int(0)),
    only("count", :int(Int.min_value())),
    only("kilos", :decimal("-0.500")),
    only("kilos", :decimal("1e999")),
    only("kilos", :decimal("0.1234567890123456789012345")),
    only("due", day("2028-02-29")),
    only("due", day("0000-01-01")),
    only("due", day("9999-12-31")),
  )

  expect untouched(parcel(), values) == values
}

test "a decimal has to be one" {
  digits = each("", "1,5", ".5", "NaN", " 1")
  expect parcel().render(only("kilos", :decimal(digits))) fails Mismatch {
    path: "kilos",
    reason: :not_a_decimal,
  }
}

test "spaces, signs and zeros are tidied" {
  body = "parcel.count=+%2B007+&parcel.kilos=-.50&parcel.due=+"
  expect completed(parcel().decode_body(body))
    == Value.of([("count", :int(7)), ("kilos", :decimal("-0.50")), ("due", :empty)])
}

test "every mistake gets an error, and stays on the page to be mended" {
  count = each("1.5", "two", "9223372036854775808")
  pairs: List<(Text, Text)> = [
    ("parcel.count", count),
    ("parcel.kilos", "1,5"),
    ("parcel.due", "2027-02-30"),
  ]

  again = unfinished(parcel().decode(pairs))
  expect again.errors.map(error => error.path) == ["count", "kilos", "due"]
  expect again.html.text().contains(`<a href="#parcel.kilos">Kilos: Enter a number`)
  expect browser.open(again.html).submit() == pairs
  expect browser.open(again.html).controls.all(control => control.kind == "text")

  words = Wording {}
  expect again.errors.map(error => error.message)
    == [words.not_an_integer, words.not_a_number, words.not_a_date]
}

test "a fraction in a whole number is sent, and comes back with the other mistakes" {
  form =
    Form.new("f", [Field.text("name", "Name").required(), Field.integer("quantity", "Quantity")])
  var tab = browser.open(form.render(form.blank()))
  tab.enter("f.quantity", "1.5")
  expect not tab.holds_back()

  again = unfinished(form.check(tab.submit()))
  expect audit.links_in(again.html)
    == ["Name: Fill this in", "Quantity: Enter a whole number of up to 18 digits"]
  expect browser.open(again.html).submit() == tab.submit()
}
