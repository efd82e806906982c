import time
import webform { BadSubmission, Field, FieldError, Form, Mismatch, Option, Value }
import ./audit { links_in }
import ./browser
import ./outcomes { completed, unfinished, untouched }

fn order() -> Form {
  loaves = [Option.text("rye", "Rye"), Option.text("spelt", "Spelt")]
  item = Field.group("items", "Item", [
    Field.choice("loaf", "Loaf", loaves).required(),
    Field.integer("quantity", "Quantity").required().range(:int(1), :int(20)),
  ])

  Form.new("f", [
    Field.text("name", "Name").required(),
    Field.date("pickup", "Pickup").range(least: :date(earliest)),
    Field.checkbox("terms", "Terms").required(),
    item.repeated("Items").count(least: 1),
  ])
}

fn sent_item(key: Str, loaf: Str, quantity: Str) -> Text {
  "&f.items={key}&f.items.{key}.loaf={loaf}&f.items.{key}.quantity={quantity}"
}

test "one page shows every mistake, holds what was entered, and completes once it's mended" {
  (first, second) = each(("0", "1"), ("7", "3"))
  body = "f.name=++&f.pickup=2027-01-07&f.terms=false"
    + sent_item(first, "", "x")
    + sent_item(second, "rye", "21")
  page = unfinished(order().check_body(body)).html
  expect links_in(page) == [
    "Name: Fill this in",
    "Pickup: Enter 2027-01-08 or later",
    "Terms: Tick this box",
    "Item 1, Loaf: Choose one",
    "Item 1, Quantity: Enter a whole number of up to 18 digits",
    "Item 2, Quantity: Enter 20 or less",
  ]

  var tab = browser.open(page)
  boxes = tab.controls.filter(control => control.kind is "text" | "date" | "number")
  expect boxes.map(box => box.value) == ["  ", "2027-01-07", "x", "21"]
  expect tab.controls.filter(box => box.is_checked).map(box => box.value) == ["rye"]

  tab.enter("f.name", "Ann")
  tab.enter("f.pickup", "2027-01-08")
  tab.click("f.terms", "true")
  tab.pick("f.items.0.loaf", "Spelt")
  tab.enter("f.items.0.quantity", "1")
  tab.enter("f.items.1.quantity", "20")
  expect completed(order().check(tab.submit())) == Value.of([
    ("name", :text("Ann")),
    ("pickup", :date(earliest)),
    ("terms", :bool(true)),
    ("items", :list([item_of("spelt", 1), item_of("rye", 20)])),
  ])
}

const earliest = time.Date { year: 2027, month: 1, day: 8 }

fn item_of(loaf: Str, quantity: Int) -> Value {
  Value.of([("loaf", :text(loaf)), ("quantity", :int(quantity))])
}

test "a blank form renders and decodes, and only a check objects to it" {
  page = order().render(order().blank())
  expect links_in(page).is_empty()

  tab = browser.open(page)
  expect tab.labels.values()
    == ["Name (required)", "Pickup", "Terms (required)", "Rye", "Spelt", "Quantity (required)"]
  expect completed(order().decode(tab.submit())) == order().blank()
  expect links_in(unfinished(order().check(tab.submit())).html) == [
    "Name: Fill this in",
    "Terms: Tick this box",
    "Item 1, Loaf: Choose one",
    "Item 1, Quantity: Fill this in",
  ]
}

test "adding or removing a row says nothing of rules" {
  blank = browser.open(order().render(order().blank()))
  added = unfinished(order().check(blank.submit("f.items:add")))
  expect added.errors.is_empty() and links_in(added.html).is_empty()

  tab = browser.open(added.html)
  expect completed(order().decode(tab.submit())).at("items")
    == :list(List.filled(2, Value.of([("loaf", :empty), ("quantity", :empty)])))

  removed = unfinished(order().check(tab.submit("f.items.0:remove")))
  expect removed.errors.is_empty() and links_in(removed.html).is_empty()
  expect browser.open(removed.html).submit() == blank.submit()
}

test "a check refuses what decoding does" {
  expect order().check_body("f.pickup=&f.terms=false&f.items=") fails BadSubmission {
    name: "f.name",
    fault: :missing,
  }

  expect order().check_body("f.name=%FF") fails BadSubmission { name: "f.name", fault: :not_utf8 }
}

fn saved(loaf: Str) -> Value {
  Value.of([
    ("name", :text("Ann")),
    ("pickup", :empty),
    ("terms", :bool(false)),
    ("items", :list([item_of(loaf, 0)])),
  ])
}

test "a saved draft can be shown again, and its errors rendered beside the site's own" {
  expect untouched(order(), saved("rye")) == saved("rye")

  errors = order().check_values(saved("rye"))
  expect errors == [
    FieldError { path: "terms", message: "Tick this box" },
    FieldError { path: "items.0.quantity", message: "Enter 1 or more" },
  ]

  page = order().render(saved("rye"), errors + [FieldError { path: "name", message: "Who?" }])
  expect links_in(page)
    == ["Name: Who?", "Terms: Tick this box", "Item 1, Quantity: Enter 1 or more"]
}

test "checking values reports a choice that's missing from the options" {
  expect order().check_values(saved("wheat")) fails Mismatch {
    path: "items.0.loaf",
    reason: :not_an_option(:text("wheat")),
  }
}
