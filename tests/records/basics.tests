// Takes a record to a form and back, and reports the rules that it breaks.

import json { Json }
import time
import webform { Field, FieldError, Form, Mismatch, Option, Value }
import ../outcomes { completed, untouched }
import ./shared { Item, Quantity }

type Speed = standard | express
type Extra = Text where it != "ribbon", "We're out of ribbon"

data Order {
  note: Text?,
  due: time.Date?,
  is_gift: Bool,
  speed: Speed,
  shop: Int,
  extras: List<Extra>,
  items: List<Item>,
}

Order is Json { items as "line-items" }

fn order_form() -> Form {
  item = Field.group("line-items", "Item", [
    Field.integer("quantity", "Quantity"),
    Field.decimal("price", "Price"),
  ])

  Form.new("order", [
    Field.multiline("note", "Note"),
    Field.date("due", "Due"),
    Field.checkbox("is_gift", "Gift"),
    Field.choice("speed", "Speed", Speed.all.map(speed => Option.text(speed.name, speed.name))),
    Field.choice("shop", "Shop", [Option.int(4, "Leeds"), Option.int(9, "York")]),
    Field.choices(
      "extras",
      "Extras",
      ["card", "bag", "ribbon"].map(name => Option.text(name, name)),
    ),
    item.repeated("Items"),
  ])
}

fn order() -> Order {
  Order {
    note: none,
    due: none,
    is_gift: false,
    speed: :express,
    shop: 9,
    extras: ["bag", "card"],
    items: [Item { quantity: 2, price: 1.50 }, Item { quantity: 99, price: 0 }],
  }
}

test "a record comes back from an untouched form" {
  given = each(
    order(),
    Order { ..order(), note: "", extras: [], items: [] },
    Order { ..order(), note: "a\r\nb", due: time.Date.of(2027, 3, 1), is_gift: true },
  )

  form = order_form()
  expect form.to_record<Order>(untouched(form, form.values_of(given))) == given
}

test "a record's choice that's missing from the options is reported" {
  form = order_form()
  expect form.render(form.values_of(Order { ..order(), shop: 5 })) fails Mismatch {
    path: "shop",
    reason: :not_an_option(:int(5)),
  }
}

// Returns the error for an order with one value changed, having checked that it can be shown.
fn error_with(path: Str, take value: Value) -> (Text, Text) {
  form = order_form()
  var values = form.values_of(order())
  expect values.set(path, value)
  _ = form.to_record<Order>(values) catch FieldError(error) {
    expect form.render(values, [error]) succeeds
    return (error.path, error.message)
  }

  panic("there's no error")
}

test "a record's own rules become errors on its fields" {
  quantity = "line-items.1.quantity"
  expect error_with(quantity, :int(100)) == (quantity, "must be 1 to 99")
  expect error_with(quantity, :empty) == (quantity, "Fill this in")
  expect error_with("speed", :empty) == ("speed", "Fill this in")
  expect error_with("line-items.0.price", :decimal("1.505")).0 == "line-items.0.price"
  expect error_with("extras.1", :text("ribbon")) == ("extras", "We're out of ribbon")
}

test "a record's field that the form lacks is reported, and not lost" {
  form = Form.new("order", [Field.integer("quantity", "Quantity")])
  item = Item { quantity: 1, price: 2 }
  expect form.render(form.values_of(item)) fails Mismatch { path: "price", reason: :no_such_field }
  expect form.to_record<Item>(Value.of([("quantity", :int(1))])) fails Mismatch {
    path: "price",
    reason: :no_such_field,
  }
}

data Stay is Json { from: time.Date, to: time.Date } where from < to, "Leave after you arrive"

test "a rule about a whole record is an error on the whole form" {
  form = Form.new("stay", [Field.date("from", "From"), Field.date("to", "To")])
  values = completed(form.decode_body("stay.from=2027-03-02&stay.to=2027-03-01"))
  expect form.to_record<Stay>(values) fails FieldError {
    path: "",
    message: "Leave after you arrive",
  }
}

data Counts is Json { counts: List<Quantity> }

test "a row of one value gets its own error" {
  form = Form.new("tally", [Field.integer("counts", "Count").repeated("Counts")])
  values = Value.of([("counts", :list([:int(1), :int(0)]))])
  expect form.to_record<Counts>(values) fails FieldError { path: "counts.1", .. }
}

test "a record that has the wrong shape for the form is reported" {
  counts = Field.group("counts", "Counts", [])
  form = Form.new("tally", [each(counts, Field.integer("counts", "Counts"))])
  expect form.render(form.values_of(Counts { counts: [1] })) fails Mismatch {
    path: "counts",
    reason: :wrong_kind,
  }
}

test "a form's field that the record lacks is the program's mistake, and not the visitor's" {
  form =
    Form.new("tally", [Field.integer("counts", "Count").repeated("Counts"), Field.text("by", "By")])
  expect form.to_record<Counts>(form.blank()) fails Mismatch { path: "by", reason: :not_in_record }
}

data Card { number: Text }

type Payment = card(Card) | cash
Payment is Json { tag = :member("type") }

fn payment_of(body: Str) -> Payment {
  ways = [Option.text("card", "Card"), Option.text("cash", "Cash")]
  form = Form.new("f", [Field.choice("type", "Type", ways), Field.text("number", "Number")])
  form.to_record<Payment>(completed(form.decode_body(body)))
}

test "a variant's case that lacks one of the form's fields is reported, even if that's blank" {
  expect payment_of("f.type=card&f.number=4") == :card(Card { number: "4" })
  expect payment_of("f.type=cash&f.number=") fails Mismatch {
    path: "number",
    reason: :not_in_record,
  }
}
