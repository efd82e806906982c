import json { Json }
import time
import webform { Field, FieldError, Form, Mismatch, Option, Value }
import ./outcomes { untouched }

type Usd = Decimal(2)
type Quantity = Int where 1 <= it <= 99
type Speed = standard | express
type Extra = Text where it != "ribbon", "We're out of ribbon"

data Item is Json { quantity: Quantity, price: Usd }

data Order {
  note: Text?,
  due: time.Date?,
  is_gift: Bool,
  speed: Speed,
  shop: Int,
  extras: List<Extra>,
  items: List<Item>,
}

Order is Json { items as "line-items" }

fn order_form() -> Form {
  item = Field.group("line-items", "Item", [
    Field.integer("quantity", "Quantity"),
    Field.decimal("price", "Price"),
  ])

  Form.new("order", [
    Field.multiline("note", "Note"),
    Field.date("due", "Due"),
    Field.checkbox("is_gift", "Gift"),
    Field.choice("speed", "Speed", Speed.all.map(speed => Option.text(speed.name, speed.name))),
    Field.choice("shop", "Shop", [Option.int(4, "Leeds"), Option.int(9, "York")]),
    Field.choices(
      "extras",
      "Extras",
      ["card", "bag", "ribbon"].map(name => Option.text(name, name)),
    ),
    item.repeated("Items"),
  ])
}

fn order() -> Order {
  Order {
    note: none,
    due: none,
    is_gift: false,
    speed: :express,
    shop: 9,
    extras: ["bag", "card"],
    items: [Item { quantity: 2, price: 1.50 }, Item { quantity: 99, price: 0 }],
  }
}

test "a record comes back from an untouched form" {
  given = each(
    order(),
    Order { ..order(), note: "", extras: [], items: [] },
    Order { ..order(), note: "a\r\nb", due: time.Date.of(2027, 3, 1), is_gift: true },
  )

  form = order_form()
  expect form.to_record<Order>(untouched(form, form.values_of(given))) == given
}

test "a record's choice that's missing from the options is reported" {
  form = order_form()
  expect form.render(form.values_of(Order { ..order(), shop: 5 })) fails Mismatch {
    path: "shop",
    reason: :not_an_option(:int(5)),
  }
}

// Returns the error for an order with one value changed, having checked that it can be shown.
fn error_with(path: Str, take value: Value) -> (Text, Text) {
  form = order_form()
  var values = form.values_of(order())
  expect values.set(path, value)
  _ = form.to_record<Order>(values) catch FieldError(error) {
    expect form.render(values, [error]) succeeds
    return (error.path, error.message)
  }

  panic("there's no error")
}

test "a record's own rules become errors on its fields" {
  quantity = "line-items.1.quantity"
  expect error_with(quantity, :int(100)) == (quantity, "must be 1 to 99")
  expect error_with(quantity, :empty) == (quantity, "Fill this in")
  expect error_with("speed", :empty) == ("speed", "Fill this in")
  expect error_with("line-items.0.price", :decimal("1.505")).0 == "line-items.0.price"
  expect error_with("extras.1", :text("ribbon")) == ("extras", "We're out of ribbon")
}

test "a record's field that the form lacks is reported, and not lost" {
  form = Form.new("order", [Field.integer("quantity", "Quantity")])
  item = Item { quantity: 1, price: 2 }
  expect form.render(form.values_of(item)) fails Mismatch { path: "price", reason: :no_such_field }
  expect form.to_record<Item>(Value.of([("quantity", :int(1))])) fails Mismatch {
    path: "price",
    reason: :no_such_field,
  }
}
