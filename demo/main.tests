fn posting(quantity: Str, more: Str = "") -> Text {
  item = "order.items=0&order.items.0.loaf=rye&order.items.0.quantity={quantity}"
  post(order_form(), "order.name=Bo&order.pickup=&order.is_sliced=false&{item}{more}").into_text()
}

expect get(order_form()).text().contains(`name="order.name" value="Ann"`)
expect posting("3").contains("Thank you")
expect posting("3", "&order.items:add=").contains("<legend>Item 2</legend>")
expect posting("30").contains(`href="#order.items.0.quantity">Item 1, Quantity: Order from 1 to 20`)
expect posting("x").contains(`value="x"`)
expect get(order_form()).text().contains("Your name (required)")

test "three mistakes are shown on one page" {
  item = "order.items=0&order.items.0.loaf=&order.items.0.quantity=0"
  shown = post(order_form(), "order.name=&order.pickup=&order.is_sliced=false&{item}").into_text()
  expect shown.contains(">Your name: Enter your name</a>")
  expect shown.contains(">Item 1, Loaf: Choose one</a>")
  expect shown.contains(">Item 1, Quantity: Order from 1 to 20</a>")
}

test "an order needs an item" {
  shown = post(order_form(), "order.name=Bo&order.pickup=&order.is_sliced=false&order.items=")
  expect shown.text().contains(">Items: Add an item</a>")
}
