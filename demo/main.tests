fn posting(quantity: Str, more: Str = "") -> Text {
  item = "order.items=0&order.items.0.loaf=rye&order.items.0.quantity={quantity}"
  post(order_form(), "order.name=Bo&order.pickup=&order.is_sliced=false&{item}{more}").into_text()
}

expect get(order_form()).text().contains(`name="order.name" value="Ann"`)
expect posting("3").contains("Thank you")
expect posting("3", "&order.items:add=").contains("<legend>Item 2</legend>")
expect posting("30").contains(`href="#order.items.0.quantity">Item 1, Quantity: Order from 1 to 20`)
expect posting("x").contains(`value="x"`)
