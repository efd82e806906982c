import webform { Value }

fn order() -> Value {
  Value.of([("name", :text("Ann")), ("items", :list([Value.of([("quantity", :int(2))])]))])
}

test "a path finds a value inside groups and lists" {
  values = order()
  expect values.at("") == order()
  expect values.at("name") == :text("Ann")
  expect values.at("items.0.quantity") == :int(2)
}

test "a value is replaced in place" {
  var values = order()
  expect values.set("items.0.quantity", :empty)
  expect values.at("items.0.quantity") == :empty and values.at("name") == :text("Ann")
}

test "a path that leads nowhere finds nothing and changes nothing" {
  path = each("age", "name.first", "items.1", "items.-1", "items.00", "items.0.price", ".name")
  var values = order()
  expect values.at(path) is none
  expect not values.set(path, :empty)
  expect values == order()
}

test "a path that ends in a dot doesn't stand for its parent" {
  var values = order()
  expect not values.set("items.", :empty)
  expect values == order()
}

test "each value has just one path" {
  real: List<Text> = ["", "name", "items", "items.0", "items.0.quantity"]
  steps: List<Text> = ["", "name", "items", "0", "00", "1", "quantity"]
  var paths = steps
  for _ in 0..4 {
    for path in paths {
      var values = order()
      expect (values.at(path) is not none) == real.has(path)
      expect values.set(path, :empty) == real.has(path)
      expect if real.has(path) { values.at(path) == :empty } else { values == order() }
    }

    paths = paths.flat_map(path => steps.map(step => "{path}.{step}"))
  }
}
