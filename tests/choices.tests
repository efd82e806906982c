import webform { BadForm, BadSubmission, Field, Form, Mismatch, Option, Value }
import ./browser
import ./outcomes { completed, unfinished, untouched }

fn pizza() -> Form {
  options = ["ham", "egg", "kale"].map(name => Option.text(name, name.upper_ascii()))
  Form.new("pizza", [Field.choices("toppings", "Toppings", options)])
}

// The names are separated by spaces.
fn toppings(names: Str) -> Value {
  Value.of([("toppings", :list(names.words().map(name => Value.text(name))))])
}

test "an untouched list comes back in its own order, even if it's empty" {
  values = toppings(each("", "egg", "ham egg kale", "kale ham", "egg kale ham"))
  expect untouched(pizza(), values) == values
}

test "what's still ticked keeps its order, and what's new follows" {
  var tab = browser.open(pizza().render(toppings("kale egg")))
  tab.click("pizza.toppings", "ham")
  expect completed(pizza().decode(tab.submit())) == toppings("kale egg ham")
  tab.click("pizza.toppings", "kale")
  expect completed(pizza().decode(tab.submit())) == toppings("egg ham")
  tab.click("pizza.toppings", "egg")
  tab.click("pizza.toppings", "ham")
  expect completed(pizza().decode(tab.submit())) == toppings("")
}

test "a list that the boxes can't show is reported" {
  expect pizza().render(toppings("ham cod")) fails Mismatch {
    path: "toppings",
    reason: :not_an_option(:text("cod")),
  }

  expect pizza().render(toppings("ham ham")) fails Mismatch {
    path: "toppings",
    reason: :chosen_twice(:text("ham")),
  }

  expect pizza().render(Value.of([("toppings", :empty)])) fails Mismatch { reason: :wrong_kind, .. }
}

test "a box that isn't offered gets an error, and the others stay ticked" {
  again = unfinished(pizza().decode_body("pizza.toppings=&pizza.toppings=cod&pizza.toppings=egg"))
  expect again.errors.map(error => error.path) == ["toppings"]
  expect completed(pizza().decode(browser.open(again.html).submit())) == toppings("egg")
}

test "a list that wasn't on the page isn't taken to be empty" {
  expect pizza().decode([]) fails BadSubmission { name: "pizza.toppings", fault: :missing }
}

test "a box can't be ticked twice" {
  expect pizza().decode_body("pizza.toppings=egg&pizza.toppings=egg") fails BadSubmission {
    name: "pizza.toppings",
    fault: :repeated,
  }
}

test "an option can't be mistaken for the companion" {
  option = Option { value: each(Value.empty, :text("")), label: "None" }
  expect Form.new("pizza", [Field.choices("toppings", "Toppings", [option])]) fails BadForm {
    path: "toppings",
    flaw: :bad_option,
  }
}
