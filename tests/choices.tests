import webform { BadForm, BadSubmission, Field, Form, Mismatch, Option, Value }
import ./browser
import ./outcomes { completed, unfinished, untouched }

fn toppings_field() -> Field {
  options = ["ham", "egg", "kale", "leek"].map(name => Option.text(name, name.upper_ascii()))
  Field.choices("toppings", "Toppings", options)
}

fn pizza() -> Form { Form.new("pizza", [toppings_field()]) }

// The names are separated by spaces.
fn list_of(names: Str) -> Value { :list(names.words().map(name => Value.text(name))) }

fn toppings(names: Str) -> Value { Value.of([("toppings", list_of(names))]) }

test "an untouched list comes back in its own order, even if it's empty" {
  values = toppings(each("", "egg", "ham egg kale", "kale ham", "egg kale ham"))
  expect untouched(pizza(), values) == values
}

test "what's still ticked keeps its order, and what's new follows" {
  var tab = browser.open(pizza().render(toppings("kale egg")))
  tab.click("pizza.toppings", "ham")
  expect completed(pizza().decode(tab.submit())) == toppings("kale egg ham")
  tab.click("pizza.toppings", "kale")
  expect completed(pizza().decode(tab.submit())) == toppings("egg ham")
  tab.click("pizza.toppings", "egg")
  tab.click("pizza.toppings", "ham")
  expect completed(pizza().decode(tab.submit())) == toppings("")
}

fn after_clicking(given: Str, clicks: Str) -> Value {
  var tab = browser.open(pizza().render(toppings(given)))
  for name in clicks.words() { tab.click("pizza.toppings", name) }
  completed(pizza().decode(tab.submit()))
}

test after_clicking {
  "egg", "ham"           => toppings("egg ham")
  "egg leek", "kale"     => toppings("egg leek kale")
  "egg leek", "kale ham" => toppings("egg leek ham kale")
  "egg leek", "egg ham"  => toppings("leek ham")
  "leek egg", "ham"      => toppings("leek egg ham")
  "", "kale ham"         => toppings("ham kale")
}

test "a page that's sent back for a typo keeps the order that it had reached" {
  form = Form.new("pizza", [toppings_field(), Field.integer("count", "Count")])
  var tab = browser.open(form.render(Value.of([("toppings", list_of("kale")), ("count", :empty)])))
  tab.click("pizza.toppings", "egg")
  tab.enter("pizza.count", "1.5")

  tab = browser.open(unfinished(form.decode(tab.submit())).html)
  tab.enter("pizza.count", "2")
  tab.click("pizza.toppings", "ham")
  expect completed(form.decode(tab.submit()))
    == Value.of([("toppings", list_of("kale egg ham")), ("count", :int(2))])
}

test "a list's order follows its row when an earlier one is removed" {
  form = Form.new("pizza", [toppings_field().repeated("Slices")])
  given = Value.of([("toppings", :list([list_of("ham"), list_of("leek")]))])
  var tab = browser.open(form.render(given))
  tab.click("pizza.toppings.1", "kale")

  tab = browser.open(unfinished(form.decode(tab.submit("pizza.toppings.0:remove"))).html)
  tab.click("pizza.toppings.0", "egg")
  expect completed(form.decode(tab.submit())).at("toppings") == :list([list_of("leek kale egg")])
}

test "a list that the boxes can't show is reported" {
  expect pizza().render(toppings("ham cod")) fails Mismatch {
    path: "toppings",
    reason: :not_an_option(:text("cod")),
  }

  expect pizza().render(toppings("ham ham")) fails Mismatch {
    path: "toppings",
    reason: :chosen_twice(:text("ham")),
  }

  expect pizza().render(Value.of([("toppings", :empty)])) fails Mismatch { reason: :wrong_kind, .. }
}

test "a box that isn't offered gets an error, and the others stay ticked" {
  again = unfinished(pizza().decode_body("pizza.toppings=&pizza.toppings=cod&pizza.toppings=egg"))
  expect again.errors.map(error => error.path) == ["toppings"]
  expect completed(pizza().decode(browser.open(again.html).submit())) == toppings("egg")
}

test "a list that wasn't on the page isn't taken to be empty" {
  expect pizza().decode([]) fails BadSubmission { name: "pizza.toppings", fault: :missing }
}

test "a box can't be ticked twice" {
  expect pizza().decode_body("pizza.toppings=egg&pizza.toppings=egg") fails BadSubmission {
    name: "pizza.toppings",
    fault: :repeated,
  }
}

test "an option can't be mistaken for the companion" {
  option = Option { value: each(Value.empty, :text("")), label: "None" }
  expect Form.new("pizza", [Field.choices("toppings", "Toppings", [option])]) fails BadForm {
    path: "toppings",
    flaw: :bad_option,
  }
}
