// Follows lists of choices through a visit of several pages, beside a plain model of their order.

import markup
import webform { Field, FieldError, Form, Option, Value }
import ./browser
import ./outcomes { completed, unfinished }

type Topping = ham | egg | kale | leek

// `had` is what the page showed as ticked, in the order that it had reached.
data Pizza { had: List<Topping>, ticked: Set<Topping> }

fn Pizza.showing(toppings: [Topping]) -> Pizza {
  Pizza { had: Set.of(toppings).keys(), ticked: Set.of(toppings) }
}

// Those that stay ticked come first, in the order that they had, and the new ones follow in the
// page's order.
fn Pizza.toppings(self) -> List<Topping> {
  kept = @had.filter(topping => @ticked.has(topping))
  added = Topping.all.filter(topping => @ticked.has(topping) and not @had.has(topping))
  kept + added
}

fn order_form() -> Form {
  options = Topping.all.map(topping => Option.text(topping.name, topping.name))
  Form.new("order", [
    Field.choices("pizzas", "Pizza", options).repeated("Pizzas"),
    Field.integer("table", "Table"),
  ])
}

fn values_of(pizzas: [Pizza]) -> Value {
  rows = pizzas.map(pizza => Value.list(pizza.toppings().map(topping => Value.text(topping.name))))
  Value.of([("pizzas", :list(rows)), ("table", :int(2))])
}

// Each step but a click brings a new page. A row's number wraps around the rows that there are.
type Step = click(u8, Topping) | typo | refused_by_site | add_row | remove_row(u8)

type Visit { form: Form, tab: browser.Tab, pizzas: List<Pizza> }

fn Visit.start(take pizzas: List<Pizza>) -> Visit {
  form = order_form()
  Visit { form, tab: browser.open(form.render(values_of(pizzas))), pizzas }
}

fn Visit.submitted(self) -> Value { completed(@form.decode(@tab.submit())) }

fn Visit.step(edit self, step: Step) {
  match step {
    :click(_, _) | :remove_row(_) if @pizzas.is_empty() => {}
    :click(number, topping) => {
      row = Int(number) % @pizzas.size
      @tab.click("order.pizzas.{row}", topping.name)
      edit ticked = @pizzas[row].ticked
      if ticked.has(topping) {
        ticked.retain(other => other != topping)
      } else {
        ticked.add(topping)
      }
    }
    :typo => {
      @tab.enter("order.table", "1.5")
      @send_back(none)
      @tab.enter("order.table", "2")
    }
    :refused_by_site => {
      @open(@form.render(@submitted(), [FieldError { path: "table", message: "It's taken" }]))
    }
    :add_row => {
      @send_back("order.pizzas:add")
      @pizzas.push(Pizza.showing([]))
    }
    :remove_row(number) => {
      row = Int(number) % @pizzas.size
      @send_back("order.pizzas.{row}:remove")
      _ = @pizzas.remove(row)
    }
  }
}

fn Visit.send_back(edit self, button: Str?) {
  @open(unfinished(@form.decode(@tab.submit(button))).html)
}

fn Visit.open(edit self, page: Html) {
  @tab = browser.open(page)
  @pizzas = @pizzas.map(pizza => Pizza.showing(pizza.toppings()))
}

test "lists keep their order through any clicks and pages" (
  given: List<List<Topping>>,
  steps: List<Step>,
) {
  var visit = Visit.start(given.map(toppings => Pizza.showing(toppings)))
  expect visit.submitted() == values_of(visit.pizzas)
  for step in steps {
    visit.step(step)
    expect visit.submitted() == values_of(visit.pizzas)
  }
}
