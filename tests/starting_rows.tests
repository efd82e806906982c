// In a blank form or a new row, each list starts with its least number of rows.

import webform { Field, Form, Option, Value }
import ./audit { links_in }
import ./browser { Tab }
import ./outcomes { completed, press, unfinished, untouched, values_on }

fn open_blank(form: Form) -> Tab { browser.open(form.render(form.blank())) }

fn texts(all: [Text]) -> Value { :list(all.map(text => Value.text(text))) }

fn order() -> Form {
  loaves = [Option.text("rye", "Rye"), Option.text("spelt", "Spelt")]
  row = Field.group("items", "Item", [
    Field.choice("loaf", "Loaf", loaves).required(),
    Field.integer("quantity", "Quantity").required(),
  ])

  Form.new("f", [Field.text("name", "Name").required(), row.repeated("Items").count(least: 1)])
}

fn ordered(name: Str, take items: List<Value>) -> Value {
  Value.of([("name", :text(name)), ("items", :list(items))])
}

fn item(loaf: Value, quantity: Value) -> Value {
  Value.of([("loaf", loaf), ("quantity", quantity)])
}

test "a starting row is an ordinary blank row, with no error or focus" {
  expect order().blank() == ordered("", [item(:empty, :empty)])

  page = order().render(order().blank())
  expect page.text().contains("<legend>Item 1</legend>")
  expect page.text().contains(">Remove Item 1</button>")
  expect page.text().contains(">Add Item</button>")
  expect links_in(page).is_empty() and not page.text().contains("autofocus")
  expect values_on(order(), page) == order().blank()
  expect links_in(unfinished(order().check(browser.open(page).submit())).html)
    == ["Name: Fill this in", "Item 1, Loaf: Choose one", "Item 1, Quantity: Fill this in"]
}

test "a blank form can be completed on its first submission" {
  var tab = open_blank(order())
  tab.enter("f.name", "Ann")
  tab.pick("f.items.0.loaf", "Rye")
  tab.enter("f.items.0.quantity", "2")
  expect completed(order().check(tab.submit())) == ordered("Ann", [item(:text("rye"), :int(2))])
}

test "a list that a visitor has emptied isn't topped up" {
  page = press(order(), open_blank(order()), "f.items.0:remove")
  expect links_in(page).is_empty() and not page.text().contains("webform-row")

  checked = unfinished(order().check(browser.open(page).submit())).html
  expect links_in(checked) == ["Name: Fill this in", "Items: Give 1 or more"]
  expect not checked.text().contains("webform-row")
}

test "saved values aren't topped up" {
  expect not order().render(ordered("Ann", [])).text().contains("webform-row")
  expect untouched(order(), ordered("Ann", [])) == ordered("Ann", [])
}

test "a list without buttons starts with its least rows too" {
  phones = Field.text("a", "Phone").repeated("Phones", max_rows: 2, has_buttons: false)
  form = Form.new("f", [phones.count(least: 2)])
  expect open_blank(form).labels.values() == ["Phone 1", "Phone 2"]
  expect untouched(form, form.blank()).at("a") == texts(["", ""])
}

test "the largest least counts, and Add still adds one row" {
  (first, second) = each((1, 3), (3, 1))
  form = Form.new("f", [Field.text("a", "Phone").repeated("Phones").count(first).count(second)])
  expect form.blank().at("a") == texts(["", "", ""])

  saved = browser.open(form.render(Value.of([("a", :list([]))])))
  expect values_on(form, press(form, saved, "f.a:add")).at("a") == texts([""])
}

fn league(least_teams: Size? = none) -> Form {
  players = Field.text("players", "Player").repeated("Players").count(least: 2)
  Form.new("f", [Field.group("teams", "Team", [players]).repeated("Teams").count(least_teams)])
}

fn teams(players: [List<Text>]) -> Value {
  Value.of([("teams", :list(players.map(names => Value.of([("players", texts(names))]))))])
}

test "a new row's lists start with their least rows, and it alone takes the focus" {
  expect league().blank() == teams([])

  page = press(league(), open_blank(league()), "f.teams:add")
  expect page.text().contains("<legend>Team 1</legend>") and links_in(page).is_empty()
  expect page.text().count("autofocus") == 1
  expect page.text()
    .replace("\n", "")
    .contains(`autofocus=""><input type="hidden" name="f.teams" value="0">`)

  var tab = browser.open(page)
  expect tab.labels.values() == ["Player 1", "Player 2"]
  tab.enter("f.teams.0.players.1", "Bo")
  expect values_on(league(), press(league(), tab, "f.teams:add")) == teams([["", "Bo"], ["", ""]])
}

test "starting rows have starting rows of their own" {
  form = league(least_teams: 2)
  expect form.blank() == teams([["", ""], ["", ""]])
  expect values_on(form, press(form, open_blank(form), "f.teams.0.players:add"))
    == teams([["", "", ""], ["", ""]])
}

test "Add tops up no list outside its new row" {
  form = league(least_teams: 4)
  tab = browser.open(form.render(teams([["Bo"], []])))
  expect values_on(form, press(form, tab, "f.teams:add")) == teams([["Bo"], [], ["", ""]])
}

test "a list of choices starts with no ticks, and its least gives no rows" {
  options = List.filled_by(5, i => Option.int(i, "Topping {i}"))
  toppings = Field.choices("a", "Toppings", options).count(2, 3)
  expect Form.new("f", [each(toppings, toppings.repeated("Pizzas"))]).blank().at("a") == :list([])
}
