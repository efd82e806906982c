import webform { BadForm, Field, Form, Option, Value, Wording }
import ./audit { links_in }
import ./browser
import ./outcomes { unfinished, verdict }

fn toppings() -> Field {
  Field.choices("a", "Toppings", List.filled_by(5, i => Option.int(i, "Topping {i}")))
}

fn ticks(count: Size) -> Value { :list(List.filled_by(count, i => Value.int(i))) }

fn of_ticks(count: Size) -> Text? { verdict(toppings().count(2, 3), ticks(count)) }

test of_ticks {
  0 => "Choose 2 or more"
  1 => "Choose 2 or more"
  2 => none
  3 => none
  4 => "Choose 3 or fewer"
}

test "a count that can't be met for lack of options is accepted" {
  expect verdict(toppings().count(6), ticks(5)) == "Choose 6 or more"
}

test "a count's own message is shown once, as plain text" {
  field = toppings().count(2, 3, message: "Pick <two> or three")
  expect verdict(field, ticks(each(2, 3))) is none

  form = Form.new("f", [field])
  tab = browser.open(form.render(Value.of([("a", ticks(each(0, 1, 4)))])))
  page = unfinished(form.check(tab.submit())).html
  expect links_in(page) == ["Toppings: Pick <two> or three"]
  expect page.text().contains(`id="f.a:error"><p>Pick &lt;two&gt; or three</p></div>`)
}

test "a tick whose option was withdrawn is the list's one error" {
  form = Form.new("f", [toppings().count(2, 3, message: "Pick two or three")])
  expect links_in(unfinished(form.check_body("f.a=&f.a=9")).html)
    == ["Toppings: What you chose is no longer offered"]
}

fn phones(max_rows: Size? = none) -> Field {
  Field.text("a", "Phone").required().repeated("Phones", max_rows: max_rows)
}

test "a list's own error comes before those in its rows, and doesn't hide them" {
  page = unfinished(Form.new("f", [phones().count(least: 2)]).check_body("f.a=0&f.a.0=")).html
  expect links_in(page) == ["Phones: Give 2 or more", "Phone 1: Fill this in"]
  expect browser.open(page).labels.values() == ["Phone 1 (required)"]
  expect page.text().contains(">Remove Phone 1</button>")
  expect page.text().contains(">Add Phone</button>")
}

test "a count's messages can be translated" {
  signs = Wording { too_few_ticks: "≥ %s", too_many_ticks: "≤ %s", too_few_rows: "%s+" }
  expect verdict(toppings().count(2, 3), ticks(1), signs) == "≥ 2"
  expect verdict(toppings().count(2, 3), ticks(4), signs) == "≤ 3"
  expect verdict(phones().count(1), :list([]), signs) == "1+"
}

test "a list can't need more rows than it may have" {
  (list, limit) = each((phones(max_rows: 2), 2), (phones(), 1000), (phones(max_rows: 5000), 5000))
  expect Form.new("f", [list.count(limit)]) succeeds
  expect Form.new("f", [list.count(limit + 1)]) fails BadForm { path: "a", flaw: :least_above_most }
}

expect Form.new("f", [toppings().count(3, 2)]) fails BadForm { path: "a", flaw: :least_above_most }

test "a count suits only a list, and the most rows is left to max_rows" {
  field = each(
    Field.text("a", "A").count(1),
    Field.integer("a", "A").count(1),
    Field.group("a", "A", []).count(1),
    phones().count(most: 2),
  )

  expect Form.new("f", [field]) fails BadForm { path: "a", flaw: :unsuitable_rule }
}
