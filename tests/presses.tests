// A browser sends one button at most, so a submission with more is forged.

import webform { BadSubmission, Fault, Field, Form, Value }
import ./browser
import ./builders { list, tables }
import ./outcomes { completed, refused, refused_cheaply, unfinished, values_on }
import ./rows { guest, guests, party }
import ./samples { sample }

const two_lists = "f.a=&f.a=0&f.a.0=x&f.a=1&f.a.1=y&f.b="

test "two buttons at once are refused" {
  form = Form.new("f", [list("a"), list("b")])
  presses = each("f.a:add=&f.b:add=", "f.a:add=&f.a.0:remove=", "f.a.0:remove=&f.a.1:remove=")
  expect form.decode_body("{two_lists}&{presses}") fails BadSubmission { fault: :second_press, .. }
  expect form.check_body("{two_lists}&{presses}") fails BadSubmission { fault: :second_press, .. }
}

fn refusal_for(presses: Str) -> BadSubmission {
  refused(Form.new("f", [list("a"), list("b")]), "{two_lists}&{presses}")
}

// It's the order of the page that counts, where a list's Add follows its rows.
test refusal_for {
  "f.b:add=&f.a:add="      => BadSubmission { name: "f.b:add", fault: :second_press }
  "f.a:add=&f.a.1:remove=" => BadSubmission { name: "f.a:add", fault: :second_press }
  "f.a:add=&f.a:add="      => BadSubmission { name: "f.a:add", fault: :repeated }
}

test "of several buttons, the second on the page is named" {
  tab = browser.open(party().render(guests([guest(7), guest(8), guest(9)])))
  pairs =
    tab.submit("party.guests.0:remove") + [("party.guests.2:remove", ""), ("party.guests:add", "")]
  expect party().decode(pairs) fails BadSubmission {
    name: "party.guests.2:remove",
    fault: :second_press,
  }
}

test "two buttons are refused in a nested list, even if one is inside a row that's removed" {
  form = Form.new("f", [list("a").repeated("Grid")])
  body = "f.a=&f.a=0&f.a.0=&f.a=1&f.a.1=&f.a.0:add=&{each("f.a.1:add=", "f.a.0:remove=")}"
  expect form.decode_body(body) fails BadSubmission { fault: :second_press, .. }
  expect form.check_body(body) fails BadSubmission { fault: :second_press, .. }
}

// Presses the Add button inside each of `count` rows.
fn every_add(count: Size) -> Text {
  List.filled_by(count, i => "f.a={i}&f.a.{i}=&f.a.{i}:add=").join("&")
}

const second_add = BadSubmission { name: "f.a.1:add", fault: :second_press }

fn grids(max_rows: Size) -> Form {
  grid = list("a").count(500).repeated("Grid", max_rows: 1)
  Form.new("f", [grid.repeated("Grids", max_rows: max_rows)])
}

test "Add buttons that are pressed at once are refused, even if the allowance has room" {
  expect grids(3).decode_body(every_add(1)) succeeds
  expect grids(3).decode_body(every_add(each(2, 3))) fails second_add
}

test "refusing a second press takes little memory, even if every Add button is pressed" {
  form = Form.new("f", [tables(max_rows: each<Size?>(none, 1))])
  expect refused_cheaply(form, every_add(6000)) == second_add
}

test "a second press is refused before any starting rows are built" {
  expect refused_cheaply(grids(6000), every_add(6000)) == second_add
}

test "buttons outside the form don't count" {
  form = Form.new("f", [list("a"), list("b")])
  again = unfinished(form.check_body("{two_lists}&f.b:add=&g.b:add=&save="))
  expect values_on(form, again.html)
    == Value.of([("a", :list([:text("x"), :text("y")])), ("b", :list([:text("")]))])
}

test "one form's Add completes another in the same <form>" {
  body = "f.a=&f.a:add=&g.name=Ann"
  form = Form.new("f", [list("a")])
  again = unfinished(form.check_body(body))
  expect again.errors.is_empty()
  expect values_on(form, again.html) == Value.of([("a", :list([:text("")]))])

  other = Form.new("g", [Field.text("name", "Name")])
  expect completed(other.check_body(body)) == Value.of([("name", :text("Ann"))])
}

test "any one of a page's buttons is accepted, and no two are" (seed: u64, first: u8) {
  given = sample(seed)
  tab = browser.open(given.form.render(given.values))
  buttons = tab.controls.filter(each => each.kind == "button").filter_map(each => each.name)
  if buttons.is_empty() { return }
  pairs = tab.submit(buttons[Int(first) % buttons.size]) + [("g.a:add", "")]
  expect given.form.decode(pairs) is :unfinished(_)
  for second in buttons {
    fault: Fault = if pairs.has((second, "")) { :repeated } else { :second_press }
    expect given.form.decode(pairs + [(second, "")]) fails BadSubmission { fault, .. }
    expect given.form.check(pairs + [(second, "")]) fails BadSubmission { fault, .. }
  }
}
