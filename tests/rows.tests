import webform { BadForm, BadSubmission, Field, FieldError, Form, Mismatch, Value }
import ./browser
import ./outcomes { completed, press, refused, unfinished, untouched, values_on }

pub fn party() -> Form {
  guest = Field.group("guests", "Guest", [
    Field.integer("age", "Age"),
    Field.text("pets", "Pet").repeated("Pets"),
  ])

  Form.new("party", [guest.repeated("Guests", max_rows: 3)])
}

// The pets' names are separated by spaces.
pub fn guest(age: Int, pets: Str = "") -> Value {
  Value.of([("age", :int(age)), ("pets", :list(pets.words().map(name => Value.text(name))))])
}

fn blank_guest() -> Value { Value.of([("age", :empty), ("pets", :list([]))]) }

pub fn guests(take rows: List<Value>) -> Value { Value.of([("guests", :list(rows))]) }

test "untouched rows come back, even if a list is empty" {
  values = each(guests([]), guests([guest(7)]), guests([guest(7, "Rex Rex"), guest(9), guest(7)]))
  expect untouched(party(), values) == values
}

test "rows keep their order past the tenth" {
  values = guests([guest(7, "a b c d e f g h i j k l")])
  expect untouched(party(), values) == values
}

test "a row counts even if it has no controls" {
  form = Form.new("party", [Field.group("guests", "Guest", []).repeated("Guests")])
  values = guests([Value.of([]), Value.of([])])
  expect untouched(form, values) == values
}

test "an error's link says which row it's in" {
  error = FieldError { path: "guests.1.pets.0", message: "No cats" }
  page = party().render(guests([guest(7, "Rex"), guest(9, "Tom")]), [error])
  expect page.text().contains(`<a href="#party.guests.1.pets.0">Guest 2, Pet 1: No cats</a>`)
  expect page.text().contains(`<label for="party.guests.1.pets.0">Pet 1</label>`)
}

test "a script may give a row any key, and its errors go by its position" {
  rows = "party.guests=new&party.guests=5&party.guests.5.pets=&party.guests.new.pets="
  ages = "party.guests.5.age=9&party.guests.new.age="
  expect completed(party().decode_body("{rows}&{ages}7")) == guests([guest(7), guest(9)])
  expect unfinished(party().decode_body("{rows}&{ages}x")).errors[0].path == "guests.0.age"
}

test "rows that the form couldn't have sent are refused" {
  expect refused(party(), "") == BadSubmission { name: "party.guests", fault: :missing }
  expect refused(party(), "party.guests=0")
    == BadSubmission { name: "party.guests.0.age", fault: :missing }
  expect refused(party(), "party.guests=0&party.guests=0").fault == :repeated
  expect refused(party(), "party.guests=0.pets").fault == :unexpected
  expect refused(party(), "party.guests=&party.guests.999999999.age=7").fault == :unexpected
}

test "max_rows holds both ways" {
  expect party().render(guests(List.filled(4, guest(7)))) fails Mismatch {
    path: "guests",
    reason: :too_many_rows,
  }

  var pairs = browser.open(party().render(guests(List.filled(3, guest(7))))).submit()
  pairs.extend([("party.guests", "3"), ("party.guests.3.age", ""), ("party.guests.3.pets", "")])
  expect party().decode(pairs) fails BadSubmission { name: "party.guests", fault: :too_many_rows }
}

test "a row's description is checked" {
  expect Form.new("party", [Field.text("pets", "").repeated("Pets")]) fails BadForm {
    path: "pets.0",
    flaw: :blank_label,
  }
}

fn values_after(button: Str, values: Value) -> Value {
  values_on(party(), press(party(), browser.open(party().render(values)), button))
}

test "a button adds a blank row, and the form isn't complete yet" {
  expect values_after("party.guests:add", guests([])) == guests([blank_guest()])
  expect values_after("party.guests:add", guests([guest(7)])) == guests([guest(7), blank_guest()])
  expect values_after("party.guests.0.pets:add", guests([guest(7, "Rex")])).at("guests.0.pets")
    == :list([:text("Rex"), :text("")])
}

test "a button removes its own row" {
  values = guests([guest(7), guest(8, "Rex Tom"), guest(9)])
  expect values_after("party.guests.0:remove", values) == guests([guest(8, "Rex Tom"), guest(9)])
  expect values_after("party.guests.1.pets.0:remove", values)
    == guests([guest(7), guest(8, "Tom"), guest(9)])
}

test "a new row gets the focus" {
  tab = browser.open(party().render(guests([guest(7)])))
  page = press(party(), tab, "party.guests:add").text().replace("\n", "")
  expect page.contains(`autofocus=""><input type="hidden" name="party.guests" value="1">`)
}

test "a mistake follows its row when an earlier one is removed" {
  var tab = browser.open(party().render(guests([guest(7), guest(8)])))
  tab.enter("party.guests.1.age", "8.5")
  again = unfinished(party().decode(tab.submit("party.guests.0:remove")))
  expect again.errors.map(error => error.path) == ["guests.0.age"]
  expect browser.open(again.html).submit().has(("party.guests.0.age", "8.5"))
}

test "Enter submits the form, and doesn't remove a row" {
  tab = browser.open(party().render(guests([guest(7)])))
  expect tab.controls.first_where(control => control.kind == "button") is some(default)
    and default.name is none
}

test "a full list can't be added to" {
  page = party().render(guests(List.filled(3, guest(7))))
  expect not page.text().contains("party.guests:add")
  pairs = browser.open(page).submit() + [("party.guests:add", "")]
  expect party().decode(pairs) fails BadSubmission { name: "party.guests", fault: :too_many_rows }
}

test "a list may go without buttons" {
  form = Form.new("party", [Field.text("pets", "Pet").repeated("Pets", has_buttons: false)])
  expect not form.render(Value.of([("pets", :list([:text("Rex")]))])).text().contains("<button")
  expect form.decode_body("party.pets=&party.pets:add=") fails BadSubmission {
    name: "party.pets:add",
    fault: :unexpected,
  }

  expect form.decode_body("party.pets=0&party.pets.0=&party.pets.0:remove=") fails BadSubmission {
    name: "party.pets.0:remove",
    fault: :unexpected,
  }
}

expect party().render(Value.of([("guests", :empty)])) fails Mismatch {
  path: "guests",
  reason: :wrong_kind,
}

test "an error's link says which row it's in, even if that row is a list" {
  form = Form.new("grid", [Field.integer("cells", "Cell").repeated("Row").repeated("Grid")])
  values = Value.of([("cells", :list([:list([:int(1)]), :list([:int(9)])]))])
  page = form.render(values, [FieldError { path: "cells.1.0", message: "Too big" }])
  expect page.text().contains(`<a href="#grid.cells.1.0">Row 2, Cell 1: Too big</a>`)
}
