import webform { BadForm, BadSubmission, Field, FieldError, Form, Mismatch, Value }
import ./browser
import ./outcomes { completed, unfinished, untouched }

fn party() -> Form {
  guest = Field.group("guests", "Guest", [
    Field.integer("age", "Age"),
    Field.text("pets", "Pet").repeated("Pets"),
  ])

  Form.new("party", [guest.repeated("Guests", max_rows: 3)])
}

// The pets' names are separated by spaces.
fn guest(age: Int, pets: Str = "") -> Value {
  Value.of([("age", :int(age)), ("pets", :list(pets.words().map(name => Value.text(name))))])
}

fn guests(take rows: List<Value>) -> Value { Value.of([("guests", :list(rows))]) }

test "untouched rows come back, even if a list is empty" {
  values = each(guests([]), guests([guest(7)]), guests([guest(7, "Rex Rex"), guest(9), guest(7)]))
  expect untouched(party(), values) == values
}

test "rows keep their order past the tenth" {
  values = guests([guest(7, "a b c d e f g h i j k l")])
  expect untouched(party(), values) == values
}

test "a row counts even if it has no controls" {
  form = Form.new("party", [Field.group("guests", "Guest", []).repeated("Guests")])
  values = guests([Value.of([]), Value.of([])])
  expect untouched(form, values) == values
}

test "an error's link says which row it's in" {
  error = FieldError { path: "guests.1.pets.0", message: "No cats" }
  page = party().render(guests([guest(7, "Rex"), guest(9, "Tom")]), [error])
  expect page.text().contains(`<a href="#party.guests.1.pets.0">Guest 2, Pet 1: No cats</a>`)
  expect page.text().contains(`<label for="party.guests.1.pets.0">Pet 1</label>`)
}

test "a script may give a row any key, and its errors go by its position" {
  rows = "party.guests=new&party.guests=5&party.guests.5.pets=&party.guests.new.pets="
  ages = "party.guests.5.age=9&party.guests.new.age="
  expect completed(party().decode_body("{rows}&{ages}7")) == guests([guest(7), guest(9)])
  expect unfinished(party().decode_body("{rows}&{ages}x")).errors[0].path == "guests.0.age"
}

fn fault_in(body: Str) -> BadSubmission? {
  _ = party().decode_body(body) catch BadSubmission(bad) { return bad }
  none
}

test "rows that the form couldn't have sent are refused" {
  expect fault_in("") == BadSubmission { name: "party.guests", fault: :missing }
  expect fault_in("party.guests=0") == BadSubmission { name: "party.guests.0.age", fault: :missing }
  expect fault_in("party.guests=0&party.guests=0")?.fault == :repeated
  expect fault_in("party.guests=0.pets")?.fault == :unexpected
  expect fault_in("party.guests=&party.guests.999999999.age=7")?.fault == :unexpected
}

test "max_rows holds both ways" {
  expect party().render(guests(List.filled(4, guest(7)))) fails Mismatch {
    path: "guests",
    reason: :too_many_rows,
  }

  expect fault_in("party.guests=0&party.guests=1&party.guests=2&party.guests=3")?.fault
    == :too_many_rows
}

test "a row's description is checked" {
  expect Form.new("party", [Field.text("pets", "").repeated("Pets")]) fails BadForm {
    path: "pets.0",
    flaw: :blank_label,
  }
}
