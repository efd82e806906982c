// Records whose JSON tells a member that's null from one that's left out.

import json { Json }
import webform { Field, FieldError, Form, Mismatch }
import ../outcomes { untouched }
import ./shared { ByHand }

data Person { id: Int?, name: Text, age: Int?, note: Text?, visits: Int = 1 }
Person is Json { null_is_none = false }

data Club is Json { people: List<Person> }

const ann = Person { id: none, name: "Ann", age: none, note: none, visits: 2 }

fn person_fields() -> List<Field> {
  [
    Field.integer("id", "Id").hidden(),
    Field.text("name", "Name"),
    Field.integer("age", "Age"),
    Field.text("note", "Note"),
    Field.integer("visits", "Visits"),
  ]
}

test "an empty optional field is none" {
  form = Form.new("f", person_fields())
  expect form.to_record<Person>(untouched(form, form.values_of(ann))) == ann
}

test "an empty optional field is none in a row" {
  form = Form.new("f", [Field.group("people", "Person", person_fields()).repeated("People")])
  club = Club { people: [ann] }
  expect form.to_record<Club>(untouched(form, form.values_of(club))) == club
}

test "an empty field that isn't optional gets an error, and not its default" {
  form = Form.new("f", person_fields())
  var values = form.values_of(ann)
  expect values.set("visits", :empty)
  expect form.to_record<Person>(values) fails FieldError { path: "visits", message: "Fill this in" }
}

data OmitsNone is Json { age: Int? }

data WritesNull { age: Int? }
WritesNull is Json { writes_null = true }

test "a none in handwritten JSON is reported if it's left out, and comes back if it's null" {
  form = Form.new("f", [Field.integer("age", "Age")])
  omitted = ByHand { inner: OmitsNone { age: none } }
  expect json.encode(omitted) == `{}`
  expect form.render(form.values_of(omitted)) fails Mismatch { path: "age", reason: :missing }

  written = ByHand { inner: WritesNull { age: none } }
  expect json.encode(written) == `{"age":null}`
  expect form.to_record<ByHand<WritesNull>>(untouched(form, form.values_of(written))) == written
}
