// Records whose JSON lets an optional member be left out, but not be null.

import json { Json }
import webform { Field, FieldError, Form }
import ../outcomes { untouched }

data Person { id: Int?, name: Text, age: Int?, note: Text?, visits: Int = 1 }
Person is Json { null_is_none = false }

data Club is Json { people: List<Person> }

const ann = Person { id: none, name: "Ann", age: none, note: none, visits: 2 }

fn person_fields() -> List<Field> {
  [
    Field.integer("id", "Id").hidden(),
    Field.text("name", "Name"),
    Field.integer("age", "Age"),
    Field.text("note", "Note"),
    Field.integer("visits", "Visits"),
  ]
}

test "an empty optional field is none" {
  form = Form.new("f", person_fields())
  expect form.to_record<Person>(untouched(form, form.values_of(ann))) == ann
}

test "an empty optional field is none in a row" {
  form = Form.new("f", [Field.group("people", "Person", person_fields()).repeated("People")])
  club = Club { people: [ann] }
  expect form.to_record<Club>(untouched(form, form.values_of(club))) == club
}

test "an empty field that isn't optional gets an error, and not its default" {
  form = Form.new("f", person_fields())
  var values = form.values_of(ann)
  expect values.set("visits", :empty)
  expect form.to_record<Person>(values) fails FieldError { path: "visits", message: "Fill this in" }
}
