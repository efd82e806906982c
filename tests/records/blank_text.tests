// Blank text in a record, which is none only where its type refuses it.

import json { Json }
import webform { Field, FieldError, Form, Option, Value }
import ../outcomes { completed, untouched }
import ./shared { Email, Sheet, cells, sheet }

data Contact is Json { email: Email? }

test "optional text that has a rule may be left blank" {
  form = Form.new("contact", [Field.text("email", "Email, if you have one")])
  expect form.to_record<Contact>(untouched(form, form.blank())) == Contact { email: none }
}

data EitherWay is Json { email: Text?, phone: Text? }
  where email is not none or phone is not none, "Give an email or a phone"

test "blank text isn't none, so it gets past a rule that asks for one of two" {
  form = Form.new("f", [Field.text("email", "Email"), Field.text("phone", "Phone")])
  values = completed(form.decode_body("f.email=&f.phone="))
  expect form.to_record<EitherWay>(values) == EitherWay { email: "", phone: "" }
}

const bad_email = "Enter an email address"

data Person is Json { home: Email?, work: Email, note: Text?, others: List<Email?> }

table Typed | text: Str {
  blank     | ""
  good      | "a@b"
  bad       | "ab"
}

// What's typed in each of a Person's fields.
data Answers { home: Typed, work: Typed, note: Typed, others: [Typed; 2] }

fn Answers.values(self) -> Value {
  Value.of([
    ("home", :text(@home.text)),
    ("work", :text(@work.text)),
    ("note", :text(@note.text)),
    ("others", :list(@others.map(typed => Value.text(typed.text)))),
  ])
}

// Returns the path of the first answer that has to be mended.
fn Answers.first_mistake(self) -> Text? {
  if @home is :bad { return "home" }
  if @work is not :good { return "work" }
  "others.{try @others.find(:bad)}"
}

fn Answers.person(self) -> Person {
  others = @others.map(typed => Email.of(typed.text))
  Person { home: Email.of(@home.text), work: @work.text, note: @note.text, others }
}

test "blank text is none just where the record takes that and not blank text" (rows: [Answers; 3]) {
  form = sheet(Field.group("cells", "Person", [
    Field.text("home", "Home"),
    Field.text("work", "Work"),
    Field.text("note", "Note"),
    Field.multiline("others", "Other").repeated("Others"),
  ]))

  // Each row that has a mistake is reported, and then taken out.
  var left: List<Answers> = copy rows[..]
  loop {
    values = Value.of([("cells", :list(left.map(row => row.values())))])
    at = left.find_where(row => row.first_mistake() is not none) else {
      expect form.to_record<Sheet<Person>>(values).cells == left.map(row => row.person())
      return
    }

    path = "cells.{at}.{left.remove(at).first_mistake() else panic("it has one")}"
    expect form.to_record<Sheet<Person>>(values) fails FieldError { path, message: bad_email }
  }
}

test "an option whose value is blank text isn't swapped for none" {
  form = sheet(Field.choice("cells", "Cell", [Option.text("", "Any")]))
  expect form.to_record<Sheet<Email?>>(completed(form.decode(cells([""])))) fails FieldError {
    path: "cells.0",
    message: bad_email,
  }
}
