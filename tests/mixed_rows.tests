// Blank text, in rows that have different types in the record.

import json { Json }
import webform { Field, FieldError, Form, Option, Value }

type Email = Text where it.has('@'), "Enter an email"
type Phone = Text where not it.is_blank(), "Enter a phone"

data To<T> { to: T }

type Way = email(To<Email?>) | phone(To<Phone>) | other(To<Text>) | note(To<Text?>)
Way is Json { tag = :member("type") }

data Contact<T: Json + Owned> is Json { ways: T }

// Each row has its type and its text.
fn ways_of<T: Json + Owned>(rows: [(Str, Str)]) -> List<T> {
  kinds = ["email", "phone", "other", "note"].map(name => Option.text(name, name))
  way = Field.group("ways", "Way", [Field.choice("type", "Type", kinds), Field.text("to", "To")])
  form = Form.new("f", [way.repeated("Ways", max_rows: 20_000)])
  values = rows.map(((kind, to)) => Value.of([("type", :text(kind)), ("to", :text(to))]))
  form.to_record<Contact<List<T>>>(Value.of([("ways", :list(values))])).ways
}

test "a blank row doesn't spoil one of another kind" {
  email = Way.email(To { to: none })
  other = Way.other(To { to: "" })
  expect ways_of<Way>([("email", ""), ("other", "")]) == [email, other]
  expect ways_of<Way>([("other", ""), ("email", "")]) == [other, email]
  expect ways_of<Way>([("email", ""), ("phone", "")]) fails FieldError {
    path: "ways.1.to",
    message: "Enter a phone",
  }
}

test "each half of a pair takes a blank in its own way" {
  form = Form.new("f", [Field.text("ways", "Way").repeated("Ways").count(2)])
  expect form.to_record<Contact<(Email?, Text)>>(form.blank()).ways == (none, "")
  expect form.to_record<Contact<(Text?, Email?)>>(form.blank()).ways == ("", none)
}
