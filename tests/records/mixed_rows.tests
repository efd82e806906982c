// Blank text, in rows that have different types in the record.

import format
import json { Json }
import webform { Field, FieldError, Form, Option, Value }
import ./shared { ByHand, Email }

type Phone = Text where not it.is_blank(), "Enter a phone"

data To<T> { to: T }

type Way = email(To<Email?>) | phone(To<Phone>) | other(To<Text>) | note(To<Text?>)
Way is Json { tag = :member("type") }

data Contact<T: Json + Owned> is Json { ways: T }

// Each row has its type and its text.
fn ways_of<T: Json + Owned>(rows: [(Str, Str)]) -> List<T> {
  kinds = ["email", "phone", "other", "note"].map(name => Option.text(name, name))
  way = Field.group("ways", "Way", [Field.choice("type", "Type", kinds), Field.text("to", "To")])
  form = Form.new("f", [way.repeated("Ways", max_rows: 20_000)])
  values = rows.map(((kind, to)) => Value.of([("type", :text(kind)), ("to", :text(to))]))
  form.to_record<Contact<List<T>>>(Value.of([("ways", :list(values))])).ways
}

test "a blank row doesn't spoil one of another kind" {
  email = Way.email(To { to: none })
  other = Way.other(To { to: "" })
  expect ways_of<Way>([("email", ""), ("other", "")]) == [email, other]
  expect ways_of<Way>([("other", ""), ("email", "")]) == [other, email]
  expect ways_of<Way>([("email", ""), ("phone", "")]) fails FieldError {
    path: "ways.1.to",
    message: "Enter a phone",
  }
}

test "each half of a pair takes a blank in its own way" {
  form = Form.new("f", [Field.text("ways", "Way").repeated("Ways").count(2)])
  expect form.to_record<Contact<(Email?, Text)>>(form.blank()).ways == (none, "")
  expect form.to_record<Contact<(Text?, Email?)>>(form.blank()).ways == ("", none)
}

test "a repeat in one row's set isn't blamed on another row" {
  form = Form.new("f", [Field.text("ways", "Way").repeated("Set").repeated("Sets")])
  sets = Value.list([:list([:text(""), :empty]), :list([:text(""), :text("")])])
  expect form.to_record<Contact<List<Set<Text?>>>>(Value.of([("ways", sets)])) fails FieldError {
    path: "ways.1.1",
    message: "appears twice",
  }
}

type Kind = email | phone | other | note

table Typed | text: Str {
  blank     | ""
  space     | " "
  address   | "a@b"
}

// Returns what each row gives alone, or else checks that together they get the first one's error.
fn each_alone<T: Json + Owned>(rows: [(Str, Str)]) -> List<T>? {
  var ways = List<T>()
  for at, row in rows {
    ways.append(ways_of<T>([row]) catch FieldError(error) {
      expect ways_of<T>(rows) fails FieldError { path: "ways.{at}.to", message: error.message }
      return none
    })
  }

  ways
}

data Flattened is Json { way: format.Flat<Way> }

test "rows give together just what they give alone" (drawn: [(Kind, Typed); 4]) {
  rows = drawn.map(((kind, typed)) => (kind.name, typed.text))
  if each_alone<Way>(rows) is some(ways) { expect ways_of<Way>(rows) == ways }
  if each_alone<Flattened>(rows) is some(ways) { expect ways_of<Flattened>(rows) == ways }
}

test "no row gets another refused, even if their JSON is handwritten" (drawn: [(Kind, Typed); 4]) {
  rows = drawn.map(((kind, typed)) => (kind.name, typed.text))
  if each_alone<ByHand<Way>>(rows) is not none { expect ways_of<ByHand<Way>>(rows) succeeds }
}

// With a try for each row, this would run out of time.
test "a long list of blanks is quick, whatever its kinds" {
  kinds = each<List<Str>>(["email"], ["email", "other", "note"])
  rows = List.filled_by(20_000, i => (kinds[i % kinds.size], ""[..]))
  alone = try each_alone<Way>(rows[..kinds.size])
  expect ways_of<Way>(rows) == List.filled_by(rows.size, i => alone[i % kinds.size])
}
