// Takes generated submissions to records and back.

import json { Json }
import webform { Field, FieldError, Form, Mismatch, Option, Value }
import ./outcomes { completed, untouched }

type Usd = Decimal(2)
type Quantity = Int where 1 <= it <= 99

data Sheet<T: Json + Owned> is Json { cells: List<T> }

fn sheet(take cell: Field, others: [Field] = []) -> Form {
  Form.new("f", [cell.repeated("Cells")] + others)
}

// Returns the pairs for a sheet that has these texts in its cells.
fn cells(texts: [Text]) -> List<(Text, Text)> {
  var pairs: List<(Text, Text)> = [("f.cells", "")]
  for at, text in texts { pairs.extend([("f.cells", "{at}"), ("f.cells.{at}", text)]) }
  pairs
}

fn numerals() -> List<Text> {
  var found = List<Text>()
  for whole in ["0", "-0", "3", "-3", "100", "18446744073709551615"] {
    for places in ["", ".0", ".000", ".5", ".50", ".001"] {
      for exponent in ["", "e0", "E+20", "e-1", "e999"] { found.push(whole + places + exponent) }
    }
  }

  found
}

fn check_blame<T: Json + Owned>(numeral: Text) {
  cell = Field.decimal("cells", "Cell")
  form = sheet(cell)
  _ = form.to_record<Sheet<T>>(completed(form.decode(cells([numeral])))) catch FieldError(error) {
    expect error.path == "cells.0"
    return
  }

  // The number doesn't hide a field that the record really lacks.
  longer = sheet(cell, [Field.decimal("total", "Total")])
  values = completed(longer.decode(cells([numeral]) + [("f.total", numeral)]))
  expect longer.to_record<Sheet<T>>(values) fails Mismatch { path: "total", reason: :not_in_record }
}

test "a number is taken or gets an error on its field, whatever its spelling and its type" {
  for numeral in numerals() {
    check_blame<Int>(numeral)
    check_blame<u16>(numeral)
    check_blame<u64>(numeral)
    check_blame<Quantity?>(numeral)
    check_blame<Usd>(numeral)
    check_blame<F64>(numeral)
    check_blame<json.Number>(numeral)
  }
}

// Returns each kind of field that can hold the number, with its value there.
fn holders_of(number: Value) -> List<(Field, Value)> {
  options: List<Option> = [Option.int(7, "Other"), Option { value: number, label: "This" }]
  box = if number is :int(_) {
    Field.integer("cells", "Cell")
  } else {
    Field.decimal("cells", "Cell")
  }

  [
    (box, number),
    (Field.choice("cells", "Cell", options), number),
    (Field.choices("cells", "Cell", options), :list([number])),
  ]
}

fn check_shown_again<T: Json + Owned + Equal>(cell: Field, value: Value) {
  form = sheet(cell)
  values = Value.of([("cells", :list([value]))])
  record = form.to_record<Sheet<T>>(values) catch FieldError(_) { return }
  expect form.to_record<Sheet<T>>(untouched(form, form.values_of(record))) == record
}

test "a record that holds a form's number exactly can be shown in that form, and comes back" {
  number = each(
    Value.int(each(0, -3, 100, 999_999_999_999_999)),
    :decimal(each("0", "-0.0", "3", "3.0", "3.000", "-0.5", "2.50", "1e2", "25E-1", "1e21")),
  )

  for (cell, value) in holders_of(number) {
    check_shown_again<Int>(cell, value)
    check_shown_again<Usd>(cell, value)
    check_shown_again<F64>(cell, value)
    check_shown_again<json.Number>(cell, value)
    check_shown_again<List<Usd>>(cell, value)
    check_shown_again<List<F64>>(cell, value)
  }
}

test "a record's number is never shown as another that's close to it" {
  digits = each("100.001", "99.99999999999999999999", "1000", "10", "-100")
  record = Sheet { cells: [json.Number.of(digits) else panic("that's a number")] }
  for (cell, _) in holders_of(:int(100)) {
    form = sheet(cell)
    values = untouched(form, form.values_of(record)) catch Mismatch(_) { continue }
    expect form.to_record<Sheet<json.Number>>(values) == record
  }
}

test "of two options that are the same number, a record has the one that it spells" {
  digits = each("1.1", "1.10")
  options = ["1.1", "1.10"].map(label => Option { value: :decimal(label), label })
  record = Sheet { cells: [json.Number.of(digits) else panic("that's a number")] }
  form = sheet(Field.choice("cells", "Version", options))
  expect form.values_of(record).at("cells.0") == :decimal(digits)
}

const bad_email = "Enter an email address"

type Email = Text where it.has('@'), "Enter an email address"

data Person is Json { home: Email?, work: Email, note: Text?, others: List<Email?> }

table Typed | text: Str {
  blank     | ""
  good      | "a@b"
  bad       | "ab"
}

// What's typed in each of a Person's fields.
data Answers { home: Typed, work: Typed, note: Typed, others: [Typed; 2] }

fn Answers.values(self) -> Value {
  Value.of([
    ("home", :text(@home.text)),
    ("work", :text(@work.text)),
    ("note", :text(@note.text)),
    ("others", :list(@others.map(typed => Value.text(typed.text)))),
  ])
}

// Returns the path of the first answer that has to be mended.
fn Answers.first_mistake(self) -> Text? {
  if @home is :bad { return "home" }
  if @work is not :good { return "work" }
  "others.{try @others.find(:bad)}"
}

fn Answers.person(self) -> Person {
  others = @others.map(typed => Email.of(typed.text))
  Person { home: Email.of(@home.text), work: @work.text, note: @note.text, others }
}

test "blank text is none just where the record takes that and not blank text" (rows: [Answers; 3]) {
  form = sheet(Field.group("cells", "Person", [
    Field.text("home", "Home"),
    Field.text("work", "Work"),
    Field.text("note", "Note"),
    Field.multiline("others", "Other").repeated("Others"),
  ]))

  // Each row that has a mistake is reported, and then taken out.
  var left: List<Answers> = copy rows[..]
  loop {
    values = Value.of([("cells", :list(left.map(row => row.values())))])
    at = left.find_where(row => row.first_mistake() is not none) else {
      expect form.to_record<Sheet<Person>>(values).cells == left.map(row => row.person())
      return
    }

    path = "cells.{at}.{left.remove(at).first_mistake() else panic("it has one")}"
    expect form.to_record<Sheet<Person>>(values) fails FieldError { path, message: bad_email }
  }
}

test "an option whose value is blank text isn't swapped for none" {
  form = sheet(Field.choice("cells", "Cell", [Option.text("", "Any")]))
  expect form.to_record<Sheet<Email?>>(completed(form.decode(cells([""])))) fails FieldError {
    path: "cells.0",
    message: bad_email,
  }
}

// A number that has to be written with two places.
type Price { digits: Text }

Price is Shown, FromText {
  is_number = true
  fn text(self) -> Text { @digits }
  fn read(text: Str) -> Price? {
    if text.cut('.').1?.size == 2 { Price { digits: text } } else { none }
  }
}

data Line is Json { count: Int?, price: Price? }

test "how one row spells a number never gets another refused" {
  form = sheet(Field.group("cells", "Line", [
    Field.decimal("count", "Count"),
    Field.decimal("price", "Price"),
  ]))
  priced = Value.of([("count", :empty), ("price", :decimal(each("1.50", "2.00")))])
  for numeral in numerals() {
    counted = Value.of([("count", :decimal(numeral)), ("price", :empty)])
    _ = form.to_record<Sheet<Line>>(Value.of([("cells", :list([counted]))])) catch FieldError(_) {
      continue
    }

    expect form.to_record<Sheet<Line>>(Value.of([("cells", :list([counted, priced]))])) succeeds
  }
}
