// Numbers in records, however the form and the record spell them.

import json { Json }
import webform { Field, FieldError, Form, Mismatch, Option, Value }
import ../outcomes { completed, untouched }
import ./shared { Item, Quantity, Sheet, Usd, cells, sheet }

test "a whole number may be typed with a point" {
  form = Form.new("item", [Field.decimal("quantity", "Quantity"), Field.decimal("price", "Price")])
  values = completed(form.decode_body("item.quantity=3.0&item.price=2"))
  expect form.to_record<Item>(values) == Item { quantity: 3, price: 2 }
}

data Gift is Json { amount: Usd }

test "a record's number is among the options, however they spell it" {
  option = Option { value: each(Value.int(10), :decimal("10.0")), label: "Ten dollars" }
  form = Form.new("gift", [Field.choice("amount", "Amount", [option])])
  expect form.values_of(Gift { amount: 10 }).at("amount") == option.value
}

fn numerals() -> List<Text> {
  var found = List<Text>()
  for whole in ["0", "-0", "3", "-3", "100", "18446744073709551615"] {
    for places in ["", ".0", ".000", ".5", ".50", ".001"] {
      for exponent in ["", "e0", "E+20", "e-1", "e999"] { found.push(whole + places + exponent) }
    }
  }

  found
}

fn check_blame<T: Json + Owned>(numeral: Text) {
  cell = Field.decimal("cells", "Cell")
  form = sheet(cell)
  _ = form.to_record<Sheet<T>>(completed(form.decode(cells([numeral])))) catch FieldError(error) {
    expect error.path == "cells.0"
    return
  }

  // The number doesn't hide a field that the record really lacks.
  longer = sheet(cell, [Field.decimal("total", "Total")])
  values = completed(longer.decode(cells([numeral]) + [("f.total", numeral)]))
  expect longer.to_record<Sheet<T>>(values) fails Mismatch { path: "total", reason: :not_in_record }
}

test "a number is taken or gets an error on its field, whatever its spelling and its type" {
  for numeral in numerals() {
    check_blame<Int>(numeral)
    check_blame<u16>(numeral)
    check_blame<u64>(numeral)
    check_blame<Quantity?>(numeral)
    check_blame<Usd>(numeral)
    check_blame<F64>(numeral)
    check_blame<json.Number>(numeral)
  }
}

// Returns each kind of field that can hold the number, with its value there.
fn holders_of(number: Value) -> List<(Field, Value)> {
  options: List<Option> = [Option.int(7, "Other"), Option { value: number, label: "This" }]
  box = if number is :int(_) {
    Field.integer("cells", "Cell")
  } else {
    Field.decimal("cells", "Cell")
  }

  [
    (box, number),
    (Field.choice("cells", "Cell", options), number),
    (Field.choices("cells", "Cell", options), :list([number])),
  ]
}

fn check_shown_again<T: Json + Owned + Equal>(cell: Field, value: Value) {
  form = sheet(cell)
  values = Value.of([("cells", :list([value]))])
  record = form.to_record<Sheet<T>>(values) catch FieldError(_) { return }
  expect form.to_record<Sheet<T>>(untouched(form, form.values_of(record))) == record
}

test "a record that holds a form's number exactly can be shown in that form, and comes back" {
  number = each(
    Value.int(each(0, -3, 100, 999_999_999_999_999)),
    :decimal(each("0", "-0.0", "3", "3.0", "3.000", "-0.5", "2.50", "1e2", "25E-1", "1e21")),
  )

  for (cell, value) in holders_of(number) {
    check_shown_again<Int>(cell, value)
    check_shown_again<Usd>(cell, value)
    check_shown_again<F64>(cell, value)
    check_shown_again<json.Number>(cell, value)
    check_shown_again<List<Usd>>(cell, value)
    check_shown_again<List<F64>>(cell, value)
  }
}

test "a record's number is never shown as another that's close to it" {
  digits = each("100.001", "99.99999999999999999999", "1000", "10", "-100")
  record = Sheet { cells: [json.Number.of(digits) else panic("that's a number")] }
  for (cell, _) in holders_of(:int(100)) {
    form = sheet(cell)
    values = untouched(form, form.values_of(record)) catch Mismatch(_) { continue }
    expect form.to_record<Sheet<json.Number>>(values) == record
  }
}

test "of two options that are the same number, a record has the one that it spells" {
  digits = each("1.1", "1.10")
  options = ["1.1", "1.10"].map(label => Option { value: :decimal(label), label })
  record = Sheet { cells: [json.Number.of(digits) else panic("that's a number")] }
  form = sheet(Field.choice("cells", "Version", options))
  expect form.values_of(record).at("cells.0") == :decimal(digits)
}

// A number that has to be written with two places.
type Price { digits: Text }

Price is Shown, FromText {
  is_number = true
  fn text(self) -> Text { @digits }
  fn read(text: Str) -> Price? {
    if text.cut('.').1?.size == 2 { Price { digits: text } } else { none }
  }
}

data Line is Json { count: Int?, price: Price? }

test "how one row spells a number never gets another refused" {
  form = sheet(Field.group("cells", "Line", [
    Field.decimal("count", "Count"),
    Field.decimal("price", "Price"),
  ]))
  priced = Value.of([("count", :empty), ("price", :decimal(each("1.50", "2.00")))])
  for numeral in numerals() {
    counted = Value.of([("count", :decimal(numeral)), ("price", :empty)])
    _ = form.to_record<Sheet<Line>>(Value.of([("cells", :list([counted]))])) catch FieldError(_) {
      continue
    }

    expect form.to_record<Sheet<Line>>(Value.of([("cells", :list([counted, priced]))])) succeeds
  }
}
