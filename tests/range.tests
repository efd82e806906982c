import webform { BadForm, Field, Form, Option, Value, Wording }
import ./builders { day }
import ./outcomes { unfinished, verdict }

test "a whole number may be at either bound, or empty" {
  field = Field.integer("a", "A").range(:int(1), :int(20))
  expect verdict(field, each(Value.empty, :int(1), :int(20))) is none
  expect verdict(field, :int(each(0, Int.min_value()))) == "Enter 1 or more"
  expect verdict(field, :int(each(21, Int.max_value()))) == "Enter 20 or less"
}

test "a date may be at either bound, or empty" {
  field = Field.date("a", "A").range(day("2027-01-08"), day("2027-12-31"))
  expect verdict(field, each(Value.empty, day("2027-01-08"), day("2027-12-31"))) is none
  expect verdict(field, day(each("2027-01-07", "2026-06-20"))) == "Enter 2027-01-08 or later"
  expect verdict(field, day("2028-01-01")) == "Enter 2027-12-31 or earlier"
}

fn price() -> Field {
  Field.decimal("a", "A").range(:decimal("0.01"), :decimal("100"))
}

fn of_price(digits: Str) -> Text? { verdict(price(), :decimal(digits)) }

test of_price {
  "0.010"                    => none
  "1e2"                      => none
  "100.00"                   => none
  "100.00000000000000000001" => "Enter 100 or less"
  "1e999999999999999999999"  => "Enter 100 or less"
  "-0"                       => "Enter 0.01 or more"
  "1e-400"                   => "Enter 0.01 or more"
}

expect verdict(price(), :empty) is none

test "a decimal is held to its range however it's typed" {
  form = Form.new("f", [price()])
  expect form.check([("f.a", each(" ", " +0100 ", ".01"))]) is :complete(_)
  expect unfinished(form.check([("f.a", " +.009")])).errors[0].message == "Enter 0.01 or more"
}

test "a range's messages can be translated" {
  signs = Wording { too_small: "≥ %s", too_large: "≤ %s", too_early: "%s…", too_late: "…%s" }
  expect verdict(price(), :decimal("0"), signs) == "≥ 0.01"
  expect verdict(price(), :decimal("101"), signs) == "≤ 100"

  field = Field.date("a", "A").range(day("2027-01-08"), day("2027-01-09"))
  expect verdict(field, day("2027-01-07"), signs) == "2027-01-08…"
  expect verdict(field, day("2027-01-10"), signs) == "…2027-01-09"
}

test "each bound can have a message of its own, which is shown as it was given" {
  field = Field.integer("a", "A")
    .range(least: :int(1), message: "Order something")
    .range(most: :int(20), message: "That's over 100%s of our stock")
  expect verdict(field, :int(0)) == "Order something"
  expect verdict(field, :int(21)) == "That's over 100%s of our stock"
}

test "a range's least can't be above its most" {
  field = each(
    Field.integer("a", "A").range(:int(5), :int(4)),
    Field.integer("a", "A").range(most: :int(4)).range(least: :int(5)),
    Field.decimal("a", "A").range(:decimal("1e1"), :decimal("9.5")),
    Field.date("a", "A").range(day("2027-01-08"), day("2027-01-07")),
  )

  expect Form.new("f", [field]) fails BadForm { path: "a", flaw: :least_above_most }
}

expect Form.new("f", [Field.decimal("a", "A").range(:decimal("10.0"), :decimal("1e1"))]) succeeds

test "a decimal's bound has to be a decimal" {
  bound = Value.decimal(each("", ".5", "1,5", "1e"))
  field = each(Field.decimal("a", "A").range(least: bound), price().range(most: bound))
  expect Form.new("f", [field]) fails BadForm { path: "a", flaw: :bad_bound }
}

test "a range suits only a number or a date of its own kind" {
  field = each(
    Field.text("a", "A"),
    Field.decimal("a", "A"),
    Field.date("a", "A"),
    Field.checkbox("a", "A"),
    Field.choice("a", "A", [Option.int(1, "One")]),
    Field.choices("a", "A", [Option.int(1, "One")]),
    Field.group("a", "A", []),
    Field.integer("a", "A").repeated("List"),
  )

  expect Form.new("f", [field.range(:int(1))]) fails BadForm { path: "a", flaw: :unsuitable_rule }
}

expect Form.new("f", [price().hidden()]) fails BadForm { path: "a", flaw: :hidden_with_rule }
