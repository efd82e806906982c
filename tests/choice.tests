import time
import webform { BadForm, Field, Form, Mismatch, Option, Value }
import ./browser
import ./outcomes { completed, unfinished, untouched }

fn offering(take options: List<Option>) -> Form {
  Form.new("shoe", [Field.choice("size", "Size", options)])
}

// Sizes from 1 to `count`.
fn sizes(count: Size) -> List<Option> {
  List.filled_by(count, i => Option.int(i + 1, "Size {i + 1}"))
}

fn size(take value: Value) -> Value { Value.of([("size", value)]) }

test "a few options get radio buttons, and more get a menu" {
  few = browser.open(offering(sizes(5)).render(size(:empty)))
  expect few.controls.count(control => control.kind == "radio") == 5
  many = browser.open(offering(sizes(6)).render(size(:empty)))
  expect many.controls.map(control => control.kind) == ["select"]
}

test "an untouched choice comes back, even if nothing is chosen" {
  values = size(each(Value.empty, :int(1), :int(3)))
  expect untouched(offering(sizes(each(3, 9))), values) == values
  expect untouched(offering([]), size(:empty)) == size(:empty)
}

test "an option's value keeps its kind" {
  value = each(
    Value.empty,
    :bool(false),
    :text(""),
    :text(" a&b "),
    :decimal("9.50"),
    :date(time.Date { year: 2027, month: 3, day: 1 }),
  )
  form = offering(sizes(each(1, 9)) + [Option { value, label: "Other" }])
  expect untouched(form, size(value)) == size(value)
}

test "another option can be chosen, and a choice undone" {
  few = offering(sizes(2) + [Option { value: :empty, label: "Any" }])
  var tab = browser.open(few.render(size(:int(1))))
  tab.click("shoe.size", "2")
  expect completed(few.decode(tab.submit())) == size(:int(2))
  tab.click("shoe.size", "")
  expect completed(few.decode(tab.submit())) == size(:empty)

  many = offering(sizes(9))
  tab = browser.open(many.render(size(:int(1))))
  tab.enter("shoe.size", "8")
  expect completed(many.decode(tab.submit())) == size(:int(8))
}

test "a current choice that's missing from the options is reported" {
  value = each(Value.int(12), :text("1"), :text(""), :list([]))
  expect offering(sizes(each(0, 3, 9))).render(size(value)) fails Mismatch {
    path: "size",
    reason: :not_an_option(value),
  }
}

expect "{Mismatch { path: "size", reason: :not_an_option(:int(12)) }}"
  == `'size' is int(12), which isn't one of its options`

test "no choice isn't shown as an option whose value is empty text" {
  expect offering([Option.text("", "Any")]).render(size(:empty)) fails Mismatch {
    path: "size",
    reason: :not_an_option(:empty),
  }
}

test "an option that's withdrawn while the page is open gets an error" {
  form = offering(sizes(each(3, 9)))
  again = unfinished(form.decode(browser.open(offering(sizes(12)).render(size(:int(12)))).submit()))
  expect again.errors.map(error => error.path) == ["size"]
  expect completed(form.decode(browser.open(again.html).submit())) == size(:empty)
}

test "options have to be labeled, and to survive a browser" {
  expect offering([Option.int(1, " ")]) fails BadForm { path: "size", flaw: :blank_label }
  expect offering([Option.int(1, "A"), Option.text("1", "B")]) fails BadForm {
    flaw: :repeated_option,
    ..,
  }

  value = each(Value.text("a\nb"), :text("a\r"), :text("\0"), :list([]), Value.of([]))
  expect offering([Option { value, label: "A" }]) fails BadForm { flaw: :bad_option, .. }
}
