import webform { BadSubmission, Field, Form, Mismatch, Value }
import ./browser
import ./outcomes { completed, unfinished, untouched }

fn gift() -> Form {
  Form.new("order", [Field.checkbox("is_gift", "This is a gift")])
}

fn answer(is_gift: Bool) -> Value { Value.of([("is_gift", :bool(is_gift))]) }

test "an untouched box comes back as it was, even if it's false" {
  is_gift = each(false, true)
  expect untouched(gift(), answer(is_gift)) == answer(is_gift)
}

test "a click turns it the other way" {
  is_gift = each(false, true)
  var tab = browser.open(gift().render(answer(is_gift)))
  tab.click("order.is_gift", "true")
  expect completed(gift().decode(tab.submit())) == answer(not is_gift)
}

test "a box that wasn't on the page isn't taken to be false" {
  expect gift().decode([]) fails BadSubmission { name: "order.is_gift", fault: :missing }
}

test "a box has no third state" {
  expect gift().render(Value.of([("is_gift", :empty)])) fails Mismatch { reason: :wrong_kind, .. }
  expect unfinished(gift().decode_body("order.is_gift=on")).errors.size == 1
  expect gift().decode_body("order.is_gift=true&order.is_gift=false") fails BadSubmission {
    fault: :repeated,
    ..,
  }
}
