import webform { BadSubmission, Field, Form, Mismatch, Value }
import ./browser
import ./outcomes { completed, unfinished, untouched }

fn letter() -> Form { Form.new("letter", [Field.multiline("body", "Body")]) }

fn body(text: Str) -> Value { Value.of([("body", :text(text))]) }

test "untouched text keeps its line breaks, of whatever kind" {
  text = each("", "\n", "\n\na\n", "a\r\nb", "\ra\r\r\n\nb", "100%\r\n", "</textarea><b>&lt;")
  expect untouched(letter(), body(text)) == body(text)
}

test "no value stays no value" {
  expect untouched(letter(), Value.of([("body", :empty)])) == Value.of([("body", :empty)])
}

test "edited text has line feeds" {
  var tab = browser.open(letter().render(body(each("a\nb", "a\r\nb"))))
  tab.enter("letter.body", "a\nb\nc")
  expect completed(letter().decode(tab.submit())) == body("a\nb\nc")
}

test "the companion can't replace the text" {
  expect completed(letter().decode_body("letter.body=a&letter.body:exact=b")) == body("a")
  expect letter().decode_body("letter.body=a&letter.body:exact=%25FF") fails BadSubmission {
    name: "letter.body:exact",
    fault: :not_utf8,
  }
}

test "a null character is refused both ways" {
  expect letter().render(body("a\0")) fails Mismatch { path: "body", reason: :altered_by_browser }
  expect unfinished(letter().decode_body("letter.body=a%00")).errors.size == 1
}
