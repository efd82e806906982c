import webform { BadForm, Field, Form, Option, Value, Wording }
import ./outcomes { completed, unfinished, verdict }

fn note() -> Field { Field.multiline("a", "A").length(2, 3) }

fn of_note(text: Str) -> Text? { verdict(note(), :text(text)) }

test of_note {
  ""         => none
  "ab"       => none
  "😀😀😀"   => none
  "a\r\nb"   => none
  "\r\r\n\n" => none
  "e\u{301}" => none
  "a"        => "Use 2 or more characters"
  "😀"       => "Use 2 or more characters"
  "\r\n"     => "Use 2 or more characters"
  "    "     => "Use 3 or fewer characters"
  "a\n\rb"   => "Use 3 or fewer characters"
}

expect verdict(note(), :empty) is none

test "a line break that's typed counts as one character" {
  form = Form.new("f", [note()])
  expect completed(form.check([("f.a", "a\r\nb")])).at("a") == :text("a\nb")
}

test "a field's one error is for an unreadable entry, else for required, else for its bound" {
  field = each(note().required(), Field.text("a", "A").required().length(2, 3))
  again = unfinished(Form.new("f", [field]).check([("f.a", "\0")]))
  expect again.errors.map(error => error.message) == ["This has a character that isn't allowed"]
  expect verdict(field, :text("    ")) == "Fill this in"
  expect verdict(field, :text("abcd")) == "Use 3 or fewer characters"
}

test "a length's message is its own, or else the wording's" {
  french = Wording { too_short: "Au moins %s", too_long: "Au plus %s" }
  expect verdict(note(), :text("a"), french) == "Au moins 2"
  expect verdict(note(), :text("abcd"), french) == "Au plus 3"
  expect verdict(Field.text("a", "A").length(most: 0, message: "Non"), :text("a"), french) == "Non"
}

test "a length suits only text that's shown, and its least can't be above its most" {
  other = each(
    Field.integer("a", "A"),
    Field.choice("a", "A", [Option.text("one", "One")]),
    Field.choices("a", "A", [Option.text("one", "One")]),
    note().repeated("Notes"),
  )

  expect Form.new("f", [other.length(1)]) fails BadForm { path: "a", flaw: :unsuitable_rule }
  expect Form.new("f", [note().hidden()]) fails BadForm { path: "a", flaw: :hidden_with_rule }
  expect Form.new("f", [note().length(4)]) fails BadForm { path: "a", flaw: :least_above_most }
}

test "a length with neither bound isn't a rule, so a hidden field may have one" {
  form = Form.new("f", [Field.text("a", "A").hidden().length()])
  expect completed(form.check_body("f.a=x")) == Value.of([("a", :text("x"))])
}
