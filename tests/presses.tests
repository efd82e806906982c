// A browser sends one button at most, so a submission with more is forged.

import webform { BadSubmission, Form, Value }
import ./browser
import ./builders { list }
import ./outcomes { unfinished, values_on }
import ./samples { sample }

const two_lists = "f.a=&f.a=0&f.a.0=x&f.a=1&f.a.1=y&f.b="

test "two buttons at once are refused" {
  form = Form.new("f", [list("a"), list("b")])
  presses = each("f.a:add=&f.b:add=", "f.a:add=&f.a.0:remove=", "f.a.0:remove=&f.a.1:remove=")
  expect form.decode_body("{two_lists}&{presses}") fails BadSubmission { .. }
  expect form.check_body("{two_lists}&{presses}") fails BadSubmission { .. }
}

test "two buttons are refused in a nested list, even if one is inside a row that's removed" {
  form = Form.new("f", [list("a").repeated("Grid")])
  body = "f.a=&f.a=0&f.a.0=&f.a=1&f.a.1=&f.a.0:add=&{each("f.a.1:add=", "f.a.0:remove=")}"
  expect form.decode_body(body) fails BadSubmission { .. }
  expect form.check_body(body) fails BadSubmission { .. }
}

test "buttons outside the form don't count" {
  form = Form.new("f", [list("a"), list("b")])
  again = unfinished(form.check_body("{two_lists}&f.b:add=&g.b:add=&save="))
  expect values_on(form, again.html)
    == Value.of([("a", :list([:text("x"), :text("y")])), ("b", :list([:text("")]))])
}

test "any one of a page's buttons is accepted, and no two are" (seed: u64, first: u8) {
  given = sample(seed)
  tab = browser.open(given.form.render(given.values))
  buttons = tab.controls.filter(each => each.kind == "button").filter_map(each => each.name)
  if buttons.is_empty() { return }
  pairs = tab.submit(buttons[Int(first) % buttons.size]) + [("g.a:add", "")]
  expect given.form.decode(pairs) is :unfinished(_)
  for second in buttons {
    expect given.form.decode(pairs + [(second, "")]) fails BadSubmission { .. }
    expect given.form.check(pairs + [(second, "")]) fails BadSubmission { .. }
  }
}
