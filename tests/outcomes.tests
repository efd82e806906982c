// Helpers for tests that know how a submission should turn out.

import markup
import tasks
import webform { BadSubmission, Field, Form, Submission, Unfinished, Value, Wording }
import ./browser { Tab }

pub fn completed(submission: Submission) -> Value {
  :complete(values) = submission else panic("the submission is unfinished")
  values
}

pub fn unfinished(submission: Submission) -> Unfinished {
  :unfinished(again) = submission else panic("the submission is complete")
  again
}

pub fn refused(form: Form, body: Str) -> BadSubmission {
  _ = form.decode_body(body) catch refusal { return refusal }
  panic("the submission is accepted")
}

// Does the same, within 32 MiB of memory.
pub fn refused_cheaply(form: Form, body: Str) -> BadSubmission {
  tasks.isolated(limits: tasks.Limits { memory: 32 << 20 }, () => refused(form, body))
}

// Submits a page as it is, and decodes that.
pub fn values_on(form: Form, page: Html) -> Value {
  completed(form.decode(browser.open(page).submit()))
}

pub fn untouched(form: Form, values: Value) -> Value { values_on(form, form.render(values)) }

// Presses a row's button on a page that has no typo. The page that comes back has to have no error
// and one place for the focus, and to be the same whether the press is checked or plainly decoded.
pub fn press(form: Form, tab: Tab, button: Str) -> Html {
  again = unfinished(form.decode(tab.submit(button)))
  expect again.errors.is_empty() and again.html.text().count("autofocus") == 1
  expect unfinished(form.check(tab.submit(button))).html.text() == again.html.text()
  again.html
}

// Returns what a check says of `value`, in a form whose only field has the key "a". It has to
// say the same whether the value was saved or submitted.
pub fn verdict(field: Field, value: Value, take wording: Wording = Wording {}) -> Text? {
  form = Form.new("f", [field], wording)
  values = Value.of([("a", value)])
  expect untouched(form, values) == values

  errors = form.check_values(values)
  expect errors.size <= 1 and errors.all(error => error.path == "a")
  match form.check(browser.open(form.render(values)).submit()) {
    :complete(checked) => expect checked == values and errors.is_empty()
    :unfinished(again) => expect again.errors == errors and not errors.is_empty()
  }

  errors.first()?.message
}
