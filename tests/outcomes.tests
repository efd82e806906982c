// Helpers for tests that know how a submission should turn out.

import webform { Field, Form, Submission, Unfinished, Value, Wording }
import ./browser

pub fn completed(submission: Submission) -> Value {
  :complete(values) = submission else panic("the submission is unfinished")
  values
}

pub fn unfinished(submission: Submission) -> Unfinished {
  :unfinished(again) = submission else panic("the submission is complete")
  again
}

// Renders the values, submits the page as it is, and decodes that.
pub fn untouched(form: Form, values: Value) -> Value {
  completed(form.decode(browser.open(form.render(values)).submit()))
}

// Returns what a check says of `value`, in a form whose only field has the key "a". It has to
// say the same whether the value was saved or submitted.
pub fn verdict(field: Field, value: Value, take wording: Wording = Wording {}) -> Text? {
  form = Form.new("f", [field], wording)
  values = Value.of([("a", value)])
  expect untouched(form, values) == values

  errors = form.check_values(values)
  expect errors.size <= 1 and errors.all(error => error.path == "a")
  match form.check(browser.open(form.render(values)).submit()) {
    :complete(checked) => expect checked == values and errors.is_empty()
    :unfinished(again) => expect again.errors == errors and not errors.is_empty()
  }

  errors.first()?.message
}
