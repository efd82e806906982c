// Helpers for tests that know how a submission should turn out.

import webform { Form, Submission, Unfinished, Value }
import ./browser

pub fn completed(submission: Submission) -> Value {
  :complete(values) = submission else panic("the submission is unfinished")
  values
}

pub fn unfinished(submission: Submission) -> Unfinished {
  :unfinished(again) = submission else panic("the submission is complete")
  again
}

// Renders the values, submits the page as it is, and decodes that.
pub fn untouched(form: Form, values: Value) -> Value {
  completed(form.decode(browser.open(form.render(values)).submit()))
}
