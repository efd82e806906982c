// Renders a typed description of a form as HTML controls, and decodes what a browser submits back
// into nested values.

pub module

// A submission comes from a stranger, so every index and sum has to be proved safe.
must only panic explicitly

import json { Json }
import markup
import ./core/allowance
import ./core/checks
import ./core/claims/draft_lemmas
import ./core/claims/rule_terms
import ./core/claims/sent
import ./core/claims/terms
import ./core/draft
import ./core/entry
import ./core/field
import ./core/inbox
import ./core/option
import ./core/page
import ./core/paths
import ./core/records/retries
import ./core/records/to_values
import ./core/refusal
import ./core/urlencoded
import ./core/value
import ./core/wording

pub type Value = value.Value
pub type Field = field.Field
pub type Option = option.Option
pub type Keyboard = field.Keyboard
pub type BadForm = field.BadForm
pub type Flaw = field.Flaw
pub type Wording = wording.Wording
pub type FieldError = draft.FieldError
pub type Mismatch = draft.Mismatch
pub type Reason = entry.Reason
pub type BadSubmission = refusal.BadSubmission
pub type Fault = refusal.Fault

// A description that has been checked.
pub type Form { name: Text, fields: List<Field>, wording: Wording }
  claim paths.is_key(@name) and terms.are_valid(@fields) and terms.starting_rows(@fields) <= 1000

// `name` starts every name and id in the markup, so give each form on a page its own.
pub fn Form.new(name: Str, take fields: List<Field>, take wording: Wording = Wording {}) -> Form
    fails BadForm uses nothing {
  // A description is refused exactly when it has a flaw.
  claim succeeds
    == (paths.is_key(name)
      and terms.are_valid(old fields)
      and terms.starting_rows(old fields) <= 1000
      and terms.labels_buttons(old wording))

  // So what's claimed of a form is claimed of the description that it was given.
  claim if succeeds {
    result.name == name
      and identical(result.fields, old fields)
      and identical(result.wording, old wording)
  }

  if not paths.is_key(name) { fail BadForm { path: name, flaw: :bad_key } }
  if [wording.add_row, wording.remove_row, wording.submit].any(words => words.is_blank()) {
    fail BadForm { path: "", flaw: :blank_label }
  }

  field.check_all(fields, "")
  _ = allowance.spare_after_blanks(fields, "") catch over {
    fail BadForm { path: over.path, flaw: :over_allowance }
  }

  Form { name, fields, wording }
}

// Returns the values of a form in which nothing has been filled in. Each list has its least number
// of rows.
pub fn Form.blank(self) -> Value uses nothing {
  claim terms.are_blank(@fields, result)

  // A blank form can always be rendered.
  claim terms.fit(@fields, result) and terms.fit_allowance(@fields, result)

  nodes = draft.blank_all(@fields, "")
  proof draft_lemmas.group_fits(nodes, @fields)
  proof draft_lemmas.counts_every_row(nodes, @fields)
  proof draft_lemmas.group_is_blank(nodes, @fields)
  :values(values) = draft.read_all(nodes, @wording) else panic("any field may be blank")

  values
}

// Returns the form's controls, showing `values` and `errors`. Put them inside your own <form>, with
// your own submit button. It fails rather than show anything that wouldn't be submitted as it was
// given.
pub fn Form.render(self, values: Value, errors: [FieldError] = []) -> Html fails Mismatch
    uses nothing {
  // A value that the form can't show is always reported, and no other value is.
  claim if succeeds {
    terms.fit(@fields, values) and terms.fit_allowance(@fields, values)
  }

  claim if errors.is_empty()
      and terms.fit(@fields, values)
      and terms.fit_allowance(@fields, values) {
    succeeds
  }

  // The page is laid out from a draft that stands for those very values.
  claim before page.render(nodes: nodes) { terms.are_sound(nodes) and terms.hold(nodes, values) }
  claim if succeeds { last page.render returned html and identical(html, result) }

  // No error is dropped on the way to the page.
  claim before page.render(errors: shown) { shown == errors }

  nodes = draft.fill_all(@fields, "", values)
  page.render(@name, nodes, allowance.spare_rows(nodes), errors, @wording)
}

pub type Submission = complete(Value) | unfinished(Unfinished)

// A form that has to go back to whoever is filling it in, because they made a mistake, or only
// asked to add or remove a row. `html` is its controls, holding what they entered and showing
// `errors`.
pub data Unfinished { html: Html, errors: List<FieldError> }

// Decodes the names and values that a browser submitted, in the order that it sent them.
pub fn Form.decode(self, pairs: [(Text, Text)]) -> Submission fails BadSubmission uses nothing {
  // Whatever is submitted, its values are ones that the form allows.
  claim if succeeds and result is :complete(values) {
    terms.fit(@fields, values) and terms.fit_allowance(@fields, values)
  }

  // Nor is a page ever laid out for more rows than the form allows.
  claim before page.render(nodes: nodes) {
    terms.are_drafts_of(nodes, @fields) and terms.drafts_fit_allowance(nodes)
  }

  spec is_honest =
    sent.is_whole(pairs, @name, @fields) and sent.fits_allowance(pairs, @name, @fields)

  // A submission is only complete if it's honest, and each value was sent for its own field.
  claim if succeeds and result is :complete(values) {
    is_honest and sent.says_group(pairs, @name, @fields, values)
  }

  // Such a submission is never refused or sent back, and gives just those values.
  claim every given: Value {
    if is_honest and sent.says_group(pairs, @name, @fields, given) {
      succeeds and result is :complete(values) and terms.is_same(values, given)
    }
  }

  // Nothing that's typed gets an honest submission refused, which would lose the rest of it.
  claim if is_honest { succeeds }

  @receive(pairs, checks_rules: false)
}

// Decodes an application/x-www-form-urlencoded body, or a query without its "?".
pub fn Form.decode_body(self, body: [u8]) -> Submission fails BadSubmission uses nothing {
  // A body that can be split is treated just as its pairs are, so `decode`'s claims carry over.
  claim before Form.decode(form, pairs) {
    identical(form, self) and last urlencoded.pairs_of returned split and split == pairs
  }

  claim if succeeds {
    last Form.decode returned submission and identical(submission, result)
  }

  claim if fails { urlencoded.pairs_of failed or Form.decode failed }

  @decode(urlencoded.pairs_of(@name, body))
}

// Does what `decode` does, but also sends the page back if a rule is broken, with an error for each
// field that's wrong. Rules don't count while a row is being added or removed.
pub fn Form.check(self, pairs: [(Text, Text)]) -> Submission fails BadSubmission uses nothing {
  // Whatever is submitted, no value gets past a rule.
  claim if succeeds and result is :complete(values) {
    terms.fit(@fields, values)
      and terms.fit_allowance(@fields, values)
      and rule_terms.are_kept(@fields, values)
  }

  claim before page.render(nodes: nodes) {
    terms.are_drafts_of(nodes, @fields) and terms.drafts_fit_allowance(nodes)
  }

  spec is_honest =
    sent.is_whole(pairs, @name, @fields) and sent.fits_allowance(pairs, @name, @fields)

  claim if is_honest { succeeds }
  claim if succeeds and result is :complete(values) {
    is_honest and sent.says_group(pairs, @name, @fields, values)
  }

  // A submission that can be read is only sent back if it breaks a rule.
  claim every given: Value {
    if is_honest and sent.says_group(pairs, @name, @fields, given) {
      succeeds and (result is :complete(_)) == rule_terms.are_kept(@fields, given)
    }
  }

  // Its page has one error for each field that's wrong, and none for any other.
  claim before page.render(nodes: nodes, errors: errors) {
    if is_honest {
      errors.map(error => error.path) == rule_terms.wrong_paths(nodes)
    }
  }

  @receive(pairs, checks_rules: true)
}

// Checks a body such as `decode_body` takes.
pub fn Form.check_body(self, body: [u8]) -> Submission fails BadSubmission uses nothing {
  claim before Form.check(form, pairs) {
    identical(form, self) and last urlencoded.pairs_of returned split and split == pairs
  }

  claim if succeeds {
    last Form.check returned submission and identical(submission, result)
  }

  claim if fails { urlencoded.pairs_of failed or Form.check failed }

  @check(urlencoded.pairs_of(@name, body))
}

fn Form.receive(self, pairs: [(Text, Text)], checks_rules: Bool) -> Submission {
  // Pressing Add changes nothing that was entered. Its row isn't in the draft yet.
  claim before page.render(nodes: nodes) {
    if sent.removes_nothing(pairs) {
      every values: Value {
        terms.hold(nodes, values) == sent.says_group(pairs, @name, @fields, values)
      }
    }
  }

  // One submission changes the rows of one list at most.
  claim before page.render(nodes: nodes) { terms.changed_lists(nodes) <= 1 }

  received = inbox.receive(@name, @fields, pairs)
  spare_rows = allowance.spare_rows(received.nodes) catch over {
    fail BadSubmission { name: paths.child(@name, over.path), fault: :over_allowance }
  }

  proof draft_lemmas.group_fits(received.nodes, @fields)
  proof draft_lemmas.holds_one(received.nodes)
  proof draft_lemmas.counts_every_row(received.nodes, @fields)
  proof draft_lemmas.finds_every_break(received.nodes, @fields)
  var errors = List<FieldError>()
  if checks_rules and not received.changed_rows {
    errors = checks.errors_in(received.nodes, @wording)
  }

  if errors.is_empty() {
    match draft.read_all(received.nodes, @wording) {
      :values(values) => if not received.changed_rows { return :complete(values) }
      :errors(unreadable) => errors = unreadable
    }
  }

  html = page.render(@name, received.nodes, spare_rows, errors, @wording) catch _ {
    panic("a draft's own errors have fields")
  }

  :unfinished(Unfinished { html, errors })
}

// Returns an error for each field whose value breaks a rule, in the order of the page and ready for
// `render`. It fails as `render` does if the form can't show the values.
pub fn Form.check_values(self, values: Value) -> List<FieldError> fails Mismatch uses nothing {
  claim succeeds == (terms.fit(@fields, values) and terms.fit_allowance(@fields, values))
  claim if succeeds { result.is_empty() == rule_terms.are_kept(@fields, values) }

  nodes = draft.fill_all(@fields, "", values)
  _ = allowance.spare_rows(nodes)
  proof draft_lemmas.finds_every_break(nodes, @fields)
  checks.errors_in(nodes, @wording)
}

// Returns the values of a record whose JSON has the form's keys. A none becomes `:empty`, and a
// default is there even if the JSON omits it. A value that can't be learned is left out, for
// `render` to report.
pub fn Form.values_of<T: Json>(self, record: T) -> Value uses nothing {
  to_values.values_of(@fields, record)
}

// Makes a record from the values. If they break one of its type's rules, such as a `where`, this
// fails with the first such error, which is ready for `render`. It fails with a Mismatch if the
// record lacks one of the form's fields, or needs one that the form lacks. One that's optional or
// has a default isn't needed.
pub fn Form.to_record<T: Json + Owned>(self, values: Value) -> T fails FieldError | Mismatch
    uses nothing {
  retries.to_record<T>(@fields, values, @wording)
}
