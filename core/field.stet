// The description of a form: its fields, and the kind of value that each one holds.

import ./allowance
import ./claims/terms
import ./decimals
import ./field_rules { Bound, FieldRules, Required }
import ./option { Option }
import ./paths
import ./value { Value }

pub type Field {
  internal key: Text,
  internal label: Text,
  internal hint: Text,
  internal kind: Kind,
  internal is_hidden: Bool = false,
  internal rules: FieldRules = FieldRules {},
}

pub type Kind = single(Single) | choices(List<Option>) | group(List<Field>) | rows(Rows)

pub data Rows { row: Box<Field>, max_rows: Size?, has_buttons: Bool }

internal fn Rows.allows(self, count: Int) -> Bool {
  if @max_rows is some(most) { count <= most } else { true }
}

// A kind of field that holds one value.
pub type Single =
  | line(Line)
  | multiline
  | integer
  | decimal
  | date
  | checkbox
  | choice(List<Option>)

pub data Line { keyboard: Keyboard = :text, autocomplete: Text? = none }

// The keys that a phone offers. It doesn't limit what can be typed.
pub type Keyboard = text | email | tel | url | numeric

// One line of text. `autocomplete` is HTML's word for what it holds, such as "postal-code".
pub fn Field.text(
  key: Str,
  label: Str,
  hint: Str = "",
  keyboard: Keyboard = :text,
  take autocomplete: Text? = none,
) -> Field {
  Field { key, label, hint, kind: :single(:line(Line { keyboard, autocomplete })) }
}

// Text that may have line breaks. Once it's been edited, each of them is a "\n".
pub fn Field.multiline(key: Str, label: Str, hint: Str = "") -> Field {
  Field { key, label, hint, kind: :single(:multiline) }
}

// A whole number. Its value is an `:int`, or `:empty`.
pub fn Field.integer(key: Str, label: Str, hint: Str = "") -> Field {
  Field { key, label, hint, kind: :single(:integer) }
}

// A number with any count of places. Its value is a `:decimal`, or `:empty`.
pub fn Field.decimal(key: Str, label: Str, hint: Str = "") -> Field {
  Field { key, label, hint, kind: :single(:decimal) }
}

// A day in the calendar. Its value is a `:date`, or `:empty`.
pub fn Field.date(key: Str, label: Str, hint: Str = "") -> Field {
  Field { key, label, hint, kind: :single(:date) }
}

// A box to tick. Its value is a `:bool`.
pub fn Field.checkbox(key: Str, label: Str, hint: Str = "") -> Field {
  Field { key, label, hint, kind: :single(:checkbox) }
}

// One of `options`, as radio buttons if there are few, or else as a menu. Its value is an option's,
// or `:empty` if nothing is chosen. To let a choice be undone, add an option whose value is
// `:empty`.
pub fn Field.choice(key: Str, label: Str, take options: List<Option>, hint: Str = "") -> Field {
  Field { key, label, hint, kind: :single(:choice(options)) }
}

// Any number of `options`, as checkboxes. Its value is a `:list` of theirs. Those that were ticked
// already keep their order, and new ones follow them.
pub fn Field.choices(key: Str, label: Str, take options: List<Option>, hint: Str = "") -> Field {
  Field { key, label, hint, kind: :choices(options) }
}

// Fields that belong together. Its value is a `:group` that has each of their keys.
pub fn Field.group(key: Str, label: Str, take fields: List<Field>, hint: Str = "") -> Field {
  Field { key, label, hint, kind: :group(fields) }
}

// Makes a list in which each row is this field, with a number after its label. The list takes over
// the key, and its value is a `:list` of the rows' values. Its buttons add and remove rows by
// submitting the form, so they need no script.
//
// The lists of a form that set no `max_rows` share one allowance of 1,000 rows. A list that sets it
// is held to that alone, so the `max_rows` of nested lists multiply.
pub fn Field.repeated(
  take self,
  label: Str,
  hint: Str = "",
  max_rows: Size? = none,
  has_buttons: Bool = true,
) -> Field {
  key = @key
  Field { key, label, hint, kind: :rows(Rows { row: Box.of(self), max_rows, has_buttons }) }
}

// Makes a field of one value, such as a row's id, go to the browser and back without being shown.
// Whoever submits the form can still change it.
pub fn Field.hidden(take self) -> Field { Field { ..self, is_hidden: true } }

// Makes a check ask for an answer in a field of one value, and says so after its label. Text
// mustn't be blank, a choice mustn't be `:empty` or "", and a checkbox has to be ticked.
pub fn Field.required(take self, message: Str = "") -> Field {
  @rules.required = Required { message }
  self
}

// Makes a check hold a number or a date between two values of its own kind, as in
// `range(:int(1), :int(20))`. Both are allowed, and so is leaving the field empty.
pub fn Field.range(
  take self,
  least: Value? = none,
  most: Value? = none,
  message: Str = "",
) -> Field {
  @rules.add_bounds(:value, least, most, message)
  self
}

// Makes a check hold text to a number of Unicode code points, unless it has none at all. A line
// break counts as one.
pub fn Field.length(
  take self,
  least: Size? = none,
  most: Size? = none,
  message: Str = "",
) -> Field {
  @rules.add_bounds(:length, as_limit(least), as_limit(most), message)
  self
}

// Makes a check hold a list of choices to a number of ticks, or a list of rows to a least number of
// them, even if it's empty. The most rows is `max_rows`, and can't be given here.
//
// In a blank form, or inside a row that has just been added, a list starts with its least rows.
pub fn Field.count(take self, least: Size? = none, most: Size? = none, message: Str = "") -> Field {
  @rules.add_bounds(:count, as_limit(least), as_limit(most), message)
  self
}

fn as_limit(size: Size?) -> Value? { :int(try size) }

// The largest of a list's leasts, or 0 if it has none.
internal fn Field.least_rows(self) -> Int {
  claim result == terms.least_rows(@rules.bounds)

  var largest = 0
  for bound in @rules.bounds {
    if bound.side is :least and bound.limit is :int(least) { largest = max(largest, least) }
  }

  largest
}

// A mistake in the description of the field at `path`.
pub data BadForm { path: Text, flaw: Flaw }

pub table Flaw     | words: Str {
  bad_key          | "needs a key made of ASCII letters, digits, _ and -"
  repeated_key     | "has the same key as another"
  blank_label      | "needs a label"
  bad_option       | "has an option whose value can't be submitted"
  repeated_option  | "has two options that would be submitted as the same text"
  cannot_be_hidden | "is a group or a list, so it can't be hidden"
  hidden_with_rule | "is hidden, so nobody could mend it if it broke its rule"
  unsuitable_rule  | "has a rule that doesn't suit its kind"
  bad_bound        | "has a bound that isn't a decimal number, such as 0.5"
  least_above_most | "has a least that's above its most, or above its limit on rows"
  over_allowance   | "has a least that {allowance.complaint}"
}

BadForm is Shown {
  fn text(self) -> Text { "'{@path}' {@flaw.words}" }
}

// Checks the fields of the group at `parent`, and all that's inside them.
pub fn check_all(fields: [Field], parent: Str) {
  claim succeeds == terms.are_valid(fields)

  var keys = Set<Text>()
  for at, field in fields {
    invariant every key in keys { fields[..at].any(each => each.key == key) }

    path = paths.child(parent, field.key)
    if not paths.is_key(field.key) { fail BadForm { path, flaw: :bad_key } }
    if keys.has(field.key) { fail BadForm { path, flaw: :repeated_key } }
    keys.add(field.key)
    check(field, path)
  }
}

fn check(field: Field, path: Str) {
  claim succeeds == terms.is_valid(field)

  if field.label.is_blank() { fail BadForm { path, flaw: :blank_label } }
  if field.is_hidden and field.kind is not :single(_) {
    fail BadForm { path, flaw: :cannot_be_hidden }
  }

  check_rules(field, path)
  match field.kind {
    :single(:choice(options)) => check_options(options, path)
    :single(_) => {}
    :choices(options) => {
      check_options(options, path)

      // That's what the list's companion sends.
      if options.any(option => option.code() == "") { fail BadForm { path, flaw: :bad_option } }
    }
    :group(fields) => check_all(fields, path)
    :rows(rows) => check(rows.row.value, paths.row(path, 0))
  }
}

fn check_rules(field: Field, path: Str) {
  claim succeeds == terms.has_valid_rules(field)

  if field.is_hidden and not field.rules.is_empty() {
    fail BadForm { path, flaw: :hidden_with_rule }
  }

  if field.rules.required is not none and field.kind is not :single(_) {
    fail BadForm { path, flaw: :unsuitable_rule }
  }

  for bound in field.rules.bounds {
    if flaw_of(bound, field.kind) is some(flaw) { fail BadForm { path, flaw } }
  }

  if field.rules.has_least_above_most() { fail BadForm { path, flaw: :least_above_most } }
}

fn flaw_of(bound: Bound, kind: Kind) -> Flaw? {
  match (bound.measure, kind, bound.limit) {
    (:value, :single(:integer), :int(_)) | (:value, :single(:date), :date(_)) => none
    (:value, :single(:decimal), :decimal(digits)) => if decimals.is_decimal(digits) {
      none
    } else {
      :bad_bound
    }
    (:length, :single(:line(_) | :multiline), :int(_)) | (:count, :choices(_), :int(_)) => none
    (:count, :rows(rows), :int(least)) if bound.side is :least => if least
        <= (rows.max_rows else allowance.total) {
      none
    } else {
      :least_above_most
    }
    else => :unsuitable_rule
  }
}

fn check_options(options: [Option], path: Str) {
  claim succeeds == terms.are_valid_options(options)

  var codes = Set<Text>()
  for at, option in options {
    invariant every code in codes { options[..at].any(each => each.code() == code) }

    if option.label.is_blank() { fail BadForm { path, flaw: :blank_label } }
    if not option.can_be_submitted() { fail BadForm { path, flaw: :bad_option } }
    if codes.has(option.code()) { fail BadForm { path, flaw: :repeated_option } }
    codes.add(option.code())
  }
}
