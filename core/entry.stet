// Converts between the value of a field and the text that its controls hold.

import time
import ./allowance
import ./claims/terms
import ./decimals
import ./field { Single }
import ./option { Option }
import ./value { Value }

// `is_unset` tells a text field that has no value from one whose value is "".
pub data Entry { text: Text = "", is_unset: Bool = false }

pub const ticked = "true"
pub const unticked = "false"

// Why a form can't show a value.
pub type Reason =
  | missing
  | no_such_field
  | wrong_kind
  | altered_by_browser
  | not_a_decimal
  | not_an_option(Value)
  | chosen_twice(Value)
  | too_many_rows
  | over_allowance
  | not_in_record

Reason is Shown {
  fn text(self) -> Text {
    match self {
      :missing => "has no value"
      :no_such_field => "isn't a field of the form"
      :wrong_kind => "has the wrong kind of value"
      :altered_by_browser => "has a line break or a null character that a browser would change"
      :not_a_decimal => "isn't a decimal number, such as 0.5"
      :not_an_option(value) => "is {value}, which isn't one of its options"
      :chosen_twice(value) => "has {value} twice"
      :too_many_rows => "has more than `max_rows` rows"
      :over_allowance => allowance.complaint
      :not_in_record => "isn't a field of the record"
    }
  }
}

pub fn blank(kind: Single) -> Entry {
  Entry { text: if kind is :checkbox { unticked } else { "" } }
}

pub fn of_value(kind: Single, value: Value) -> Entry fails Reason {
  // Every value that fits is accepted, however false or empty it is, and no other.
  claim if terms.is_valid_single(kind) { succeeds == terms.fits_single(kind, value) }
  claim if terms.is_valid_single(kind) and succeeds {
    terms.means(kind, result.text, result.is_unset, value)
  }

  // A choice is reported exactly when it's missing from the options. Unlike the claims above, this
  // holds even if those haven't been checked. No option can be a list or a group.
  claim if kind is :choice(options) and value is not :empty {
    is_offered = options.any(option => option.value == value)
    if is_offered { succeeds or value is :list(_) | :group(_) } else { fails }
  }

  match (kind, value) {
    (:line(_) | :multiline, :empty) => Entry { is_unset: true }
    (:line(_) | :multiline, :text(text)) => {
      if not can_hold(kind, text) { fail :altered_by_browser }
      Entry { text }
    }
    (:integer | :decimal | :date, :empty) => Entry {}
    (:integer, :int(number)) => Entry { text: "{number}" }
    (:decimal, :decimal(digits)) => {
      if not decimals.is_decimal(digits) { fail :not_a_decimal }
      Entry { text: digits }
    }
    (:date, :date(date)) => Entry { text: "{date}" }
    (:checkbox, :bool(is_ticked)) => Entry { text: if is_ticked { ticked } else { unticked } }
    (:choice(options), _) => Entry { text: code_of(options, value) }
    else => fail :wrong_kind
  }
}

fn code_of(options: [Option], value: Value) -> Text fails Reason {
  if options.first_where(option => option.value == value) is some(chosen) { return chosen.code() }

  // Choosing nothing sends "", so it can't be told from an option that does the same.
  if value is :empty and options.all(option => option.code() != "") { return "" }
  fail :not_an_option(value)
}

// Returns the codes of the options in a list of choices, in the list's order.
pub fn codes_of(options: [Option], value: Value) -> Set<Text> fails Reason {
  claim if terms.are_valid_options(options) { succeeds == terms.fits_choices(options, value) }
  claim if succeeds { terms.are_codes_of(options, result.keys(), value) }

  :list(choices) = value else fail :wrong_kind
  var codes = Set<Text>()
  for at, choice in choices {
    invariant codes.size == at
    invariant every i in 0..at {
      any each in options { each.value == choices[i] and each.code() == codes.key_at(i) }
    }

    option = options.first_where(each => each.value == choice) else fail :not_an_option(choice)
    if codes.has(option.code()) { fail :chosen_twice(choice) }
    codes.add(option.code())
  }

  codes
}

// Why what someone entered isn't a value of its field.
pub type Mistake = bad_character | not_an_integer | not_a_number | not_a_date | not_an_option

pub fn to_value(kind: Single, entry: Entry) -> Value fails Mistake {
  // An entry is read as the one value that it stands for, and is a mistake if there's none.
  claim if terms.is_valid_single(kind) and succeeds {
    terms.means(kind, entry.text, entry.is_unset, result)
  }

  claim every value: Value {
    if terms.is_valid_single(kind) and terms.means(kind, entry.text, entry.is_unset, value) {
      succeeds and result == value
    }
  }

  // Nobody can choose what isn't offered, even if the options haven't been checked.
  claim if succeeds and kind is :choice(options) {
    result is :empty or options.any(option => option.value == result)
  }

  match kind {
    :line(_) | :multiline => {
      if not can_hold(kind, entry.text) { fail :bad_character }
      if entry.is_unset and entry.text.is_empty() { :empty } else { :text(entry.text) }
    }
    :decimal if decimals.is_decimal(entry.text) => :decimal(entry.text)
    :integer | :decimal | :date if entry.text.is_blank() => :empty
    :integer => :int(entry.text.trim().to_int() else fail :not_an_integer)
    :decimal => :decimal(decimals.parse(entry.text.trim()) else fail :not_a_number)
    :date => :date(time.Date.parse(entry.text.trim()) else fail :not_a_date)
    :checkbox => {
      if entry.text != ticked and entry.text != unticked { fail :not_an_option }
      :bool(entry.text == ticked)
    }
    :choice(options) => value_of_code(options, entry.text)
  }
}

fn value_of_code(options: [Option], code: Str) -> Value fails Mistake {
  if options.first_where(option => option.code() == code) is some(chosen) { return chosen.value }
  if code.is_empty() { :empty } else { fail :not_an_option }
}

pub fn value_of_codes(options: [Option], codes: Set<Text>) -> Value fails Mistake {
  claim if succeeds and terms.are_valid_options(options) and not codes.has("") {
    terms.are_codes_of(options, codes.keys(), result)
  }

  claim every value: Value {
    if terms.are_valid_options(options) and terms.are_codes_of(options, codes.keys(), value) {
      succeeds and result == value
    }
  }

  :list(codes.keys().map(code => value_of_code(options, code)))
}

// A browser replaces a null character anywhere, and drops the line breaks from an <input>.
fn can_hold(kind: Single, text: Str) -> Bool {
  not text.has(0) and (kind is :multiline or not (text.has('\n') or text.has('\r')))
}

// Returns the text with each of its line breaks as a "\n".
pub fn with_line_feeds(text: Str) -> Text { text.replace("\r\n", "\n").replace("\r", "\n") }
