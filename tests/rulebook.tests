// Makes up rules for the fields of a generated form, and has a plain model of what they mean.

import random
import time
import webform { Field, FieldError, Value }
import ./samples { Place, Shape, hostile, places }

pub data Rulebook { seed: u64 }

// Which rules a field has, where they suit it.
data Picks { is_required: Bool, has_least: Bool, has_most: Bool }

// This ignores the number after a row's label, so every row gets the same rules.
fn Rulebook.picks(self, label: Str) -> Picks {
  var rng = random.new(@seed +% u64(label.cut_text(hostile).0.bytes.sum(byte => Int(byte))))
  Picks {
    is_required: rng.below(3) == 0,
    has_least: rng.below(3) == 0,
    has_most: rng.below(3) == 0,
  }
}

pub fn Rulebook.apply(self, take field: Field, shape: Shape, label: Str) -> Field {
  picks = @picks(label)
  if picks.is_required and shape is not :hidden(_) | :choices(_) | :group(_) | :rows(_, _) {
    field = field.required()
  }

  if picks.has_least {
    field = match shape {
      :line | :multiline => field.length(least: 2)
      :integer => field.range(least: :int(0))
      :decimal => field.range(least: :decimal("-1e-1"))
      :date => field.range(least: :date(time.Date { year: 1, month: 2, day: 28 }))
      :choices(_) => field.count(least: 2)
      else => field
    }
  }

  if not picks.has_most { return field }
  match shape {
    :line | :multiline => field.length(most: 3)
    :integer => field.range(most: :int(12))
    :decimal => field.range(most: :decimal("2.5"))
    :date => field.range(most: :date(time.Date { year: 2027, month: 2, day: 28 }))
    :choices(_) => field.count(most: 3)
    else => field
  }
}

// As in visits.tests, a typo is a `:text` in a field of numbers or dates.
pub fn Rulebook.errors(self, shape: Shape, values: Value) -> List<FieldError> {
  places(shape, values).filter_map(place => {
    picks = @picks(place.label)
    var messages: List<Text?> = [typo(place), too_few_rows(place)]
    if picks.is_required { messages.push(unanswered(place)) }
    if picks.has_least { messages.push(too_low(place)) }
    if picks.has_most { messages.push(too_high(place)) }
    FieldError { path: place.path, message: try messages.filter_map(each => each).first() }
  })
}

fn typo(place: Place) -> Text? {
  match (place.shape, place.value) {
    (:integer, :text(_)) => "Enter a whole number of up to 18 digits"
    (:decimal, :text(_)) => "Enter a number, such as 12.5"
    (:date, :text(_)) => "Enter a date, such as 2030-12-31"
    else => none
  }
}

// A list's least is part of its shape, since its blank value depends on it.
fn too_few_rows(place: Place) -> Text? {
  (:rows(_, limits), :list(rows)) = (place.shape, place.value) else return none
  if rows.size < limits.least { "Give {limits.least} or more" } else { none }
}

fn unanswered(place: Place) -> Text? {
  match (place.shape, place.value) {
    (:line | :multiline | :integer | :decimal | :date, :empty) => "Fill this in"
    (:line | :multiline, :text(text)) if text.is_blank() => "Fill this in"
    (:choice(_), :empty | :text("")) => "Choose one"
    (:checkbox, :bool(false)) => "Tick this box"
    else => none
  }
}

fn too_low(place: Place) -> Text? {
  match (place.shape, place.value) {
    (:line | :multiline, :text(text)) if length_of(text) == 1 => "Use 2 or more characters"
    (:integer, :int(number)) if number < 0 => "Enter 0 or more"
    (:decimal, :decimal("-0.5")) => "Enter -1e-1 or more"
    (:date, :date(date)) if date.year == 0 => "Enter 0001-02-28 or later"
    (:choices(_), :list(ticks)) if ticks.size < 2 => "Choose 2 or more"
    else => none
  }
}

fn too_high(place: Place) -> Text? {
  match (place.shape, place.value) {
    (:line | :multiline, :text(text)) if length_of(text) > 3 => "Use 3 or fewer characters"
    (:integer, :int(number)) if number > 12 => "Enter 12 or less"
    (:decimal, :decimal("3E+400" | "1e999" | "1234567890.1234567890")) => "Enter 2.5 or less"
    (:date, :date(date)) if date.year > 2027 => "Enter 2027-02-28 or earlier"
    (:choices(_), :list(ticks)) if ticks.size > 3 => "Choose 3 or fewer"
    else => none
  }
}

fn length_of(text: Str) -> Int { text.char_list().size - text.count("\r\n") }
