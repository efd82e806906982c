// Makes up forms of every kind of field, and values that fit them.

import random
import time
import webform { Field, Form, Option, Value, Wording }
import ./rulebook { Rulebook }

pub type Shape =
  | line
  | multiline
  | integer
  | decimal
  | date
  | checkbox
  | choice(List<Option>)
  | choices(List<Option>)
  | hidden(Shape)
  | group(List<Shape>)
  | rows(Shape, Limits)

// If an option is "", then choosing nothing means that option.
pub fn Shape.may_be_empty(self) -> Bool {
  match self {
    :line | :multiline | :integer | :decimal | :date => true
    :choice(options) => options.all(option => option.value != :text(""))
    :hidden(inner) => inner.may_be_empty()
    :checkbox | :choices(_) | :group(_) | :rows(_, _) => false
  }
}

// The value of a field in which nothing has been filled in.
pub fn Shape.blank(self) -> Value {
  match self {
    :line | :multiline => :text("")
    :integer | :decimal | :date => :empty
    :checkbox => :bool(false)
    :choice(_) => if @may_be_empty() { :empty } else { :text("") }
    :hidden(inner) => inner.blank()
    :group(shapes) => Value.of(List.filled_by(shapes.size, i => (keys[i], shapes[i].blank())))
    :choices(_) => :list([])
    :rows(inner, limits) => :list(List.filled(limits.least, inner.blank()))
  }
}

pub data Limits { max_rows: Size?, has_buttons: Bool, least: Size = 0 }

// `shape` is the whole form's, as a group.
pub data Sample { form: Form, shape: Shape, values: Value }

// No form has a <b>, so a page that has one let some text through as markup.
pub const hostile = `"'></textarea></select><b>&amp;`

const scraps: List<Text> = ["a", " ", "\n", "\r", "\r\n", "%0D", "+", "é😀", "true", "0", hostile]

// Keys that start alike, or look like row numbers or the names of companions.
const keys: List<Text> = ["a", "0", "a-0", "add", "1"]

pub const wording = Wording {
  problems_title: "Problems {hostile}",
  nothing_chosen: "Nothing {hostile}",
  add_row: "Add %s {hostile}",
  remove_row: "Remove %s {hostile}",
  submit: "Submit {hostile}",
}

pub fn sample(seed: u64, own_scraps: [Text] = []) -> Sample {
  var maker = Maker { rng: random.new(seed), scraps: scraps + own_scraps }
  shapes = List.filled_by(1 + maker.rng.below(keys.size), _ => maker.shape(depth: 3))
  values = maker.value(:group(shapes))
  Sample { form: Form.new("f", fields_of(shapes), wording), shape: :group(shapes), values }
}

// Gives some of a sample's fields rules, which its values may break.
pub fn ruled_sample(seed: u64, rules: Rulebook) -> Sample {
  plain = sample(seed)
  :group(shapes) = plain.shape else panic("a form is a group")
  Sample { ..plain, form: Form.new("f", fields_of(shapes, rules), wording) }
}

// Puts a sample beside a list that uses up all of the allowance but `spare` rows. If that's
// negative, the values go over.
pub fn crowded_sample(seed: u64, spare: Int) -> Sample {
  inner = sample(seed)
  filler = Shape.rows(:group([]), Limits { max_rows: none, has_buttons: false })
  rows = List.filled(spare_rows(inner.shape, inner.values) - spare, Value.of([]))
  var parts: List<(Shape, Value)> = [(inner.shape, inner.values), (filler, :list(rows))]
  if seed % 2 == 0 { parts.reverse() }
  shapes = parts.map(part => part.0)
  values = Value.of(List.filled_by(parts.size, i => (keys[i], parts[i].1)))
  Sample { form: Form.new("f", fields_of(shapes), wording), shape: :group(shapes), values }
}

// What's left of the 1,000 rows that are shared by the lists that set no `max_rows`.
pub fn spare_rows(shape: Shape, values: Value) -> Int { 1000 - shared_rows(shape, values) }

pub fn shared_rows(shape: Shape, values: Value) -> Int {
  places(shape, values).sum(place => match (place.shape, place.value) {
    (:rows(_, limits), :list(rows)) if limits.max_rows is none => rows.size
    else => 0
  })
}

pub data Place { path: Text, label: Text, shape: Shape, value: Value }

// Returns the form itself, and each field and row that `value` fills, in the order of the page.
pub fn places(shape: Shape, value: Value) -> List<Place> { places_in(shape, value, "", "", "") }

// `number` follows a row's label.
fn places_in(shape: Shape, value: Value, path: Str, word: Str, number: Str) -> List<Place> {
  var found: List<Place> = [Place { path, label: label_of(shape, word) + number, shape, value }]
  match (shape, value) {
    (:group(shapes), :group(members)) => for i, inner in shapes {
      found += places_in(inner, members[keys[i]], "{path}.{keys[i]}".trim_prefix("."), keys[i], "")
    }
    (:rows(inner, _), :list(rows)) => for i, row in rows {
      found += places_in(inner, row, "{path}.{i}", row_word(word), " {i + 1}")
    }
    else => {}
  }

  found
}

fn fields_of(shapes: [Shape], rules: Rulebook? = none) -> List<Field> {
  List.filled_by(shapes.size, i => field_of(shapes[i], keys[i], word: keys[i], rules: rules))
}

fn label_of(shape: Shape, word: Str) -> Text {
  if shape is :rows(inner, _) {
    "List of {label_of(inner, word)}"
  } else {
    "Label {word} {hostile}"
  }
}

// The fields of a group have different labels, but their rows often have the same one.
fn row_word(list_word: Str) -> Text { "{list_word.size}" }

// Returns the label of the rows of each list among a group's own fields, by the list's key.
pub fn row_labels(shapes: [Shape]) -> Map<Text, Text> {
  var labels = Map<Text, Text>()
  for i, shape in shapes {
    if shape is :rows(inner, _) { labels[keys[i]] = label_of(inner, row_word(keys[i])) }
  }

  labels
}

fn field_of(shape: Shape, key: Str, word: Str, rules: Rulebook? = none) -> Field {
  label = label_of(shape, word)
  hint = if key == "a" { hostile } else { "" }
  field = match shape {
    :line => Field.text(key, label, hint, autocomplete: hostile)
    :multiline => Field.multiline(key, label, hint)
    :integer => Field.integer(key, label, hint)
    :decimal => Field.decimal(key, label, hint)
    :date => Field.date(key, label, hint)
    :checkbox => Field.checkbox(key, label, hint)
    :choice(options) => Field.choice(key, label, options, hint)
    :choices(options) => Field.choices(key, label, options, hint)
    :hidden(inner) => field_of(inner, key, word).hidden()
    :group(shapes) => Field.group(key, label, fields_of(shapes, rules), hint)
    :rows(inner, limits) => {
      list = field_of(inner, key, row_word(word), rules)
        .repeated(label, hint, limits.max_rows, limits.has_buttons)
      if limits.least == 0 { list } else { list.count(limits.least) }
    }
  }

  if rules is some(book) { book.apply(field, shape, label) } else { field }
}

type Maker { rng: random.Rng, scraps: List<Text> }

fn Maker.shape(edit self, depth: Int) -> Shape {
  match @rng.below(if depth == 0 { 5 } else { 9 }) {
    0 => :choices(@options(may_be_empty: false))
    1 => :hidden(@single())
    2..=4 => @single()
    5 | 6 => :group(List.filled_by(@rng.below(keys.size), _ => @shape(depth - 1)))
    else => :rows(@shape(depth - 1), @limits())
  }
}

fn Maker.limits(edit self) -> Limits {
  max_rows: Size? = if @rng.below(2) == 0 { @rng.below(4) } else { none }
  Limits {
    max_rows,
    has_buttons: @rng.below(4) != 0,
    least: if @rng.below(3) == 0 { 0 } else { @rng.below(1 + (max_rows else 3)) },
  }
}

fn Maker.single(edit self) -> Shape {
  singles: List<Shape> = [:line, :multiline, :integer, :decimal, :date, :checkbox]
  if @rng.below(4) == 0 {
    :choice(@options(may_be_empty: true))
  } else {
    singles[@rng.below(singles.size)]
  }
}

// Between them, these have every kind of value, and the texts that companions send. The two in each
// pair would be submitted as the same text, so a field gets at most one of them.
fn odd_pairs(may_be_empty: Bool) -> List<[Value; 2]> {
  var pairs: List<[Value; 2]> = [
    [:bool(false), :text("false")],
    [:bool(true), :text("true")],
    [:int(-1), :decimal("-1")],
    [:decimal("1.0"), :text("1.0")],
    [:date(time.Date { year: 2027, month: 3, day: 1 }), :text("2027-03-01")],
    [:text(" "), :decimal(" ")],
  ]

  if may_be_empty { pairs.push([:empty, :text("")]) }
  pairs
}

fn Maker.options(edit self, may_be_empty: Bool) -> List<Option> {
  var values = odd_pairs(may_be_empty).map(pair => pair[@rng.below(2)])
  for i in 0..4 {
    values.push(if @rng.below(2) == 0 { :int(i) } else { :text("{@line()}#{i}") })
  }

  @rng.shuffle(edit values)
  List.filled_by(@rng.below(9), i => Option { value: values[i], label: "Option {i} {hostile}" })
}

fn Maker.value(edit self, shape: Shape) -> Value {
  if shape.may_be_empty() and @rng.below(4) == 0 { return :empty }

  match shape {
    :line => :text(@line())
    :multiline => :text(@text())
    :integer => :int([0, -7, 1234567, Int.max_value()][@rng.below(4)])
    :decimal => :decimal(["0", "-0.10", "3E+400", "1234567890.1234567890"][@rng.below(4)])
    :date => :date(time.Date.of([0, 1, 2027, 9999][@rng.below(4)], 2, 28) else panic("a date"))
    :checkbox => :bool(@rng.below(2) == 0)
    :choice(options) => @rng.choice(options)?.value else :empty
    :choices(options) => {
      var chosen = options.map(option => option.value)
      @rng.shuffle(edit chosen)
      chosen.truncate(@rng.below(chosen.size + 1))
      :list(chosen)
    }
    :hidden(inner) => @value(inner)
    :group(shapes) => Value.of(List.filled_by(shapes.size, i => (keys[i], @value(shapes[i]))))
    :rows(inner, limits) => {
      :list(List.filled_by(@rng.below(1 + (limits.max_rows else 3)), _ => @value(inner)))
    }
  }
}

// A field of text can't hold a null character, and one line can't hold a line break. text.tests and
// multiline.tests check that those are reported.
fn Maker.text(edit self) -> Text {
  List.filled_by(@rng.below(5), _ => @scraps[@rng.below(@scraps.size)]).join("").replace("\0", "")
}

fn Maker.line(edit self) -> Text { @text().replace("\n", "").replace("\r", "") }
