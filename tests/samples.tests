// Makes up forms of every kind of field, and values that fit them.

import random
import time
import webform { Field, Form, Option, Value }

type Shape =
  | line
  | multiline
  | integer
  | decimal
  | date
  | checkbox
  | choice(List<Option>)
  | choices(List<Option>)
  | hidden(Shape)
  | group(List<Shape>)
  | rows(Shape)

// `paths` has the path of the form, and of each field and row that `values` fills.
pub data Sample { form: Form, values: Value, paths: List<Text> }

// No form has a <b>, so a page that has one let some text through as markup.
pub const hostile = `"'></textarea></select><b>&amp;`

const scraps: List<Text> = ["a", " ", "\n", "\r", "\r\n", "%0D", "+", "é😀", "true", "0", hostile]

// Keys that start alike, or look like row numbers or the names of companions.
const keys: List<Text> = ["a", "0", "a-0", "add", "1"]

pub fn sample(seed: u64, own_scraps: [Text] = []) -> Sample {
  var maker = Maker { rng: random.new(seed), scraps: scraps + own_scraps }
  shapes = List.filled_by(1 + maker.rng.below(keys.size), _ => maker.shape(depth: 3))
  values = maker.value(:group(shapes), "")
  Sample { form: Form.new("f", fields_of(shapes)), values, paths: maker.paths }
}

fn fields_of(shapes: [Shape]) -> List<Field> {
  List.filled_by(shapes.size, i => field_of(shapes[i], keys[i]))
}

fn field_of(shape: Shape, key: Str) -> Field {
  label = "Label {hostile}"
  hint = if key == "a" { hostile } else { "" }
  match shape {
    :line => Field.text(key, label, hint, autocomplete: hostile)
    :multiline => Field.multiline(key, label, hint)
    :integer => Field.integer(key, label, hint)
    :decimal => Field.decimal(key, label, hint)
    :date => Field.date(key, label, hint)
    :checkbox => Field.checkbox(key, label, hint)
    :choice(options) => Field.choice(key, label, options, hint)
    :choices(options) => Field.choices(key, label, options, hint)
    :hidden(inner) => field_of(inner, key).hidden()
    :group(shapes) => Field.group(key, label, fields_of(shapes), hint)
    :rows(inner) => field_of(inner, key).repeated(label, hint)
  }
}

type Maker { rng: random.Rng, scraps: List<Text>, paths: List<Text> = [] }

fn Maker.shape(edit self, depth: Int) -> Shape {
  match @rng.below(if depth == 0 { 5 } else { 9 }) {
    0 => :choices(@options())
    1 => :hidden(@single())
    2..=4 => @single()
    5 | 6 => :group(List.filled_by(@rng.below(keys.size), _ => @shape(depth - 1)))
    else => :rows(@shape(depth - 1))
  }
}

fn Maker.single(edit self) -> Shape {
  singles: List<Shape> = [:line, :multiline, :integer, :decimal, :date, :checkbox]
  if @rng.below(4) == 0 { :choice(@options()) } else { singles[@rng.below(singles.size)] }
}

fn Maker.options(edit self) -> List<Option> {
  List.filled_by(@rng.below(9), i => {
    value: Value = if @rng.below(2) == 0 { :int(i) } else { :text("{@line()}#{i}") }
    Option { value, label: "Option {hostile}" }
  })
}

// Returns the value of the generated option whose box sends this text.
pub fn option_value(sent: Str) -> Value {
  if sent.to_int() is some(number) { :int(number) } else { :text(sent) }
}

fn Maker.value(edit self, shape: Shape, path: Str) -> Value {
  @paths.push_unique(path)
  if shape is :line | :multiline | :integer | :decimal | :date | :choice(_) and @rng.below(4) == 0 {
    return :empty
  }

  match shape {
    :line => :text(@line())
    :multiline => :text(@text())
    :integer => :int([0, -7, 1234567, Int.max_value()][@rng.below(4)])
    :decimal => :decimal(["0", "-0.10", "3E+400", "1234567890.1234567890"][@rng.below(4)])
    :date => :date(time.Date.of([0, 1, 2027, 9999][@rng.below(4)], 2, 28) else panic("a date"))
    :checkbox => :bool(@rng.below(2) == 0)
    :choice(options) => @rng.choice(options)?.value else :empty
    :choices(options) => {
      var chosen = options.map(option => option.value)
      @rng.shuffle(edit chosen)
      chosen.truncate(@rng.below(chosen.size + 1))
      :list(chosen)
    }
    :hidden(inner) => @value(inner, path)
    :group(shapes) => Value.of(List.filled_by(shapes.size, i => {
      (keys[i], @value(shapes[i], "{path}.{keys[i]}".trim_prefix(".")))
    }))
    :rows(inner) => :list(List.filled_by(@rng.below(4), i => @value(inner, "{path}.{i}")))
  }
}

// A field of text can't hold a null character, and one line can't hold a line break. text.tests and
// multiline.tests check that those are reported.
fn Maker.text(edit self) -> Text {
  List.filled_by(@rng.below(5), _ => @scraps[@rng.below(@scraps.size)]).join("").replace("\0", "")
}

fn Maker.line(edit self) -> Text { @text().replace("\n", "").replace("\r", "") }
