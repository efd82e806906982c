// Fills in generated forms, over any number of pages, beside a plain model of their values.

import markup
import time
import webform { BadSubmission, FieldError, Form, Option, Value }
import ./audit
import ./browser
import ./outcomes { completed, unfinished }
import ./rulebook { Rulebook }
import ./samples {
  Place, Sample, Shape, crowded_sample, hostile, places, ruled_sample, sample, shared_rows,
  spare_rows, wording,
}

// Something that a visitor can do to one field. `enter` has what they type, and what that means.
type Edit = enter(Text, Value) | flip | pick(Option) | toggle(Option) | add_row | remove_row(Int)

// In the model, a typo is a `:text` in a field of numbers or dates.
fn edits_of(place: Place, spare: Int) -> List<Edit> {
  match place.shape {
    :line => [typed(""), typed(" a+b "), typed(hostile)]
    :multiline => [typed(""), typed("new\ntext"), :enter("\r\nb\r", :text("\nb\n"))]
    :integer => [
      :enter("", :empty),
      :enter("0", :int(0)),
      :enter(" +012 ", :int(12)),
      :enter("-9223372036854775808", :int(Int.min_value())),
      typed("1.5"),
    ]
    :decimal => [
      :enter("", :empty),
      :enter("2.50", :decimal("2.50")),
      :enter(" -.5 ", :decimal("-0.5")),
      :enter("1e999", :decimal("1e999")),
      typed("1,5"),
    ]
    :date => [
      :enter("", :empty),
      :enter("2028-02-29", :date(time.Date { year: 2028, month: 2, day: 29 })),
      :enter(" 0000-12-01 ", :date(time.Date { year: 0, month: 12, day: 1 })),
      typed("2027-02-29"),
    ]
    :checkbox => [:flip]
    :choice(options) => options.map(option => Edit.pick(option))
    :choices(options) => options.map(option => Edit.toggle(option))
    :rows(inner, limits) if limits.has_buttons => {
      count = items_of(place.value).size
      var presses = List.filled_by(count, row => Edit.remove_row(row))
      needed = shared_rows(place.shape, :list([inner.blank()]))
      if limits.max_rows != count and needed <= spare { presses.push(:add_row) }
      presses
    }
    :rows(_, _) | :hidden(_) | :group(_) => []
  }
}

fn typed(text: Str) -> Edit { :enter(text, :text(text)) }

fn items_of(list: read Value?) -> List<Value> {
  some(:list(items)) = list else panic("the value is a list")
  items
}

fn Edit.button(self, path: Str) -> Text? {
  match self {
    :add_row => "f.{path}:add"
    :remove_row(row) => "f.{path}.{row}:remove"
    else => none
  }
}

// The site last rendered `given`, the open page came with `shown`, and it now holds `values`.
type Visit { form: Form, shape: Shape, tab: browser.Tab, given: Value, shown: Value, values: Value }

fn Visit.start(take sample: Sample) -> Visit {
  Sample { form, shape, values } = take sample
  tab = browser.open(form.render(values))
  Visit { form, shape, tab, given: values, shown: values, values }
}

fn Visit.edits(self) -> List<(Place, Edit)> {
  spare = spare_rows(@shape, @values)
  places(@shape, @values).flat_map(place => edits_of(place, spare).map(change => (place, change)))
}

fn Visit.make(edit self, place: Place, change: Edit) {
  name = "f.{place.path}"
  match change {
    :enter(text, value) => {
      @tab.enter(name, text)
      stays_empty = text == "" and @given.at(place.path) == :empty
      expect @values.set(place.path, if stays_empty { :empty } else { value })
    }
    :flip => {
      @tab.click(name, "true")
      expect @values.set(place.path, :bool(place.value == :bool(false)))
    }
    :pick(option) => {
      @tab.pick(name, option.label)
      expect @values.set(place.path, option.value)
    }
    :toggle(option) => {
      @tab.pick(name, option.label)
      expect @values.set(place.path, @toggled(place, option.value))
    }
    :add_row | :remove_row(_) => {
      change_rows(edit @given, place, change)
      change_rows(edit @values, place, change)
      @open(@sent_back(change.button(place.path)))
    }
  }
}

// Those that stay ticked come first, in the order that they had, and the new ones follow in the
// page's order.
fn Visit.toggled(self, place: Place, choice: Value) -> Value {
  :choices(options) = place.shape else panic("the field is a list of choices")
  before = items_of(place.value)
  ticked = options.map(option => option.value).filter(each => before.has(each) != (each == choice))
  had = items_of(@shown.at(place.path))
  :list(had.filter(each => ticked.has(each)) + ticked.filter(each => not had.has(each)))
}

fn change_rows(edit values: Value, place: Place, change: Edit) {
  :rows(inner, _) = place.shape else panic("the field has rows")
  var rows = items_of(values.at(place.path))
  if change is :remove_row(row) { _ = rows.remove(row) } else { rows.push(inner.blank()) }
  expect values.set(place.path, :list(rows))
}

fn Visit.typos(self) -> List<Text> {
  places(@shape, @values)
    .filter(place => place.shape is :integer | :decimal | :date and place.value is :text(_))
    .map(place => place.path)
}

fn Visit.sent_back(self, button: Str?) -> Html {
  again = unfinished(@form.decode(@tab.submit(button)))
  expect again.errors.map(error => error.path) == @typos()
  again.html
}

// If there's no typo, the site refuses the values for a reason of its own.
fn Visit.submit(edit self) {
  if not @typos().is_empty() { return @open(@sent_back(none)) }
  @given = completed(@form.decode(@tab.submit()))
  @open(@form.render(@given, [FieldError { path: "", message: "Try again" }]))
}

fn Visit.open(edit self, page: Html) {
  audit.check(page)
  @tab = browser.open(page)
  @shown = @values
}

fn Visit.check(self) {
  @check_buttons()
  @check_choices()
  @check_values()
}

fn Visit.check_buttons(self) {
  buttons = @tab.controls.filter(each => each.kind == "button")
  expect buttons.filter_map(each => each.name).sorted()
    == @edits().filter_map(((place, change)) => change.button(place.path)).sorted()

  // Enter presses the first one.
  expect buttons.is_empty() or buttons[0].name is none
}

fn Visit.check_choices(self) {
  for place in places(@shape, @values) {
    :choice(options) | :choices(options) = place.shape else continue
    chosen = options.filter(option => {
      option.value == place.value or (place.value is :list(items) and items.has(option.value))
    })

    is_blank_menu = chosen.is_empty() and place.shape is :choice(_) and options.size > 5
    expected: List<Text> = if is_blank_menu {
      [wording.nothing_chosen]
    } else {
      chosen.map(option => option.label)
    }

    expect @tab.picked("f.{place.path}") == expected
  }
}

// The page has the model's typos, and once those are cleared, its values.
fn Visit.check_values(self) {
  var tab = copy @tab, expected = copy @values
  for path in @typos() {
    expect @values.at(path) is some(:text(typo)) and tab.submit().has(("f.{path}", typo))
    tab.enter("f.{path}", "")
    expect expected.set(path, :empty)
  }

  expect completed(@form.decode(tab.submit())) == expected
}

test "what's entered in one field changes that value and no other" (seed: u64) {
  start = Visit.start(sample(seed))
  for (place, change) in start.edits() {
    var visit = copy start
    visit.make(place, change)
    visit.check()
  }
}

// The number wraps around the edits of that sort that the page allows.
type Step = fill_in(u16) | press_button(u16) | submit

fn Visit.follow(edit self, step: Step) {
  match step {
    :fill_in(number) | :press_button(number) => {
      edits =
        @edits().filter(((place, _)) => (place.shape is :rows(_, _)) == (step is :press_button(_)))
      if edits.is_empty() { return }
      (place, change) = edits[Int(number) % edits.size]
      @make(place, change)
    }
    :submit => @submit()
  }
}

test "a form agrees with the model through any edits, typos, row buttons and pages" (
  seed: u64,
  steps: [Step; 24],
) {
  var visit = Visit.start(sample(seed))
  for step in steps {
    visit.follow(step)
    visit.check()
  }
}

test "checks agree with the model of the rules at each step of a visit, and decoding ignores them" (
  seed: u64,
  rules: Rulebook,
  steps: [Step; 12],
) {
  var visit = Visit.start(ruled_sample(seed, rules))
  for step in steps {
    visit.check_rules(rules.errors(visit.shape, visit.values))
    visit.follow(step)
    visit.check()
  }

  for button in visit.edits().filter_map(((place, change)) => change.button(place.path)) {
    checked = unfinished(visit.form.check(visit.tab.submit(button)))
    decoded = unfinished(visit.form.decode(visit.tab.submit(button)))
    expect checked.errors == decoded.errors and checked.html.text() == decoded.html.text()
  }
}

fn Visit.check_rules(self, expected: [FieldError]) {
  if @typos().is_empty() { expect @form.check_values(@values) == expected }
  submission = @form.check(@tab.submit())
  if expected.is_empty() {
    expect completed(submission) == @values
    return
  }

  again = unfinished(submission)
  expect again.errors == expected and audit.links_in(again.html).size == expected.size

  // The page that comes back holds all that was entered.
  var next = copy self
  next.open(again.html)
  next.check()
}

test "near the allowance, each button that's shown works, and each Add that isn't is refused" (
  seed: u64,
  is_full: Bool,
  presses: [u16; 3],
) {
  press_near_allowance(seed, if is_full { 0 } else { 1 }, presses)
}

type FewRows = Int where 2 <= it <= 6

test "the same holds when a new row would fit, but the rows that start inside it might not" (
  seed: u64,
  spare: FewRows,
  presses: [u16; 3],
) {
  press_near_allowance(seed, spare, presses)
}

fn press_near_allowance(seed: u64, spare: Int, presses: [u16]) {
  var visit = Visit.start(crowded_sample(seed, spare))
  for number in presses {
    visit.check_buttons()
    visit.check_forged_adds()
    edits = visit.edits().filter(((place, _)) => place.shape is :rows(_, _))
    if edits.is_empty() { break }
    (place, change) = edits[Int(number) % edits.size]
    visit.make(place, change)
  }

  visit.check()
}

fn Visit.check_forged_adds(self) {
  for place in places(@shape, @values) {
    if place.shape is not :rows(_, _) { continue }
    button = "f.{place.path}:add"
    if @tab.controls.any(each => each.name == button) { continue }
    expect @form.decode(@tab.submit() + [(button, "")]) fails BadSubmission { .. }
  }
}
