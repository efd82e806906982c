// The lists that set no `max_rows` share one allowance of 1,000 rows.

import markup
import webform { BadForm, BadSubmission, Field, Form, Mismatch, Option, Value }
import ./browser
import ./builders { list, tables }
import ./outcomes { completed, press, refused_cheaply, untouched }

fn grid(max_rows: Size? = none) -> Form {
  Form.new("f", [list("a").repeated("Grid", max_rows: max_rows)])
}

fn cells(count: Size) -> Value { :list(List.filled(count, Value.text("x"))) }

fn grid_values(counts: [Size]) -> Value { Value.of([("a", :list(counts.map(cells)))]) }

// What's sent for `cells(count)`.
fn sent_cells(name: Str, count: Size) -> Text {
  "{name}=" + List.filled_by(count, i => "&{name}={i}&{name}.{i}=x").join("")
}

fn sent_grid(counts: [Size]) -> Text {
  List.filled_by(counts.size, i => "f.a={i}&{sent_cells("f.a.{i}", counts[i])}").join("&")
}

fn add_buttons(page: Html) -> List<Text> {
  browser.open(page).controls.filter_map(each => each.name).filter(name => name.ends_with(":add"))
}

test "a small submission can't ask for a huge page" {
  countries = List.filled_by(250, i => Option.int(i, "Country {i}"))
  menus = Field.choice("a", "Country", countries).repeated("Countries")
  (field, body) = each(
    (menus, sent_cells("f.a", 10_000)),
    (menus.repeated("Trips"), sent_grid(List.filled(100, 100))),
  )

  expect Form.new("f", [field]).decode_body("{body}&f.a:add=") fails BadSubmission {
    fault: :over_allowance,
    ..,
  }
}

test "rows can be added up to the allowance, and no further" {
  form = Form.new("f", [list("a")])
  page = form.render(Value.of([("a", cells(999))]))
  expect add_buttons(page) == ["f.a:add"]

  full = press(form, browser.open(page), "f.a:add")
  expect add_buttons(full).is_empty()
  pairs = browser.open(full).submit()
  expect completed(form.decode(pairs)).at("a")
    == :list(List.filled(999, Value.text("x")) + [Value.text("")])
  expect form.decode(pairs + [("f.a:add", "")]) fails BadSubmission { .. }
}

test "a row too many is refused both ways" {
  form = Form.new("f", [Field.text("a", "Cell").repeated("Cells", has_buttons: each(true, false))])
  expect form.render(Value.of([("a", cells(1001))])) fails Mismatch { .. }
  expect form.decode_body(sent_cells("f.a", 1001)) fails BadSubmission { .. }
}

test "rows are counted once a Remove has been done" {
  form = Form.new("f", [list("a")])
  expect form.decode_body("{sent_cells("f.a", 1002)}&f.a.7:remove=") fails BadSubmission { .. }
  expect form.decode_body("{sent_cells("f.a", 1001)}&f.a.1000:remove=") succeeds

  // The rows inside a removed row go with it.
  expect grid().decode_body("{sent_grid([999, 1500])}&f.a.1:remove=") succeeds
}

test "lists share the allowance, unless they set max_rows" {
  form = Form.new("f", [list("a"), list("b"), list("c", max_rows: 5)])
  page = form.render(Value.of([("a", cells(600)), ("b", cells(400)), ("c", cells(2))]))
  expect add_buttons(page) == ["f.c:add"]

  tab = browser.open(page)
  expect add_buttons(press(form, tab, "f.c:add")) == ["f.c:add"]
  expect add_buttons(press(form, tab, "f.c.0:remove")) == ["f.c:add"]
  expect add_buttons(press(form, tab, "f.a.0:remove")) == ["f.a:add", "f.b:add", "f.c:add"]
}

test "rows count at every depth" {
  var counts: List<Size> = List.filled(10, 99)
  expect add_buttons(grid().render(grid_values(counts))).is_empty()
  expect untouched(grid(), grid_values(counts)) == grid_values(counts)

  counts[3] += 1
  expect grid().render(grid_values(counts)) fails Mismatch { .. }
  expect grid().decode_body(sent_grid(counts)) fails BadSubmission { .. }
}

test "max_rows may be above the allowance" {
  form = Form.new("f", [list("a", max_rows: 5000)])
  values = Value.of([("a", cells(5000))])
  expect untouched(form, values) == values
  expect completed(form.decode_body(sent_cells("f.a", 5000))) == values
}

test "the lists inside one that sets max_rows still share the allowance" {
  form = grid(max_rows: 2)
  expect untouched(form, grid_values([500, 500])) == grid_values([500, 500])
  expect form.render(grid_values([500, 501])) fails Mismatch { .. }
  expect form.decode_body(sent_grid([500, 501])) fails BadSubmission { .. }
}

test "both failures say where the allowance ran out, and what to set" {
  form = grid(max_rows: 2)
  mismatch = Mismatch { path: "a.1", reason: :over_allowance }
  refusal = BadSubmission { name: "f.a.1", fault: :over_allowance }
  expect form.render(grid_values([500, 501])) fails mismatch
  expect form.decode_body(sent_grid([500, 501])) fails refusal
  for words in ["{mismatch}", "{refusal}"] {
    expect words.contains("1000") and words.contains("`max_rows`")
  }
}

fn sent_by_script(first: Size, second: Size) -> Text {
  "f.a=new&{sent_cells("f.a.new", first)}&f.a=7&{sent_cells("f.a.7", second)}"
}

test "the list where the allowance ran out is named by its position, and not by a script's key" {
  form = grid(max_rows: 2)
  expect completed(form.decode_body(sent_by_script(500, 500))) == grid_values([500, 500])
  expect form.decode_body(sent_by_script(500, 501)) fails BadSubmission {
    name: "f.a.1",
    fault: :over_allowance,
  }
}

test "refusing a submission for the allowance takes little memory, even if its rows are wide" {
  form = Form.new("f", [tables(max_rows: each<Size?>(none, 1))])
  body = List.filled_by(6000, i => "f.a={i}&f.a.{i}=").join("&") + "&f.a.0:add="
  expect refused_cheaply(form, body) == BadSubmission { name: "f.a", fault: :over_allowance }
}

test "a description is refused if its lists can't all have their least rows at once" {
  expect Form.new("f", [list("a").count(600), list("b").count(400)]) succeeds
  expect Form.new("f", [list("a").count(600), list("b", max_rows: 600).count(600)]) succeeds

  flaw = BadForm { path: "g.b", flaw: :over_allowance }
  group = Field.group("g", "Group", [list("b").count(401).count(1)])
  expect Form.new("f", [list("a").count(600), group, list("c").count(1)]) fails flaw
  expect "{flaw}".starts_with("'g.b' has a least that takes the form over the 1000 rows")
}

// Returns the list that's named if a grid with these leasts is refused.
fn refused_at(max_rows: Size?, least_rows: Size, least_cells: Size) -> Text? {
  rows = list("a").count(least_cells).repeated("Grid", max_rows: max_rows).count(least_rows)
  _ = Form.new("f", [rows]) catch bad {
    expect bad.flaw == :over_allowance
    return bad.path
  }

  none
}

test refused_at {
  none, 10, 99           => none
  none, 10, 100          => "a.9"
  none, 1000, 1          => "a.0"
  none, 0, 1000          => none
  10, 10, 100            => none
  10, 10, 300            => "a.3"
  1 << 56, 1 << 56, 0    => none
  1 << 56, 1 << 56, 1000 => "a.1"
}

test "leasts that multiply past any number are accepted, if their lists set max_rows" {
  huge: Size = 1 << 56
  rows = list("a", max_rows: huge).count(huge).repeated("Grid", max_rows: huge).count(huge)
  expect Form.new("f", [rows]) succeeds
}

test "a blank form may use up the allowance" {
  form = Form.new("f", [list("a").count(99).repeated("Grid").count(10)])
  expect add_buttons(form.render(form.blank())).is_empty()
  expect untouched(form, form.blank()) == form.blank()
}

test "Add needs room for the rows that start inside its row, even if its list sets max_rows" {
  (max_rows, needed) = each<(Size?, Size)>((none, 3), (5, 2))
  form = Form.new("f", [list("a"), list("b").count(2).repeated("Grid", max_rows: max_rows)])
  roomy = form.render(Value.of([("a", cells(1000 - needed)), ("b", :list([]))]))
  full = press(form, browser.open(roomy), "f.b:add")
  expect add_buttons(full).is_empty()
  expect form.decode(browser.open(full).submit()) is :complete(_)

  tight = form.render(Value.of([("a", cells(1001 - needed)), ("b", :list([]))]))
  expect add_buttons(tight) == ["f.a:add"]

  forged = browser.open(tight).submit() + [("f.b:add", "")]
  expect form.decode(forged) fails BadSubmission { name: "f.b.0", fault: :over_allowance }
  expect form.check(forged) fails BadSubmission { name: "f.b.0", fault: :over_allowance }
}

test "a list whose new row could never fit has no Add button, but shows the rows that it's given" {
  form = Form.new("f", [list("a").count(1000).repeated("Grid")])
  expect add_buttons(form.render(form.blank())).is_empty()
  expect untouched(form, grid_values([3])) == grid_values([3])
}

test "an Add that goes over the allowance is refused before its starting rows are built" {
  rows = list("a").count(500).repeated("Grid", max_rows: 6000).count(6000).repeated("Grids")
  expect refused_cheaply(Form.new("f", [rows]), "f.a=&f.a:add=")
    == BadSubmission { name: "f.a.0.1", fault: :over_allowance }
}

test "if Remove leaves no room for a new row, the focus still comes back to the list" {
  form = Form.new("f", [list("a").count(2).repeated("Grid")])
  (counts, focused) = each<(List<Size>, Text)>(
    ([996, 2], `name="f.a:add" value="" formnovalidate autofocus`),
    ([997, 1], "<div tabindex=\"-1\" autofocus></div>\n</fieldset>"),
  )

  tab = browser.open(form.render(grid_values(counts)))
  expect press(form, tab, "f.a.1:remove").text().contains(focused)
}
