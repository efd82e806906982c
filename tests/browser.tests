// A model of how a browser reads a form and submits it, written from the HTML standard. It shares
// no code with the package.

import html
import markup

pub data Control {
  kind: Text,  // an input's type, or else the element's name
  name: Text?,
  id: Text?,
  value: Text = "",
  is_checked: Bool = false,
  options: List<MenuItem> = [],
  has_steps: Bool = false,
}

pub data MenuItem { value: Text, label: Text = "" }

// `labels` has the words of each <label>, by the id that it's for.
pub data Tab { controls: List<Control>, labels: Map<Text, Text> }

pub fn open(page: Html) -> Tab {
  var controls = List<Control>(), labels = Map<Text, Text>(), inside: html.Tag? = none
  for token in html.tokens(page.text().replace("\0", "\u{fffd}")) {
    match token {
      :start(tag) => {
        inside = tag
        if tag.name is "input" | "textarea" | "select" | "button" { controls.push(control_of(tag)) }
        if tag.name == "option" { add_option(edit controls[controls.size - 1], tag) }
      }
      :text(text) => if inside is some(tag) {
        if tag.name is "textarea" | "option" { add_text(edit controls[controls.size - 1], text) }
        if tag.get("for") is some(id) { labels.get_or_insert(id, "").add(text) }
      }
      :end(_) | :comment(_) => inside = none
    }
  }

  for edit control in controls { control.value = sanitized(control) }

  Tab { controls, labels }
}

fn add_text(edit control: Control, text: Str) {
  if edit control.options.last() is some(item) {
    item.label.add(text)
  } else {
    control.value.add(text)
  }
}

fn control_of(tag: html.Tag) -> Control {
  Control {
    kind: if tag.name == "input" { tag.get("type") else "text" } else { tag.name },
    name: tag.get("name"),
    id: tag.get("id"),
    value: tag.get("value") else "",
    is_checked: tag.get("checked") is not none,
    has_steps: tag.get("type") == "number" and tag.get("step") != "any",
  }
}

// If no option is selected, the browser selects the first.
fn add_option(edit select: Control, tag: html.Tag) {
  value = tag.get("value") else panic("an option has a value")
  if select.options.is_empty() or tag.get("selected") is not none { select.value = value }
  select.options.push(MenuItem { value })
}

// What's left of a control's value once the page has loaded.
fn sanitized(control: Control) -> Text {
  value = control.value
  match control.kind {
    "text" => value.replace("\r", "").replace("\n", "")
    "textarea" => value.trim_prefix("\n")
    "number" => if is_number(value) { value } else { "" }
    "date" => if is_date(value) { value } else { "" }
    "hidden" | "checkbox" | "radio" | "select" | "button" => value
    else => panic("the model doesn't know this kind of control")
  }
}

fn is_number(text: Str) -> Bool {
  text.to_float() is some(number)
    and number.is_finite()
    and not text.starts_with("+")
    and not text.ends_with(".")
}

fn is_date(text: Str) -> Bool {
  [y, m, d] = text.split('-').list() else return false
  if y.size < 4 or m.size != 2 or d.size != 2 { return false }
  year = y.to_u64() else return false
  month = m.to_u64() else return false
  day = d.to_u64() else return false
  is_leap = year % 4 == 0 and (year % 100 != 0 or year % 400 == 0)
  days: [u64; 12] = [31, if is_leap { 29 } else { 28 }, 31, 30, 31, 30, 31, 31, 30, 31, 30, 31]
  year >= 1 and 1 <= month <= 12 and 1 <= day <= days[month - 1]
}

// Types into a box, or picks an option of a <select>.
pub fn Tab.enter(edit self, name: Str, text: Str) {
  edit control = @controls.first_where(each => each.name == name and each.kind != "hidden")
    else panic("no such control")
  expect control.kind != "select" or control.options.any(item => item.value == text)
  control.value = text
}

// Clicks a checkbox or a radio button.
pub fn Tab.click(edit self, name: Str, value: Str) {
  expect @controls.any(each => each.name == name and each.value == value and each.kind != "hidden")
  for edit control in @controls {
    if control.name != name { continue }
    if control.kind == "radio" { control.is_checked = control.value == value }
    if control.kind == "checkbox" and control.value == value {
      control.is_checked = not control.is_checked
    }
  }
}

// Picks an item of a menu, or clicks a checkbox or a radio button, by the words that a person sees.
pub fn Tab.pick(edit self, name: Str, label: Str) {
  if @controls.first_where(each => each.name == name and each.kind == "select") is some(menu) {
    item = menu.options.first_where(each => each.label == label) else panic("no such item")
    return @enter(name, item.value)
  }

  box = @controls.first_where(each => {
    each.name == name and each.id is some(id) and @labels.get(id) == label
  }) else panic("no such label")

  @click(name, box.value)
}

// Returns the words of each box, radio button or item of a menu that's shown as chosen.
pub fn Tab.picked(self, name: Str) -> List<Text> {
  var labels = List<Text>()
  for control in @controls {
    if control.name != name { continue }
    if control.is_checked and control.id is some(id) { labels.push(@labels[id]) }
    labels += control.options.filter(item => item.value == control.value).map(item => item.label)
  }

  labels
}

// Says whether a number is off its control's steps, which stops a plain form from being sent.
pub fn Tab.holds_back(self) -> Bool {
  @controls.any(control => {
    control.has_steps and control.value.to_float() is some(number) and number != number.floor()
  })
}

// Returns what the browser sends when this button is pressed, or else the page's own.
pub fn Tab.submit(self, button: Str? = none) -> List<(Text, Text)> {
  expect button is none or @controls.any(each => each.kind == "button" and each.name == button)
  var pairs = List<(Text, Text)>()
  for control in @controls {
    name = control.name else continue
    is_sent = match control.kind {
      "checkbox" | "radio" => control.is_checked
      "select" => not control.options.is_empty()
      "button" => button == name
      else => true
    }

    if is_sent { pairs.push((name, with_crlf(control.value))) }
  }

  pairs
}

fn with_crlf(text: Str) -> Text {
  text.replace("\r\n", "\n").replace("\r", "\n").replace("\n", "\r\n")
}

test "the model loses and changes what a browser does" {
  tab = open("""
    <input name="line" value="a&#10;b"><input type="checkbox" name="box" value="on">
    <input type="number" name="number" value="1,5"><input type="date" name="date" value="0000-01-01">
    <select name="pick"><option value="a">A</option><option value="b">B</option></select>
    <textarea name="lines">\n\na&#13;b</textarea><button name="go" value="">Go</button>
    """)

  expect tab.submit()
    == [("line", "ab"), ("number", ""), ("date", ""), ("pick", "a"), ("lines", "\r\na\r\nb")]
}
