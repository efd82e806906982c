// Reads generated pages as an accessibility checker would.

import html { Tag }
import markup
import webform { FieldError }
import ./browser
import ./outcomes { unfinished }
import ./samples { hostile, places, row_labels, sample }

// `text` is the text in an element and in its children.
data Element { tag: Tag, text: Text = "" }

fn elements_of(page: Html) -> List<Element> {
  var elements = List<Element>(), open = List<Int>()
  for token in html.tokens(page.text()) {
    match token {
      :start(tag) => {
        elements.push(Element { tag })
        if not html.is_void(tag.name) { open.push(elements.size - 1) }
      }
      :end(name) => expect open.pop() is some(at) and elements[at].tag.name == name
      :text(text) => for at in open.last_items(2) { elements[at].text.add(text) }
      :comment(_) => panic("a page has no comments")
    }
  }

  expect open.is_empty()
  elements
}

pub fn check(page: Html) { _ = audit(elements_of(page)) }

// Returns the words of each link in a page's summary, or of just those that lead to `href`.
pub fn links_in(page: Html, href: Str? = none) -> List<Text> {
  elements = elements_of(page)
  _ = audit(elements)
  elements
    .filter(
      element => element.tag.name == "a" and (href is none or element.tag.get("href") == href)
    )
    .map(link => link.text)
}

// Each of these would make a browser hold back a form or a value. The model doesn't know them.
const obstacles: List<Text> = [
  "required", "min", "max", "minlength", "maxlength", "pattern", "disabled", "form",
]

// Returns each element that has an id, having checked the rules that hold for any page.
fn audit(elements: [Element]) -> Map<Text, Element> {
  var by_id = Map<Text, Element>(), labels = Map<Text, Int>()
  for element in elements {
    expect element.tag.name != "b"
    if element.tag.name is "label" | "legend" | "button" | "option" {
      expect not element.text.is_blank()
    }

    expect obstacles.all(name => element.tag.get(name) is none)

    // Without this, a browser refuses to submit a number that has places.
    if element.tag.get("type") == "number" { expect element.tag.get("step") == "any" }
    if element.tag.name == "button" and element.tag.get("name") is not none {
      expect element.tag.get("formnovalidate") is not none
    }

    if element.tag.get("for") is some(id) { labels.increment(id) }
    id = element.tag.get("id") else continue
    expect not by_id.has(id)
    by_id[id] = element
  }

  for at, element in elements {
    tag = element.tag
    if tag.name is "input" | "select" | "textarea" and tag.get("type") != "hidden" {
      expect tag.get("id") is some(id) and labels.get(id) == 1
    }

    if tag.name == "fieldset" { expect elements[at + 1].tag.name == "legend" }
    for id in (tag.get("aria-describedby") else "").words() { expect by_id.has(id) }
    if tag.get("for") is some(id) { expect by_id.has(id) }
    if tag.get("href") is some(link) { expect by_id.has(link.trim_prefix("#")) }
  }

  by_id
}

test "every control has a label, and every error links to its field" (
  seed: u64,
  scraps: List<Text>,
) {
  given = sample(seed, scraps)
  check(given.form.render(given.values))

  errors = places(given.shape, given.values)
    .map(place => FieldError { path: place.path, message: "[{place.path}]{hostile}" })
  elements = elements_of(given.form.render(given.values, errors.reversed()))
  by_id = audit(elements)
  links = elements.filter(element => element.tag.name == "a")
  expect links.size == errors.size
  for at, error in errors {
    id = if error.path == "" { "f" } else { "f.{error.path}" }
    expect links[at].text.ends_with(error.message) and links[at].tag.get("href") == "#{id}"

    // The link leads to the field's own control, or else to something that can take the focus.
    target = by_id.get(id) else panic("no target")
    expect target.tag.get("name") == id or target.tag.get("tabindex") == "-1"
    if error.path == "" { continue }

    expect by_id.get("{id}:error")?.text == error.message
    expect target.tag.name == "div"
      or (target.tag.get("aria-describedby") else "").words().has("{id}:error")
  }
}

test "each field has its own label, and each row's button names its row" (seed: u64) {
  given = sample(seed)
  elements = elements_of(given.form.render(given.values))
  for place in places(given.shape, given.values)[1..] {
    id = "f.{place.path}"
    if elements.first_where(each => each.tag.get("name") == "{id}:remove") is some(button) {
      expect button.text == "Remove {place.label} {hostile}"
    }

    if place.shape is :hidden(_) { continue }
    at = elements.find_where(each => each.tag.get("id") == id) else panic("no control")
    if elements[at].tag.name == "fieldset" {
      expect elements[at + 1].text == place.label
    } else {
      expect elements.first_where(each => each.tag.get("for") == id)?.text == place.label
    }
  }
}

test "a page that's sent back links to each mistake" (seed: u64) {
  given = sample(seed)
  var tab = browser.open(given.form.render(given.values))
  names = tab.controls
    .filter(control => control.kind is "number" | "date")
    .filter_map(control => control.name)
  if names.is_empty() { return }
  for name in names { tab.enter(name, hostile) }

  elements = elements_of(unfinished(given.form.decode(tab.submit())).html)
  _ = audit(elements)
  expect elements.filter_map(element => element.tag.get("href")).join("") == "#{names.join("#")}"
}

test "an error's link names its field, and each group and row around it" (seed: u64) {
  given = sample(seed)
  all = places(given.shape, given.values)[1..]
  errors = all.map(place => FieldError { path: place.path, message: "Wrong" })
  links = elements_of(given.form.render(given.values, errors)).filter(each => each.tag.name == "a")

  var alike = List<Text>()
  for group in places(given.shape, given.values) {
    :group(shapes) = group.shape else continue
    labels = row_labels(shapes)
    for key, label in labels {
      if labels.any((other_key, other) => other_key != key and other == label) {
        alike.push("{group.path}.{key}".trim_prefix("."))
      }
    }
  }

  // A list is named by its row's label, and not its own, unless it's a row itself, or another list
  // in its group has that label for its rows too.
  lists = all.filter(place => place.shape is :rows(_, _)).map(place => place.path)
  named = all.filter(place => {
    (parent, step) = place.path.cut_last('.')
    not lists.has(place.path) or (step is not none and lists.has(parent)) or alike.has(place.path)
  })

  for at, place in all {
    around = named.filter(outer => place.path.starts_with("{outer.path}."))
    expect links[at].text == "{around.map(outer => "{outer.label}, ").join("")}{place.label}: Wrong"
  }
}

test "no two links read alike, if the fields of each group have different labels" (seed: u64) {
  given = sample(seed)
  errors = places(given.shape, given.values)
    .map(place => FieldError { path: place.path, message: "Wrong" })
  links = elements_of(given.form.render(given.values, errors)).filter(each => each.tag.name == "a")
  expect Set.of(links.map(link => link.text)).size == errors.size
}
