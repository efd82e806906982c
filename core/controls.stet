// Picks the HTML controls for one field, and labels them.

import markup
import time
import ./decimals
import ./entry { Entry, ticked, unticked, with_line_feeds }
import ./field { Line, Single }
import ./option { Option }
import ./wording { Wording }

// A choice with more options than this gets a menu.
const max_radio_buttons = 5

// `name` is the field's id too. The ids and names of its other parts add a colon and a word, and
// can't clash with another field's, since no key has a colon. `suffix` follows the label.
pub data Control { name: Text, label: Str, suffix: Str, hint: Str, messages: List<Text> }

pub fn Control.single(self, kind: Single, entry: Entry, wording: Wording) -> Html {
  match kind {
    :line(line) => @labeled([@line(line, entry.text), @text_companions(kind, entry)])
    :multiline => @labeled([@textarea(entry.text), @text_companions(kind, entry)])
    :integer => @labeled([@number(entry.text, has_places: false)])
    :decimal => @labeled([@number(entry.text, has_places: true)])
    :date => @labeled([@date(entry.text)])
    :checkbox => @checkbox(entry.text == ticked)
    :choice(options) if options.size <= max_radio_buttons => @radio_buttons(options, entry.text)
    :choice(options) => @labeled([@menu(options, entry.text, wording)])
  }
}

// A hidden input can't be linked to, so its errors get an element of their own.
pub fn Control.unseen(self, kind: Single, entry: Entry) -> Html {
  // Nobody can clear a hidden choice, so a withdrawn option would be sent back forever.
  is_withdrawn = kind is :choice(options) and options.all(option => option.code() != entry.text)
  text: Str = if is_withdrawn { "" } else { entry.text }
  inputs: Html = "{hidden(@name, text)}{@text_companions(kind, entry)}"
  if @messages.is_empty() { return inputs }
  "<div class=\"webform-field\" id=\"{@name}\" tabindex=\"-1\">\n{@notes()}{inputs}</div>\n"
}

// The companion says that the list was on the page, even if nothing is ticked.
pub fn Control.checkboxes(self, options: [Option], chosen: Set<Text>) -> Html {
  var boxes: List<Html> = [hidden(@name, "")]
  for index, option in options {
    boxes.push(@option("checkbox", index, option, is_chosen: chosen.has(option.code())))
  }

  // A browser sends the boxes in the order of the page, and doesn't say which are newly ticked. So
  // these say what was chosen already, and in what order.
  for code in chosen { boxes.push(hidden("{@name}:order", code)) }

  @fieldset(boxes)
}

// The list has a companion, as a list of choices does.
pub fn Control.rows(self, rows: [Html], add_button: Html) -> Html {
  @fieldset([hidden(@name, ""), "{rows}", add_button])
}

// Each row sends its key under the list's name. So a row counts even if it has no controls, and one
// that a script removes leaves no gap.
pub fn Control.row(self, index: Int, contents: [Html], has_focus: Bool) -> Html {
  """
    <div class="webform-row" tabindex="-1" autofocus={has_focus}>
    {hidden(@name, "{index}")}{contents}</div>\n
    """
}

// A row can be added or removed while other fields are still wrong.
pub fn row_button(name: Str, words: Str, has_focus: Bool = false) -> Html {
  "<button type=\"submit\" name=\"{name}\" value=\"\" formnovalidate autofocus={has_focus}>{words}</button>\n"
}

// The tabindex lets an error's link move the focus here.
pub fn Control.fieldset(self, contents: [Html]) -> Html {
  """
    <fieldset class="webform-field" id="{@name}" tabindex="-1" aria-describedby="{@described_by()}">
    <legend>{@label}{@suffix}</legend>
    {@notes()}{contents}</fieldset>\n
    """
}

fn Control.labeled(self, contents: [Html]) -> Html {
  """
    <div class="webform-field">
    <label for="{@name}">{@label}{@suffix}</label>
    {@notes()}{contents}</div>\n
    """
}

// It's always type="text", since a browser trims an "email" or a "url", and may refuse to send it.
fn Control.line(self, line: Line, text: Str) -> Html {
  keyboard: Str? = if line.keyboard is :text { none } else { line.keyboard.name }
  """
    <input type="text" id="{@name}" name="{@name}" value="{text}" inputmode="{keyboard}" autocomplete="{line.autocomplete}" aria-describedby="{@described_by()}" aria-invalid="{@invalid()}">\n
    """
}

// A number input empties or rounds what it can't hold, so that goes in a text input. With any other
// step, a browser would refuse to send 1.5.
fn Control.number(self, text: Str, has_places: Bool) -> Html {
  fits = decimals.fits_a_float(text) and (has_places or not text.has('.'))
  if not (text.is_empty() or fits) { return @line(Line {}, text) }
  """
    <input type="number" id="{@name}" name="{@name}" value="{text}" step="any" aria-describedby="{@described_by()}" aria-invalid="{@invalid()}">\n
    """
}

// A date input empties what it can't hold too, and it has no year 0.
fn Control.date(self, text: Str) -> Html {
  fits = time.Date.parse(text) is some(date) and date.year >= 1
  if not (text.is_empty() or fits) { return @line(Line {}, text) }
  """
    <input type="date" id="{@name}" name="{@name}" value="{text}" aria-describedby="{@described_by()}" aria-invalid="{@invalid()}">\n
    """
}

// A browser drops a line break that comes right after the tag, so this adds one for it to drop.
fn Control.textarea(self, text: Str) -> Html {
  """
    <textarea id="{@name}" name="{@name}" rows="5" aria-describedby="{@described_by()}" aria-invalid="{@invalid()}">
    {with_line_feeds(text)}</textarea>\n
    """
}

// A box that isn't ticked sends nothing, so its companion answers for it.
fn Control.checkbox(self, is_ticked: Bool) -> Html {
  """
    <div class="webform-field">
    {hidden(@name, unticked)}<input type="checkbox" id="{@name}" name="{@name}" value="{ticked}" checked={is_ticked} aria-describedby="{@described_by()}" aria-invalid="{@invalid()}">
    <label for="{@name}">{@label}{@suffix}</label>
    {@notes()}</div>\n
    """
}

// Radio buttons send nothing until one is chosen, so they need a companion too.
fn Control.radio_buttons(self, options: [Option], chosen: Str) -> Html {
  var buttons: List<Html> = [hidden(@name, "")]
  for index, option in options {
    buttons.push(@option("radio", index, option, is_chosen: option.code() == chosen))
  }

  @fieldset(buttons)
}

fn Control.option(self, kind: Str, index: Int, option: Option, is_chosen: Bool) -> Html {
  id = "{@name}:{index}"
  """
    <div class="webform-option">
    <input type="{kind}" id="{id}" name="{@name}" value="{option.code()}" checked={is_chosen}>
    <label for="{id}">{option.label}</label>
    </div>\n
    """
}

fn Control.menu(self, options: [Option], chosen: Str, wording: Wording) -> Html {
  var items = List<Html>()

  // Without this, the browser would choose the first option.
  if options.all(option => option.code() != chosen) {
    items.push(menu_item("", wording.nothing_chosen, is_chosen: true))
  }

  for option in options {
    items.push(menu_item(option.code(), option.label, is_chosen: option.code() == chosen))
  }

  """
    <select id="{@name}" name="{@name}" aria-describedby="{@described_by()}" aria-invalid="{@invalid()}">
    {items}</select>\n
    """
}

fn menu_item(code: Str, label: Str, is_chosen: Bool) -> Html {
  "<option value=\"{code}\" selected={is_chosen}>{label}</option>\n"
}

// Carries what a text control can't hold by itself: that there's no value, or which kinds of
// line break it has. A browser sends them all as CR LF, even from a hidden input.
fn Control.text_companions(self, kind: Single, entry: Entry) -> Html {
  if entry.is_unset { return hidden("{@name}:unset", "") }
  if kind is :multiline and entry.text.has('\r') {
    return hidden("{@name}:exact", entry.text.percent_encode())
  }

  ""
}

fn Control.notes(self) -> List<Html> {
  var notes = List<Html>()
  if not @hint.is_empty() {
    notes.push("<p class=\"webform-hint\" id=\"{@name}:hint\">{@hint}</p>\n")
  }

  if not @messages.is_empty() {
    lines = @messages.map(paragraph)
    notes.push("<div class=\"webform-error\" id=\"{@name}:error\">{lines}</div>\n")
  }

  notes
}

// The ids of the notes, which a screen reader reads out with the label.
fn Control.described_by(self) -> Text? {
  var ids = List<Text>()
  if not @hint.is_empty() { ids.push("{@name}:hint") }
  if not @messages.is_empty() { ids.push("{@name}:error") }
  if ids.is_empty() { none } else { ids.join(" ") }
}

fn Control.invalid(self) -> Str? {
  if @messages.is_empty() { none } else { "true" }
}

fn paragraph(text: Text) -> Html { "<p>{text}</p>" }

fn hidden(name: Str, value: Str) -> Html {
  "<input type=\"hidden\" name=\"{name}\" value=\"{value}\">\n"
}
