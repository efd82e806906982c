# webform
webform is a Stet package for sites that render their forms on the server. You describe a form once, with its fields, groups, repeating rows and rules. The package renders that as HTML controls, and turns what the browser submits back into nested values, or into a record of your own.

It picks each field's control, names it, labels it, links errors to it, and adds the hidden inputs that unticked boxes and empty lists need. If a visitor makes mistakes, it gives you a page that shows them all and keeps what was entered. It needs no script, and keeps nothing between requests.

It's proved that no submission gives you values that the form doesn't allow, and that a check lets none past a field's rules. The markup, its trip through a browser and all that's done with records are only tested. [What's proved](#whats-proved) and [What's only tested](#whats-only-tested) have the details.

## A first form
Make a project, and add the package to it. You can use any scope in place of `acme`.

```sh
stet new bakery tool empty
cd bakery
stet add PATH/TO/webform acme/webform
```

Stet then says that the package isn't trusted, as it does of any package whose Html has form controls. So write `trusted` at the end of its line in package.stet. Each method of `Form` is declared `uses nothing`, so it can't reach files or the network.

Put this in src/main.stet. It renders a blank form, and then handles three submissions.

```stet
import json { Json }
import markup
import acme/webform { BadSubmission, Field, FieldError, Form }

data Order is Json { name: Text, loaves: Int }

fn order_form() -> Form {
  Form.new("order", [
    Field.text("name", "Your name").required(),
    Field.integer("loaves", "Loaves").required().range(:int(1), :int(20)),
  ])
}

fn page(controls: Html) -> Html {
  "<meta charset='utf-8'>\n<form method='post'>\n{controls}<button>Order</button>\n</form>"
}

// Where this reports errors, a server would send the page back. That's `page(again.html)` after the
// check, or `page(form.render(values, [error]))` after the record.
fn post(form: Form, body: [u8]) {
  values = match form.check_body(body) {
    :complete(values) => values
    :unfinished(again) => return report(again.errors)
  }

  order = form.to_record<Order>(values) catch FieldError(error) { return report([error]) }
  Console.print("{order.name} ordered {order.loaves} loaves")
}

fn report(errors: [FieldError]) {
  for error in errors { Console.print("Mend {error.path}: {error.message}") }
}

fn main() {
  form = order_form()
  Console.print(page(form.render(form.blank())).text())

  post(form, "order.name=&order.loaves=30")
  post(form, "order.name=Ann&order.loaves=2")
  post(form, "order.name=Ann") catch BadSubmission(bad) { Console.print("400 Bad Request: {bad}") }
}
```

`stet run` prints this:

```text
<meta charset='utf-8'>
<form method='post'>
<div class="webform" id="order" tabindex="-1">
<div class="webform-field">
<label for="order.name">Your name (required)</label>
<input type="text" id="order.name" name="order.name" value="">
</div>
<div class="webform-field">
<label for="order.loaves">Loaves (required)</label>
<input type="number" id="order.loaves" name="order.loaves" value="" step="any">
</div>
</div>
<button>Order</button>
</form>
Mend name: Fill this in
Mend loaves: Enter 20 or less
Ann ordered 2 loaves
400 Bad Request: 'order.loaves' wasn't submitted
```

## Serving a form
1. Describe the form with `Form.new`. That's all that's needed to decode a submission, so you keep nothing from the call that rendered its page.
2. For a GET, call `form.render(values)`. The values can be `form.blank()`, or `form.values_of(record)` to edit something that you've saved. Put the result inside your own `<form>`, with your own submit button, and serve the page as UTF-8.
3. For a POST, call `form.check_body(body)`, or `form.check(pairs)` if your server has already split the body. There are three outcomes.
   - It gives `:complete(values)` if every entry can be read and no rule is broken. Read a value with `values.at("name")`, or make a record with `form.to_record<Order>(values)`.
   - It gives `:unfinished(again)` if there's a mistake, and whenever the visitor adds or removes a row. Respond with `again.html` inside your `<form>`. It holds all that was entered, and links to each mistake in the order of the page.
   - It fails with a `BadSubmission` if the form's page couldn't have sent that. Respond with 400.
4. To refuse the values for a reason of your own, render them with an error, as in `form.render(values, [FieldError { path: "loaves", message: "We've sold out" }])`.

To accept a half-finished draft, call `form.decode_body(body)` or `form.decode(pairs)` in place of the check. Like `render`, these enforce no rule. To check values that you already hold, call `form.check_values(values)`. It gives the errors that a check would, in the same order, and you can pass them to `render` along with your own.

demo/main.stet is a larger program, with rows and a style sheet. Build it with `stet build demo/main.stet -o tmp/demo`. Then `tmp/demo` prints the page, and `tmp/demo 'order.name=&order.pickup=&order.is_sliced=false&order.items='` prints the response to that POST.

### Fields
Each field takes a key and a label. This table gives its control and the value that it holds.

| Field | Control | Value |
|-|-|-|
| `Field.text`, `Field.multiline` | A text input, or a textarea | `:text`, or `:empty` if it was given that and left blank |
| `Field.integer`, `Field.decimal`, `Field.date` | A number or date input, or a text input for a value that those would lose | `:int`, `:decimal`, `:date` or `:empty` |
| `Field.checkbox` | A checkbox | `:bool` |
| `Field.choice` | Radio buttons for up to five options, or else a menu | An option's value, or `:empty` |
| `Field.choices` | Checkboxes | A `:list` of options' values. Those that stay ticked keep their order, and new ones follow in the page's order |
| `Field.group` | A fieldset | A `:group`, which `Value.of` builds |
| `field.repeated(label)` | Rows, with buttons to add and remove them | A `:list` |
| `field.hidden()` | A hidden input | The field's own |

For example, this is a list of one to ten items, which each have a loaf and a quantity:

```stet
item = Field.group("items", "Item", [
  Field.choice("loaf", "Loaf", [Option.text("rye", "Rye"), Option.text("spelt", "Spelt")]),
  Field.integer("quantity", "Quantity"),
])

items = item.repeated("Items", max_rows: 10).count(least: 1)
```

A path such as `items.0.quantity` names a field in `values.at`, `values.set` and a `FieldError`. In a form named "order", its control's name and id are `order.items.0.quantity`. Submitted names that don't start with `order.` are ignored, so the `<form>` can also hold your own CSRF token, password or file input.

### Rules
Add a rule to a field by calling one of these on it.

| Rule | For | Its errors |
|-|-|-|
| `.required()` | A field of one value. Text can't be blank, a number or date can't be empty, a choice can't be `:empty` or `""`, and a checkbox has to be ticked | "Fill this in", "Choose one", "Tick this box" |
| `.range(least, most)` | A whole number, a decimal or a date. Each bound is a value of the field's own kind, such as `:int(1)` or `:decimal("0.01")`. Decimals compare exactly | "Enter 1 or more", "Enter 20 or less", "Enter 2027-01-08 or later", "Enter 2027-12-31 or earlier" |
| `.length(least, most)` | Either kind of text, in Unicode code points. A line break counts as one | "Use 2 or more characters", "Use 3 or fewer characters" |
| `.count(least, most)` | The ticks in a list of choices | "Choose 2 or more", "Choose 3 or fewer" |
| `.count(least)` | The rows in a list, which starts with that many. Their most is `max_rows` | "Give 1 or more" |

Bounds are inclusive, and either can be left out, as in `.length(most: 80)`. A rule that comes before `repeated` applies in every row, and one that comes after it applies to the list. Each rule takes a `message` of your own. To translate the built-in messages and the package's other words, give `Form.new` a `Wording`.

### Records
You can keep a form's values, and state other rules, in a record that `is Json` and has the form's keys. `form.values_of(record)` gives its values. `form.to_record<Order>(values)` gives the record back, or fails with a `FieldError` for the first of its rules that's broken. Give each of those rules a message of its own, since the others are in English whatever the `Wording`. A field that may be `:empty`, such as a new row's hidden id, has to be optional in the record.

## Fine points
### Checks
A field gets one error at most. That's for an entry that can't be read, or else for `required`, or else for a bound. A list's own error doesn't hide those in its rows. A field with nothing at all in it breaks no range or length, but an empty list is held to its count. When a row is added or removed, a check gives just what decoding does, so rows can be removed below the least.

A required field's label or legend ends in " (required)". The markup has no `required`, `min`, `max` or `maxlength`, so no rule stops a browser from submitting, or cuts what's typed. Even 1.5 in a whole number is sent, and comes back with its error.

A browser can still hold back a form if a number or date input has something that it can't read at all, such as `1e` or a half-typed date. To avoid that, write `<form method="post" novalidate>`. The browser then sends that field as empty, as it always does for Add and Remove, so make it `required` if it mustn't be lost. To get just what was typed, use a `Field.text`.

### Starting rows
In `form.blank()`, each list starts with its least number of rows. That's the largest if it has several, and none if it has no least. Add adds one row, which alone takes the focus, and each list inside that row starts as it would in a blank form. This goes to any depth, for lists with or without buttons.

A starting row is an ordinary blank row. It shows no error until it's checked, it's decoded even if it's left blank, and its Remove button works. No other list is topped up: values that you give, and lists that a visitor has emptied, keep the rows that they have. A list of choices starts with no ticks.

### Limits on rows
A row that takes 20 bytes to send can take 10 KB to show again, so every list has a limit.
- The lists of a form that set no `max_rows` share one allowance of 1,000 rows. Each of their rows counts once, at any depth, with or without buttons. While it's used up, none of them has an Add button.
- A list that sets `max_rows` is held to that alone, even above 1,000. Its own rows don't count against the allowance, but those of lists inside it that set none do.
- The `max_rows` of nested lists multiply: 100 rows of 100 rows allow 10,000. Inside a list that sets none, a `max_rows` of 100 allows 100,000.
- Starting rows count like any others. A list has no Add button unless the allowance has room for the rows that start inside a new one, even if that list sets `max_rows`. Nested leasts multiply too, so one Add can bring many rows.

A description whose blank form would go over the allowance is a `BadForm`, which names the list where it runs out. Values with too many rows are a `Mismatch`. A submission that has too many, once its Add or Remove has been done, is a `BadSubmission`.

### A record's JSON
Each field's kind has to suit its type in the record, such as `Field.integer` for an `Int`. If it doesn't, as with `Field.text` for an `Int`, `to_record` can't tell your mistake from the visitor's. It fails with a `FieldError`, such as "must be a whole number", that they can't mend, even by typing 3. `render` reports that record's values as a `Mismatch`, so render one in a test.

An optional field that's `:empty` is none, even if the record's JSON says `null_is_none = false`.

A record's JSON may say `omits_defaults = true`, at any depth. Its page still shows those values, and a field that's cleared never goes back to its default. There are two omitted values that the package can't learn. For each, `render` fails with a `Mismatch` that names the field, and whose `reason` is `:missing`.
- The default of a `Str` or a `Literal`. Make it a `Text`.
- Any member that's left out of *handwritten* JSON, which is that of a type with its own `put_to`, or whose stand-in is a `json.Tree` or a `json.RawJson`. That's so even if it's a none, so write every member that the form has, with null for a none.

Nor can the package see the types inside handwritten JSON. There an empty field is always offered as null, and once one row has refused blank text, the same field in the others is offered null before it's offered `""`.

### Failures
`Form.new` fails with a `BadForm` if the description has one of these flaws.
- A key is malformed or repeated, a label or a button's wording is blank, or a group or a list is hidden.
- Two options can't be told apart, or one can't be submitted, as when its value has a line break.
- A rule is on a hidden field or a kind that it doesn't suit, a decimal bound isn't a decimal, or a least is above its most or its list's limit on rows. But a rule that can't be met for lack of options is accepted, since options may come from data that changes.
- The lists can't all have their least rows at once.

`render`, `check_values` and `to_record` fail with a `Mismatch`, which names a field, if what you give them doesn't fit the form.
- A value doesn't fit if it's missing, extra or of the wrong kind, if it isn't among the options or is chosen twice, or if it has too many rows. Nor does a null character, a line break in a `Field.text`, a malformed decimal, or `:empty` for a checkbox, a group or a list.
- For a current choice that's missing from the options, the `reason` is `:not_an_option(value)`. Add the option, or clear the choice with `values.set(mismatch.path, :empty)`, or `:list([])` for a list of choices.
- `render` also fails if an error has no field.
- `to_record` fails if the record lacks one of the form's fields, or needs one that the form lacks.

`decode`, `decode_body`, `check` and `check_body` fail with a `BadSubmission` if the request was forged, or the form has changed since its page was rendered.
- That's when a name is missing, repeated or unknown, there are too many rows, or more than one of the form's Add and Remove buttons was pressed.
- A body's text is also refused if it isn't UTF-8, so serve your page as that.
- The failure's text is safe to log. It's one line of under 2,000 bytes, with no control characters. Its `name` is just as it was sent.

### Known limits
- Optional text from a blank form is `""` in a record, and not none. So it gets past a rule that asks for "one of these", unless its type refuses blank text.
- A visitor can only undo a choice if it has an option for nothing, such as `Option { value: :empty, label: "None" }`.
- If two forms are in the same `<form>`, pressing one's Add or Remove completes the other. So don't save either until both are complete.
- A visitor can't mend a list without buttons that was saved below its least, since they have no way to add a row.
- If a record is a variant, a case that lacks one of the form's fields is a `Mismatch`, even if that field is blank.
- `i128` and `List<u8>` don't suit `Field.integer`, since their JSON is text.
- For blank rows of mixed handwritten kinds, the time that `to_record` takes can grow with the square of their number.

NOTES.md has the remaining rules, such as what's trimmed and how an error's link is worded.

## What's proved
These hold for every form, however its groups and rows are nested. A page is made in two steps. The package works out the *entries*, which are the rows to show and the text for each control, and then writes their markup. The proofs stop at the entries, and say nothing about the markup or what a browser sends for it.
- **Descriptions.** `Form.new` refuses a description exactly when it has one of the flaws listed for `BadForm`, and otherwise keeps it as it was given. So no form has two fields of a group with the same key, or two options of a field that are submitted as the same text.
- **Rendering.** `render` reports every value that doesn't fit the form, as listed for `Mismatch`, such as a choice that's missing from the options. If it's given no errors, it accepts all other values, including false, empty text and empty lists.
- **Reading back.** The entries for `render`'s page read back as the values that were given, with their groups, their rows and the order of each list of choices.
- **Starting rows.** In the values from `blank`, each list has exactly its least rows, and nothing is filled in or ticked. `render` accepts those values. The row that takes the focus after Add has entries that are blank in the same way. A description is only refused for its starting rows if no values could keep both its rules and the allowance.
- **Add.** When a page comes back after Add, the entries that it already had still hold the values that were sent, provided that they can all be read.
- **One row at a time.** The entries of a page that's sent back have at most one row added or removed, with the rows inside it, whatever was submitted.
- **Forged values.** Whatever is submitted, the values from `decode` and `check` fit the form.
- **Limits on rows.** Those values keep to each `max_rows` and to the allowance. So do the entries of any page that's sent back, counting a new row and those that start inside it.
- **Each value's source.** Each value from `decode` is what was sent under its own field's name. No two fields or rows share a name, even if a script chose the rows' keys.
- **Order.** `decode` gives rows in the order that their keys were sent. In a list of choices, those that are still ticked come first, in the order that the hidden inputs say they had, and the others follow as they were sent.
- **Honest submissions.** `decode` completes exactly when every field is there, none is repeated or unknown, each has a value that fits, there aren't too many rows, and no row's button was pressed.
- **Checked values.** `check_values` fails for just the values that `render` can't show. For the rest, it gives no error exactly when no rule is broken, in any row or at any depth.
- **Checked submissions.** `check` completes exactly when `decode` does and its values break no rule, and it gives those same values.
- **Mistakes.** If all that's wrong is a typo or a broken rule, the submission is never refused. `check` gives its page one error for each field whose entry can't be read or breaks a rule, in order, and none for any other. Both are proved only when no row's button was pressed.
- **Bodies.** Once a body has been split into pairs, `decode_body` gives what `decode` does for them, and `check_body` what `check` does.
- No index or sum in the package's own code can fail.

## What's checked at run time
Seven panics for the package's own bugs, and the stack's depth, are checked at run time, and the proofs are about calls that return. The depth follows the description and the record's type, whatever is submitted. Stet's `Html` type does the escaping.

## What's only tested
The rest is tested by examples, and most of it on generated forms too. That means all of the following.
- The trip from the entries through markup and a browser to the submitted pairs, including the names and hidden inputs on the page. So it's only tested that an untouched page gives its values back, and that an edit changes one value.
- What a page holds when it's sent back for a typo, a broken rule or a row's button. That includes that a typo loses nothing else that was entered, that Add gives one row and keeps a typo, all that Remove does, and where the focus goes. tests/visits.tests follows whole visits beside a plain model.
- Which lists have an Add button, and that pressing a page's own Add or Remove is never refused, even if there's a typo, while pressing two always is.
- That each control has its own label, that `render` accepts an error for any field and links it there, what each link says, and which path and reason a failure names.
- That each error from a check has the right path and message, the word after a required label, and that `check_values` gives the same errors as `check`.
- That `check` refuses what `decode` does, and gives the same page for a row's button.
- That `Field.text`, `repeated`, `range` and the like describe what they're asked to.
- How `decode_body` splits a body, `values.at` and `values.set`, and a refusal's text.
- All that's said of records, including omitted defaults, refused nulls, and that one row never gets another refused.
- The helpers that the claims share with the code. They say what a key or a decimal is, which options can be submitted and as what text, how a typed decimal and line breaks are tidied, and which of two decimals is the smaller.

The tests use a model of a browser that follows the HTML standard (tests/browser.tests). No real browser has been tried.

## Working on the package
webform.stet has all that callers can use, and the main claims. The code behind it is in core/, and the part for records is in core/records/. Nothing in core/claims/ is ever run. It has the claims' terms and lemmas, and its proved.stet has the laws about several calls. The tests are in tests/, filed by subject, and test/readme.sh runs the first form above from another project.

A change has to pass `stet prove --thorough`, and then `stet test --thorough --scripts`.
