// The rules in NOTES.md, tried on generated forms.

import url
import webform { BadSubmission, Value }
import ./browser
import ./outcomes { completed, untouched }
import ./samples { option_value, sample }

test "an untouched form decodes to the values that it was given" (seed: u64, scraps: List<Text>) {
  given = sample(seed, scraps)
  expect untouched(given.form, given.values) == given.values
  expect untouched(given.form, given.form.blank()) == given.form.blank()

  pairs = browser.open(given.form.render(given.values)).submit()
  body = url.build_query(pairs.map(((name, value)) => url.Param { name, value }))
  expect completed(given.form.decode_body(body)) == given.values
}

// A box that's unticked leaves its list, and one that's ticked joins the end.
fn toggled(list: read Value?, choice: Value) -> Value {
  some(:list(chosen)) = list else panic("the box is in a list of choices")
  :list(
    if chosen.has(choice) { chosen.filter(other => other != choice) } else { chosen + [choice] }
  )
}

test "what's entered in one field changes that value and no other" (seed: u64) {
  given = sample(seed)
  page = browser.open(given.form.render(given.values))
  for control in page.controls {
    name = control.name else continue
    path = name.trim_prefix("f.")
    var tab = copy page, expected = copy given.values
    if control.kind == "textarea" {
      tab.enter(name, "new\ntext")
      expect expected.set(path, :text("new\ntext"))
    } else if control.kind == "date" or control.kind == "number" {
      tab.enter(name, "")
      expect expected.set(path, :empty)
    } else if control.kind == "checkbox" and control.value == "true" {
      tab.click(name, "true")
      expect expected.set(path, :bool(not control.is_checked))
    } else if control.kind == "checkbox" {
      tab.click(name, control.value)
      expect expected.set(path, toggled(given.values.at(path), option_value(control.value)))
    } else {
      continue
    }

    expect completed(given.form.decode(tab.submit())) == expected
  }
}

type Damage = drop(u8) | repeat(u8) | replace(u8, Text) | copy_value(u8, u8) | suffix(u8, Suffix)
type Suffix = add | remove | unset | exact | order

fn damage(edit pairs: List<(Text, Text)>, change: Damage) {
  if pairs.is_empty() { return }
  count = pairs.size
  match change {
    :drop(at) => _ = pairs.remove(Int(at) % count)
    :repeat(at) => pairs.push(pairs[Int(at) % count])
    :replace(at, text) => pairs[Int(at) % count].1 = text
    :copy_value(to, from) => pairs[Int(to) % count].1 = pairs[Int(from) % count].1
    :suffix(at, word) => pairs.push(("{pairs[Int(at) % count].0}:{word}", pairs[0].1))
  }
}

test "a forged submission is refused, sent back or fits the form" (
  seed: u64,
  changes: List<Damage>,
) {
  given = sample(seed)
  honest = browser.open(given.form.render(given.values)).submit()
  var all_damaged = honest
  for change in changes {
    var once_damaged = honest
    damage(edit once_damaged, change)
    damage(edit all_damaged, change)
    for pairs in [once_damaged, all_damaged] {
      match given.form.decode(pairs) catch BadSubmission(_) { continue } {
        :complete(values) => expect untouched(given.form, values) == values
        :unfinished(again) => expect given.form.decode(browser.open(again.html).submit()) succeeds
      }
    }
  }
}
