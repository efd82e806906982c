// The rules in NOTES.md, tried on generated forms.

import url
import webform { BadSubmission, Mismatch, Reason, Value }
import ./audit
import ./browser
import ./outcomes { completed, unfinished, untouched }
import ./rulebook { Rulebook }
import ./samples { Shape, crowded_sample, places, ruled_sample, sample }

test "an untouched form decodes to the values that it was given" (seed: u64, scraps: List<Text>) {
  given = sample(seed, scraps)
  expect untouched(given.form, given.values) == given.values
  expect given.form.blank() == given.shape.blank()
  expect untouched(given.form, given.form.blank()) == given.form.blank()

  pairs = browser.open(given.form.render(given.values)).submit()
  body = url.build_query(pairs.map(((name, value)) => url.Param { name, value }))
  expect completed(given.form.decode_body(body)) == given.values
}

// Values that a field can't show, each with the reason.
fn misfits(shape: Shape) -> List<(Value, Reason)> {
  stranger = Value.int(99)
  match shape {
    :line => [(:text("a\nb"), :altered_by_browser), (stranger, :wrong_kind)]
    :multiline => [(:text("a\0"), :altered_by_browser), (stranger, :wrong_kind)]
    :integer | :date => [(:text(""), :wrong_kind)]
    :decimal => [(:decimal(".5"), :not_a_decimal), (stranger, :wrong_kind)]
    :checkbox | :group(_) => [(:empty, :wrong_kind)]
    :choice(_) if shape.may_be_empty() => [(stranger, :not_an_option(stranger))]
    :choice(_) => [(stranger, :not_an_option(stranger)), (:empty, :not_an_option(:empty))]
    :choices(options) if options.first() is some(first) => [
      (:list([first.value, stranger]), :not_an_option(stranger)),
      (:list([first.value, first.value]), :chosen_twice(first.value)),
    ]
    :choices(_) => [(:list([:empty]), :not_an_option(:empty))]
    :hidden(inner) => misfits(inner)
    :rows(inner, limits) if limits.max_rows is some(most) => [
      (:list(List.filled(most + 1, inner.blank())), :too_many_rows),
    ]
    :rows(_, _) => [(:empty, :wrong_kind)]
  }
}

test "a value that a field can't show is reported, wherever it is" (seed: u64) {
  given = sample(seed)
  for place in places(given.shape, given.values) {
    for (misfit, reason) in misfits(place.shape) {
      var values = copy given.values
      expect values.set(place.path, misfit)
      expect given.form.render(values) fails Mismatch { path: place.path, reason }
      expect given.form.check_values(values) fails Mismatch { path: place.path, reason }
    }
  }
}

test "values that go over the allowance are reported, however their lists are nested" (seed: u64) {
  given = crowded_sample(seed, spare: -1)
  expect given.form.render(given.values) fails Mismatch { .. }
  _ = given.form.render(given.values) catch mismatch {
    expect given.form.check_values(given.values) fails mismatch
  }
}

type Damage = drop(u8) | repeat(u8) | replace(u8, Text) | copy_value(u8, u8) | suffix(u8, Suffix)
type Suffix = add | remove | unset | exact | order

fn damage(edit pairs: List<(Text, Text)>, change: Damage) {
  if pairs.is_empty() { return }
  count = pairs.size
  match change {
    :drop(at) => _ = pairs.remove(Int(at) % count)
    :repeat(at) => pairs.push(pairs[Int(at) % count])
    :replace(at, text) => pairs[Int(at) % count].1 = text
    :copy_value(to, from) => pairs[Int(to) % count].1 = pairs[Int(from) % count].1
    :suffix(at, word) => pairs.push(("{pairs[Int(at) % count].0}:{word}", pairs[0].1))
  }
}

test "a forged submission is refused, sent back or fits the form" (
  seed: u64,
  changes: List<Damage>,
) {
  given = sample(seed)
  honest = browser.open(given.form.render(given.values)).submit()
  var all_damaged = honest
  for change in changes {
    var once_damaged = honest
    damage(edit once_damaged, change)
    damage(edit all_damaged, change)
    for pairs in [once_damaged, all_damaged] {
      match given.form.decode(pairs) catch BadSubmission(_) { continue } {
        :complete(values) => expect untouched(given.form, values) == values
        :unfinished(again) => {
          audit.check(again.html)
          expect given.form.decode(browser.open(again.html).submit()) succeeds
        }
      }
    }
  }
}

test "a check refuses the same forgeries as decoding, and lets none past a rule" (
  seed: u64,
  rules: Rulebook,
  changes: List<Damage>,
) {
  given = ruled_sample(seed, rules)
  honest = browser.open(given.form.render(given.values)).submit()
  for change in changes {
    var pairs = copy honest
    damage(edit pairs, change)
    decoded = given.form.decode(pairs) catch refusal {
      expect given.form.check(pairs) fails refusal
      continue
    }

    checked = given.form.check(pairs)
    match decoded {
      :complete(values) if given.form.check_values(values).is_empty() =>
        expect completed(checked) == values
      :complete(values) => expect unfinished(checked).errors == given.form.check_values(values)
      :unfinished(again) => {
        errors = unfinished(checked).errors
        expect again.errors.all(error => errors.has(error))
      }
    }
  }
}
