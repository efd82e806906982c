// Takes records to a page and back, inside each kind of type that can hold one.

import format { Flat }
import json { Json }
import time
import webform { Field, FieldError, Form, Option, Value }
import ../outcomes { untouched }
import ./shared { Email, Usd }

data Holder<T: Json + Owned> is Json { held: T }

type Tagged<T: Json + Owned> = nothing | other(Holder<Int>) | it(T)
Tagged<T: Json + Owned> is Json { tag = :member("type") }

type Untagged<T: Json + Owned> = number(json.QuotedInt) | many(List<T>) | it(T)
Untagged<T: Json + Owned> is Json { tag = :untagged }

type Named<T: Json + Owned> = it(T) | both(T, T)
Named<T: Json + Owned> is Json

type Wrapped<T: Json + Owned + Copy> { inner: T }

Wrapped<T: Json + Owned + Copy> is StandIn {
  fn stand_in(self) -> T { @inner }
  fn from_stand_in(take inner: T) -> Wrapped<T>? { Wrapped { inner } }
}

// Returns the values that a page shows for `held`, having checked that it comes back.
fn shown<T: Json + Owned + Equal>(take field: Field, take held: T) -> Value {
  form = Form.new("f", [field])
  record = Holder { held }
  values = form.values_of(record)
  expect form.to_record<Holder<T>>(untouched(form, values)) == record
  values
}

// Does that for a record, and checks that it also comes back from inside each kind of type.
fn shown_everywhere<T: Json + Owned + Copy + Equal>(fields: List<Field>, record: T) -> Value {
  group = Field.group("held", "Held", fields)
  rows = group.repeated("Rows")
  tagged = Field.group("held", "Held", fields + [Field.text("type", "Type")])
  named = Field.group("held", "Held", [Field.group("it", "It", fields)])
  both = Field.group("held", "Held", [Field.group("both", "One", fields).repeated("Both")])

  _ = shown<T?>(group, record)
  _ = shown(group, Box.of(record))
  _ = shown(group, Frozen.of(record))
  _ = shown(group, json.AsText(record))
  _ = shown(group, Wrapped { inner: record })
  _ = shown(group, Holder { held: Flat(record) })
  _ = shown(group, Untagged.it(record))
  _ = shown(rows, Untagged<T>.many([record]))
  _ = shown<List<T>>(rows, [record, record])
  _ = shown<[T; 2]>(rows, [record, record])
  _ = shown(rows, (record, Box.of(record)))
  _ = shown<List<List<T>>>(rows.repeated("Grid"), [[], [record]])
  _ = shown(tagged, Tagged.it(record))
  _ = shown(tagged, Holder { held: Flat(Tagged.it(record)) })
  _ = shown(named, Named.it(record))
  _ = shown(both, Named.both(record, record))
  _ = shown(named, Map<Text, T>.of_pairs([("it", record)]))
  shown(group, record)
}

type Tags = distinct List<Text>

type Speed = standard | next_day
Speed is Json { casing = :kebab }

table Plan | seats: Int {
  free     | 1
  team     | 10
}

Plan is Json {
  fn written_as(self) -> Int { @seats }
}

// It has a default of each kind that JSON can omit, and some that it can't.
data Defaults {
  text: Text = "UK",
  blank: Text = "",
  letter: Char = 'é',
  whole: Int = -1,
  large: u64 = 18446744073709551615,
  huge: i128 = 5,
  price: Usd = 1.50,
  float: F64 = 1e21,
  short: F32 = 0.1,
  is_off: Bool = false,
  is_on: Bool = true,
  speed: Speed = :next_day,
  plan: Plan = :team,
  day: time.Date = time.Date { year: 2027, month: 1, day: 8 },
  moment: Moment = Moment.from_ms(1500),
  seconds: time.Seconds = 1.5s,
  millis: time.Milliseconds = 2s,
  maybe: Int? = 5,
  list: List<Int> = [],
  full: List<Int> = [7],
  tags: Tags = Tags([]),
  set: Set<Speed> = Set(),
  map: Map<Text, Int> = Map(),
  pairs: Map<Int, Int> = Map(),
  bytes: List<u8> = [],
  ascii: List<Ascii> = [],
}

Defaults is Json {
  omits_defaults = true
  text as "renamed"
}

// Each field, with what it has to show for its default.
fn defaults() -> List<(Field, Value)> {
  speeds: List<Option> = [Option.text("standard", "Standard"), Option.text("next-day", "Next day")]
  plans: List<Option> = [Option.int(1, "Free"), Option.int(10, "Team")]
  [
    (Field.text("renamed", "A"), :text("UK")),
    (Field.multiline("blank", "A"), :text("")),
    (Field.text("letter", "A").hidden(), :text("é")),
    (Field.integer("whole", "A"), :int(-1)),
    (Field.decimal("large", "A"), :decimal("18446744073709551615")),
    (Field.text("huge", "A"), :text("5")),
    (Field.decimal("price", "A"), :decimal("1.50")),
    (Field.decimal("float", "A"), :decimal("1e+21")),
    (Field.decimal("short", "A"), :decimal("0.1")),
    (Field.checkbox("is_off", "A"), :bool(false)),
    (Field.checkbox("is_on", "A"), :bool(true)),
    (Field.choice("speed", "A", speeds), :text("next-day")),
    (Field.choice("plan", "A", plans), :int(10)),
    (Field.text("day", "A"), :text("2027-01-08")),
    (Field.text("moment", "A"), :text("1970-01-01T00:00:01.500Z")),
    (Field.decimal("seconds", "A"), :decimal("1.5")),
    (Field.integer("millis", "A"), :int(2000)),
    (Field.integer("maybe", "A"), :int(5)),
    (Field.integer("list", "A").repeated("B"), :list([])),
    (Field.integer("full", "A").repeated("B"), :list([:int(7)])),
    (Field.text("tags", "A").repeated("B"), :list([])),
    (Field.choices("set", "A", speeds), :list([])),
    (Field.group("map", "A", []), Value.of([])),
    (Field.integer("pairs", "A").repeated("B").repeated("C"), :list([])),
    (Field.text("bytes", "A"), :text("")),
    (Field.text("ascii", "A"), :text("")),
  ]
}

test "a page shows each kind of default, wherever its record is" {
  values = shown_everywhere(defaults().map(row => row.0), Defaults {})
  expect values.at("held") is some(:group(members))
    and members.values() == defaults().map(row => row.1)
}

test "a record comes back, whichever of its members have their defaults" (
  whole: Int,
  is_off: Bool,
  is_on: Bool,
  speed: Speed,
  plan: Plan,
  maybe: Int?,
  is_empty: Bool,
) {
  list: List<Int> = if is_empty { [] } else { [7] }
  record = Defaults { whole, is_off, is_on, speed, plan, maybe, list, full: list }
  _ = shown_everywhere(defaults().map(row => row.0), record)
}

data Optionals {
  whole: Int?,
  price: Usd?,
  speed: Speed?,
  maybe: Int? = 5,
  needed: Int = 1,
  note: Text? = none,
  email: Email? = none,
}

Optionals is Json {
  null_is_none = false
  omits_defaults = true
}

fn optionals() -> List<Field> {
  [
    Field.integer("whole", "A"),
    Field.decimal("price", "A"),
    Field.text("speed", "A"),
    Field.integer("maybe", "A"),
    Field.integer("needed", "A"),
    Field.text("note", "A"),
    Field.text("email", "A"),
  ]
}

test "a record that refuses null comes back, whichever of its members are none" (
  whole: Int?,
  price: Usd?,
  speed: Speed?,
  maybe: Int?,
) {
  _ = shown_everywhere(optionals(), Optionals { whole, price, speed, maybe })
}

test "a record that refuses null takes a blank form as any other does" {
  form = Form.new("f", optionals())
  var values = form.blank()
  expect form.to_record<Optionals>(values) fails FieldError {
    path: "needed",
    message: "Fill this in",
  }

  expect values.set("needed", :int(1))
  expect form.to_record<Optionals>(values)
    == Optionals { whole: none, price: none, speed: none, maybe: none, note: "", email: none }
}
