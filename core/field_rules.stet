// What a field asks of its value beyond its kind. Only a check enforces these.

import ./decimals
import ./value { Value }

// A rule whose `message` is blank gets one from the form's Wording.
pub data FieldRules { required: Required? = none, bounds: List<Bound> = [] }

pub data Required { message: Text }
pub data Bound { measure: Measure, side: Side, limit: Value, message: Text }
pub type Side = least | most

// What a bound applies to: a value itself, the characters of a text, or the ticks or rows of a
// list.
pub type Measure = value | length | count

pub fn FieldRules.is_empty(self) -> Bool { @required is none and @bounds.is_empty() }

pub fn FieldRules.add_bounds(
  edit self,
  measure: Measure,
  least: Value?,
  most: Value?,
  message: Str,
) {
  if least is some(limit) {
    @bounds.push(Bound { measure, side: :least, limit, message })
  }

  if most is some(limit) { @bounds.push(Bound { measure, side: :most, limit, message }) }
}

pub fn FieldRules.has_least_above_most(self) -> Bool {
  @bounds.any(most => {
    most.side is :most
      and @bounds.any(least => least.side is :least and is_less(most.limit, least.limit))
  })
}

// `amount` is in the bound's measure. No bound excludes `:empty`.
pub fn Bound.excludes(self, amount: Value) -> Bool {
  match @side {
    :least => is_less(amount, @limit)
    :most => is_less(@limit, amount)
  }
}

fn is_less(a: Value, b: Value) -> Bool {
  match (a, b) {
    (:int(ours), :int(theirs)) => ours < theirs
    (:decimal(ours), :decimal(theirs)) => decimals.is_less(ours, theirs)
    (:date(ours), :date(theirs)) => ours < theirs
    else => false
  }
}
