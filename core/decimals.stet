// Decimal numbers as text. A value is written as JSON writes a number, as in "-0.50" or "1e21".

import json

// A browser keeps a number in a 64-bit float, which has room for this many digits.
const float_digits = 15

pub fn is_decimal(text: Str) -> Bool { json.Number.of(text) is not none }

// Reads a number as someone might type it, which may have a plus, extra zeros or a bare point.
pub fn parse(typed: Str) -> Text? {
  sign = if typed.starts_with("-") { "-" } else { "" }
  unsigned = typed.strip_prefix("-") else typed.trim_prefix("+")
  if not (unsigned.trim_prefix(".").get(0) is some(first) and first.is_digit()) { return none }

  digits = unsigned[unsigned.skip(0, "0")..]
  zero = if digits.get(0) is some(next) and next.is_digit() { "" } else { "0" }
  tidy = "{sign}{zero}{digits}"
  if is_decimal(tidy) { tidy } else { none }
}

pub fn fits_a_float(text: Str) -> Bool {
  is_decimal(text) and text.size <= float_digits and not (text.has('e') or text.has('E'))
}

// Compares two decimals exactly, in time that grows only with their length. json.Number's `compare`
// gives up on a long exponent, and a visitor can type one of any length.
pub fn is_less(a: Str, b: Str) -> Bool {
  ours = parts_of(a)
  theirs = parts_of(b)
  if ours.sign != theirs.sign { return ours.sign < theirs.sign }
  match ours.sign {
    0 => false
    1 => is_nearer_zero(ours, theirs)
    else => is_nearer_zero(theirs, ours)
  }
}

type Sign = Int where -1 <= it <= 1

// The number `sign` × 0.`digits` × 10^(`exponent` + `shift`). `digits` has no zero at either end.
data Parts { sign: Sign, digits: Text, exponent: Exponent, shift: Int }
data Exponent { sign: Sign, digits: Str }

const sign_marks = ascii_set("+-")

fn parts_of(text: Str) -> Parts {
  (mantissa, power) = if text.has('e') { text.cut('e') } else { text.cut('E') }
  (whole, fraction) = mantissa.trim_prefix("-").cut('.')
  padded = whole + (fraction else "")
  digits = padded.trim_chars("0")
  exponent = power else "0"
  Parts {
    sign: if digits.is_empty() { 0 } else { sign_of(mantissa) },
    digits,
    exponent: Exponent { sign: sign_of(exponent), digits: exponent.trim_chars(sign_marks) },
    shift: whole.size - padded.skip(0, "0"),
  }
}

fn sign_of(number: Str) -> Sign {
  if number.starts_with("-") { -1 } else { 1 }
}

fn is_nearer_zero(a: Parts, b: Parts) -> Bool {
  // The two have the same order of magnitude if a's exponent is this much above b's.
  tie = i128(b.shift) - i128(a.shift)

  // This subtracts the exponents from the left. Another digit never brings the difference nearer
  // zero, so it can stop as soon as that's beyond a tie.
  var difference: i128 = 0
  for place in reverse 0..max(a.exponent.digits.size, b.exponent.digits.size) {
    if difference.abs() > tie.abs() { break }
    difference = difference * 10 + a.exponent.digit(place) - b.exponent.digit(place)
  }

  if difference == tie { a.digits < b.digits } else { difference < tie }
}

// Returns the digit that's worth 10^`place`, with the exponent's sign.
fn Exponent.digit(self, place: Size) -> Int {
  if place >= @digits.size { return 0 }
  @sign * (Int(@digits[@digits.size - 1 - place]) - '0')
}

test parse {
  "12.50" => "12.50"
  "1e-7"  => "1e-7"
  "+3"    => "3"
  "007.0" => "7.0"
  "000"   => "0"
  "-.5"   => "-0.5"
  ""      => none
  "-"     => none
  "."     => none
  "e5"    => none
  "-+1"   => none
  "1,5"   => none
  "1.2.3" => none
  "1 "    => none
  " 1"    => none
  "NaN"   => none
}
