// Decimal numbers as text. A value is written as JSON writes a number, as in "-0.50" or "1e21".

import json

// A browser keeps a number in a 64-bit float, which has room for this many digits.
const float_digits = 15

pub fn is_decimal(text: Str) -> Bool { json.Number.of(text) is not none }

// Reads a number as someone might type it, which may have a plus, extra zeros or a bare point.
pub fn parse(typed: Str) -> Text? {
  sign = if typed.starts_with("-") { "-" } else { "" }
  unsigned = typed.strip_prefix("-") else typed.trim_prefix("+")
  if not (unsigned.trim_prefix(".").get(0) is some(first) and first.is_digit()) { return none }

  digits = unsigned[unsigned.skip(0, "0")..]
  zero = if digits.get(0) is some(next) and next.is_digit() { "" } else { "0" }
  tidy = "{sign}{zero}{digits}"
  if is_decimal(tidy) { tidy } else { none }
}

pub fn fits_a_float(text: Str) -> Bool {
  is_decimal(text) and text.size <= float_digits and not (text.has('e') or text.has('E'))
}

test parse {
  "12.50" => "12.50"
  "1e-7"  => "1e-7"
  "+3"    => "3"
  "007.0" => "7.0"
  "000"   => "0"
  "-.5"   => "-0.5"
  ""      => none
  "-"     => none
  "."     => none
  "e5"    => none
  "-+1"   => none
  "1,5"   => none
  "1.2.3" => none
  "1 "    => none
  " 1"    => none
  "NaN"   => none
}
