// Each is above those on the lines before it, and equal to those beside it.
const ascending: List<Text> = [
  "-1e999999999999999999999",
  "-100.00000000000000000001",
  "-100 -1e2 -100.00",
  "-1e-999999999999999999999",
  "0 -0 0.00 0e999999999999999999999 -0e-5",
  "1e-999999999999999999999 10e-1000000000000000000000",
  "1e-400",
  "0.01 0.010 1e-2 10E-3 0.0001e+2",
  "9.5",
  "10 10.0 1e1 1e00000000000000000000000000000000000000000001",
  "100 1e2 100.00 100e-0",
  "100.00000000000000000001",
  "1e999999999999999999999 0.1e1000000000000000000000",
  "2e999999999999999999999",
  "1e99999999999999999999999999999999999999999999999999",
]

test "decimals compare by value, however they're spelled" {
  for i, ours in ascending {
    for j, theirs in ascending {
      for a in ours.words() {
        for b in theirs.words() { expect is_less(a, b) == (i < j) }
      }
    }
  }
}

test "decimals compare as JSON's numbers do, even with both exponents moved far out" {
  offset = each<i128>(0, 1000000000000000000000000000000, -1000000000000000000000000000000)
  var numbers = List<(json.Number, Text)>()
  for digits in "0 0.0 0.001 0.1 0.10 0.99 1 1.01 9 10 10.1 101 1000000000000".words() {
    for mantissa in ["{digits}", "-{digits}"] {
      for exponent in [-13, -12, -3, -1, 0, 1, 2, 9, 10, 12] {
        near = json.Number.of("{mantissa}e{exponent}") else panic("a number")
        numbers.push((near, "{mantissa}e{offset + exponent}"))
      }
    }
  }

  for (near_a, far_a) in numbers {
    for (near_b, far_b) in numbers {
      expect is_less(far_a, far_b) == (near_a.compare(near_b) == -1)
    }
  }
}

test "an exponent may have a million digits" {
  nines = "9".repeat(1_000_000)
  expect is_less("100", "1e{nines}") and is_less("1e{nines}", "2e{nines}")
}
