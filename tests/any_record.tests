// Takes generated submissions to records and back.

import json { Json }
import webform { Field, FieldError, Form, Mismatch }
import ./outcomes { completed }

type Usd = Decimal(2)
type Quantity = Int where 1 <= it <= 99

data Sheet<T: Json + Owned> is Json { cells: List<T> }

fn sheet(take cell: Field, others: [Field] = []) -> Form {
  Form.new("f", [cell.repeated("Cells")] + others)
}

// Returns the pairs for a sheet that has these texts in its cells.
fn cells(texts: [Text]) -> List<(Text, Text)> {
  var pairs: List<(Text, Text)> = [("f.cells", "")]
  for at, text in texts { pairs.extend([("f.cells", "{at}"), ("f.cells.{at}", text)]) }
  pairs
}

fn numerals() -> List<Text> {
  var found = List<Text>()
  for whole in ["0", "-0", "3", "-3", "100", "18446744073709551615"] {
    for places in ["", ".0", ".000", ".5", ".50", ".001"] {
      for exponent in ["", "e0", "E+20", "e-1", "e999"] { found.push(whole + places + exponent) }
    }
  }

  found
}

fn check_blame<T: Json + Owned>(numeral: Text) {
  cell = Field.decimal("cells", "Cell")
  form = sheet(cell)
  _ = form.to_record<Sheet<T>>(completed(form.decode(cells([numeral])))) catch FieldError(error) {
    expect error.path == "cells.0"
    return
  }

  // The number doesn't hide a field that the record really lacks.
  longer = sheet(cell, [Field.decimal("total", "Total")])
  values = completed(longer.decode(cells([numeral]) + [("f.total", numeral)]))
  expect longer.to_record<Sheet<T>>(values) fails Mismatch { path: "total", reason: :not_in_record }
}

test "a number is taken or gets an error on its field, whatever its spelling and its type" {
  for numeral in numerals() {
    check_blame<Int>(numeral)
    check_blame<u16>(numeral)
    check_blame<u64>(numeral)
    check_blame<Quantity?>(numeral)
    check_blame<Usd>(numeral)
    check_blame<F64>(numeral)
    check_blame<json.Number>(numeral)
  }
}
