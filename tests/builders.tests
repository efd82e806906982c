// Fields and values that the tests in several files are built from.

import time
import webform { Field, Value }

pub fn list(key: Str, max_rows: Size? = none) -> Field {
  Field.text(key, "Cell").repeated("Cells", max_rows: max_rows)
}

pub fn day(text: Str) -> Value { :date(time.Date.parse(text) else panic("that's a date")) }
