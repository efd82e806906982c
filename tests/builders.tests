// Fields and values that the tests in several files are built from.

import time
import webform { Field, Value }

pub fn list(key: Str, max_rows: Size? = none) -> Field {
  Field.text(key, "Cell").repeated("Cells", max_rows: max_rows)
}

// A list of tables, whose rows take far more to show than to ask for.
pub fn tables(max_rows: Size?) -> Field {
  wide_row = Field.group("a", "Row", List.filled_by(200, i => Field.text("field{i}", "Field")))
  wide_row.repeated("Table", max_rows: max_rows).repeated("Tables")
}

pub fn day(text: Str) -> Value { :date(time.Date.parse(text) else panic("that's a date")) }
