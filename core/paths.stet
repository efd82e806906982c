// A path says where a field is in its form, as in "items.0.quantity". It's the keys and row numbers
// that lead there, joined by dots. The form itself has the empty path. A control's name, which is
// also its id, is its path below the form's name.

// A key can't hold a dot, so a path can only be read one way. It can't hold anything that would
// need escaping in an id or a link either.
const key_bytes = ascii_set_where(c => c is 'a'..='z' | 'A'..='Z' | '0'..='9' | '_' | '-')

pub fn is_key(key: Str) -> Bool { not key.is_empty() and key.bytes.all(c => key_bytes.has(c)) }

pub fn child(parent: Str, key: Str) -> Text {
  if parent.is_empty() { key } else { "{parent}.{key}" }
}

pub fn row(list: Str, index: Int) -> Text { "{list}.{index}" }

// Returns the number of the row that one step of a path stands for.
pub fn row_number(step: Str) -> Int? {
  number = try step.to_int()
  if number >= 0 and "{number}" == step { number } else { none }
}

test is_key {
  "first_name" => true
  "line-2"     => true
  ""           => false
  "a.b"        => false
  "a:b"        => false
  "a b"        => false
  "é"          => false
}

test row_number {
  "0"  => 0
  "12" => 12
  "-1" => none
  "+1" => none
  "01" => none
  ""   => none
}
