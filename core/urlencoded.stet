// Splits a request's body into the pairs that a form decodes.

import url
import ./refusal { BadSubmission }

// Returns the pairs of a urlencoded body that belong to this form.
pub fn pairs_of(form: Str, body: [u8]) -> List<(Text, Text)> {
  prefix = "{form}."
  var pairs = List<(Text, Text)>()
  for param in url.parse_query_bytes(body, :ampersand) {
    if not param.name.starts_with(prefix) { continue }
    name = param.name.utf8_lossy()
    value = param.value.utf8() else fail BadSubmission { name, fault: :not_utf8 }
    pairs.push((name, value))
  }

  pairs
}
