// Why a submission is refused, and how that reads in a log.

import printf
import ./allowance

// Pairs that the form, as it's described now, couldn't have produced. Either they were forged, or
// the description has changed since the page was rendered.
pub data BadSubmission { name: Text, fault: Fault }

pub table Fault  | words: Str {
  missing        | "wasn't submitted"
  repeated       | "was submitted too many times"
  unexpected     | "isn't part of the form"
  not_utf8       | "isn't UTF-8"
  too_many_rows  | "has more than `max_rows` rows"
  over_allowance | allowance.complaint
  second_press   | "was pressed along with another of the form's buttons"
}

const max_shown_bytes = 500

BadSubmission is Shown {
  // A stranger chose the name, and this text goes in a log.
  fn text(self) -> Text {
    name = printf.replace_control_chars(@name.first_bytes(max_shown_bytes))
    ellipsis = if @name.size > max_shown_bytes { "..." } else { "" }
    "'{name}{ellipsis}' {@fault.words}"
  }
}
