// The things that a choice offers.

import ./value { Value }

// `value` can be anything but a list or a group.
pub data Option { value: Value, label: Text }

pub fn Option.text(value: Str, label: Str) -> Option { Option { value: :text(value), label } }

pub fn Option.int(value: Int, label: Str) -> Option { Option { value: :int(value), label } }

internal fn Option.can_be_submitted(self) -> Bool {
  if @value is :list(_) | :group(_) { return false }

  // A browser would change each of these.
  code = @code()
  not (code.has('\n') or code.has('\r') or code.has(0))
}

// What a browser sends for this option. It comes from the value and not from the position, so it
// means the same if the options change while a page is open.
internal fn Option.code(self) -> Text {
  match @value {
    :empty => ""
    :bool(answer) => "{answer}"
    :int(number) => "{number}"
    :decimal(text) | :text(text) => text
    :date(date) => "{date}"
    :list(_) | :group(_) => panic("a form's options have been checked")
  }
}
