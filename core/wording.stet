// Every word that the package puts on a page by itself. Replace them to translate a form.

import ./entry { Mistake }
import ./field { Kind, Single }
import ./field_rules { Bound }

pub data Wording {
  problems_title: Text = "There is a problem",
  nothing_chosen: Text = "Choose one",
  add_row: Text = "Add %s",  // In these two, %s stands for the row's label.
  remove_row: Text = "Remove %s",
  submit: Text = "Submit",  // This is on a hidden button, which a style sheet might reveal.
  bad_character: Text = "This has a character that isn't allowed",
  not_an_integer: Text = "Enter a whole number of up to 18 digits",
  not_a_number: Text = "Enter a number, such as 12.5",
  not_a_date: Text = "Enter a date, such as 2030-12-31",
  not_an_option: Text = "What you chose is no longer offered",
  needed: Text = "Fill this in",
  choice_needed: Text = "Choose one",  // This is an error, and `nothing_chosen` is a menu's item.
  tick_needed: Text = "Tick this box",
  required_suffix: Text = " (required)",  // This follows a required field's label.
  too_small: Text = "Enter %s or more",   // From here on, %s stands for the bound.
  too_large: Text = "Enter %s or less",
  too_early: Text = "Enter %s or later",
  too_late: Text = "Enter %s or earlier",
  too_short: Text = "Use %s or more characters",
  too_long: Text = "Use %s or fewer characters",
  too_few_ticks: Text = "Choose %s or more",
  too_many_ticks: Text = "Choose %s or fewer",
  too_few_rows: Text = "Give %s or more",
}

internal fn Wording.message(self, mistake: Mistake) -> Str {
  match mistake {
    :bad_character => @bad_character
    :not_an_integer => @not_an_integer
    :not_a_number => @not_a_number
    :not_a_date => @not_a_date
    :not_an_option => @not_an_option
  }
}

internal fn Wording.unanswered(self, kind: Single) -> Str {
  match kind {
    :line(_) | :multiline | :integer | :decimal | :date => @needed
    :choice(_) => @choice_needed
    :checkbox => @tick_needed
  }
}

internal fn Wording.out_of_bounds(self, kind: Kind, bound: Bound) -> Text {
  match bound.limit {
    :int(number) => match kind {
      :single(:line(_) | :multiline) => worded(bound, @too_short, @too_long, "{number}")
      :choices(_) => worded(bound, @too_few_ticks, @too_many_ticks, "{number}")
      :rows(_) => @too_few_rows.replace("%s", "{number}")
      else => worded(bound, @too_small, @too_large, "{number}")
    }
    :decimal(digits) => worded(bound, @too_small, @too_large, digits)
    :date(date) => worded(bound, @too_early, @too_late, "{date}")
    else => panic("a form's bounds have been checked")
  }
}

fn worded(bound: Bound, for_least: Str, for_most: Str, limit: Str) -> Text {
  words = if bound.side is :least { for_least } else { for_most }
  words.replace("%s", limit)
}
