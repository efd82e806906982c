// Every word that the package puts on a page by itself. Replace them to translate a form.

import ./entry { Mistake }

pub data Wording {
  problems_title: Text = "There is a problem",
  bad_character: Text = "This has a character that isn't allowed",
}

internal fn Wording.message(self, mistake: Mistake) -> Str {
  match mistake {
    :bad_character => @bad_character
  }
}
