// Every word that the package puts on a page by itself. Replace them to translate a form.

pub data Wording { problems_title: Text = "There is a problem" }
