# Notes

## Rules that must always hold
1. If I submit a form without touching it, I get back exactly the values that it was given, including false and empty ones.
2. What I enter in one field comes back in that field, and in no other.
3. Every control that I can see has a label.
4. Every error is shown, and links to its field.
5. A value that the form can't show, such as a choice that isn't among the options, is reported, and never swapped for another.
6. No submission can crash my server, or give me a value that the form doesn't allow. A field's rules count only when I ask for a check.
7. No value, label or message can add markup to my page.
8. In a list of choices, whatever I tick and untick, those that stay ticked come first, in the order that they had, and the new ones follow in the page's order.
9. No submission gives me a page or values with more rows than the form allows, whether or not I set `max_rows`.
10. Any page that the form gives me can be submitted, untouched or by any of its buttons, without being refused.
11. A checked submission completes exactly when plain decoding completes and its values break no rule, and it gives those same values.
12. Unless I pressed a row's button, a checked page that comes back has one error for each field that's wrong, and none for any other.
13. Every list in a blank form, or inside a row that has just been added, has exactly its least number of rows, all blank.
14. Pressing Add changes nothing that I had already entered.
15. Omitting defaults or refusing null in a record's JSON never changes the record that its untouched page gives back.
16. Unless a rule is about several rows together, what one row holds never gets another row refused.
17. One submission adds or removes at most one row, with the rows inside it.

## Other rules
### Descriptions
- A key is made of ASCII letters, digits, `_` and `-`. So is a form's name, and any key that a script gives a row. A label that has only spaces, even zero-width ones, is blank.
- An option whose value is `:text("")` is what choosing nothing means, so `:empty` is then reported as missing from the options. A list of choices can't have an option that's either of those.
- A list with no least is accepted even if one new row of it could never fit the allowance. It has no Add button.

### What's entered
- Text is never trimmed. Numbers and dates are, and a typed decimal loses a plus sign and leading zeros. A `:decimal` is written as in JSON, so `:decimal(".5")` is refused.
- Multiline text that hasn't been edited keeps its own line breaks. Edited text has `\n`.
- When a page is sent back, for a typo or a row's button, a text field that was given `:empty` still comes back as that if it's left blank, even if it held text in between. What the page shows as ticked counts as already chosen, in the order that it had reached. A box that's unticked and ticked again on one page keeps its place.
- A choice whose option was withdrawn while the page was open comes back with an error, and is no longer chosen, even if it's hidden. Any other hidden value that can't be read is kept with its error, so that nothing typed is lost.

### A field's rules
- Text that has only spaces is blank for `required`, but it's still held to a length.
- A second `range`, `length` or `count` on a field adds to the first, and the first bound that's broken gives the error. One that has no bounds isn't a rule, and a `count` with a most is refused on rows. A second `required` replaces the first one's message.
- A rule's own message never replaces the error for an entry that can't be read, and if it's blank, the built-in one is shown. That spells a decimal bound as the description does, so a most of `1e2` gives "Enter 1e2 or less".

### The page
- Errors on the whole form come first in the summary, and appear only there. The others follow in the order of the page, whatever order they were given in.
- An error's link names its field, and each group and row around it. It names a list just before its row, as in "Work phones, Phone 1", only if another list in the same group, or at the top of the form with it, has exactly the same label for its rows. That depends on the description alone.
- A list that has `max_rows` rows has no Add button. After Remove, the list's Add button takes the focus, or the end of the list does if it has none.
- In a form with row buttons, Enter presses a hidden button that has no name, so it never removes a row, and doesn't send the name of a later button of the page's own.

### Failures
- `render` reports the first mismatch that it finds.
- A failure for going over the allowance of rows is `:over_allowance`. It names the list where the allowance ran out, counting lists in the order of the page, each before those inside it. Rows in that name go by their position, whatever keys they were sent under. That list may be inside a row that's being added, or for a description, inside a starting row.
- A failure for pressing several buttons is `:second_press`. It names the second of them in the order of the page.
- A bad submission's text has the first 500 bytes of its name, then "..." if there's more. Each control character, line separator or direction mark is shown as U+FFFD.

### Records
- A record's field that's optional or has a default may be missing from the form, and gets its default. A default that its JSON omits isn't among its values unless the form has a field for it. A key that a Map or a `json.Tree` lacks is `:empty`.
- A group, a list or a checkbox in a record can't be none. A `T??` that's none comes back as a null does.
- A record's `Text?` that was none stays none if it's left blank. Other blank text, as in a new row or a field that was cleared, is `""`, unless its type refuses that and is optional, as an `Email?` is. Then it's none. That goes by its type in its own row.
- A record's number matches an option or an integer field by its value, so 10.00 is 10. Anything else has to be spelled as the record's JSON has it, so the option for a `time.TimeOfDay` is `"09:00:00"`.
- If a record refuses a value whose key is over 100 bytes, that may be a `Mismatch`, since JSON's errors shorten such keys.
