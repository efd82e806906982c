# Reviews

## 2027-01-08, at 265e683
No bug found.

### What was tried
All of it went through callers that aren't committed, with a second model of a browser. No real browser was at hand.
- Every Unicode character but null, and text that looks like markup, escapes or the form's own names, in shown and hidden text and in options. It all came back unchanged, and labels and messages added no markup.
- About 2,500 generated forms and 10,000 presses of Add and Remove, with leasts up to 1,000, beside a separate model. That compared blank values, edits, the order of ticks, the buttons shown, ids, labels, links, and the list that a `BadForm` names.
- Typos beside Add and Remove, withdrawn options, forged and malformed bodies, and numbers and dates at their edges.
- Records with floats, money, defaults, optional text, sets, maps and arrays. The demo, and README.md's example from another project.
- Checking 200,000 wrong rows took 1 s, and a decimal of 2 million digits 0.02 s. Taking 50,000 rows to a record and back to a page took 0.3 s. The time for a list of choices grows with ticks times options: 0.4 s with all of 10,000 ticked, and 10 s with 40,000.

### For the owner to decide
Each of these was seen, and could hurt a user, but none breaks a stated rule.
1. **A blank form gets past a record's "give one of these" rule.** Take `Contact { email: Text?, phone: Text? }`, where one of the two mustn't be none. `to_record` of the blank form succeeds, with `""` for both. With "exactly one of the two", filling in just one is refused, and the visitor can't mend that. NOTES.md says that such blank text is `""`, but README.md doesn't. Should it be none?
2. **A tiny request can bring a huge page.** With lists nested three deep, `max_rows` of 5, 300 and 300 and the inner two with leasts of 300, the 13 bytes `f.a=&f.a:add=` gave 31 MB. A forger can also press every Add at once: in 1,000 rows that each have a list whose new row starts with 30, 34 KB gave 12 MB. README.md says that leasts multiply. Should a second press in one submission be refused, or a page have a limit?
3. **A visitor can be told to add a row, and have no way to.** "Phones" has a least of 2 and no buttons. Rendered from saved values with one phone, it's always checked as "Give 2 or more". That follows the ticket, and would happen to old records whenever a least is raised. Should `render` report it?
4. **A list can be accepted though it can never have a row.** This is the open question in NOTES.md. "Teams" shows as an empty box with no Add button, and nobody is told why. One inner list with a least of 1,000 is enough.
5. **A page that isn't UTF-8 loses honest submissions.** A Latin-1 page sends "René" as `Ren%E9`, which `check_body` refuses as a `BadSubmission`, so all that was typed is lost. Tests in ASCII wouldn't show it. Should that be an error on the field?
6. **A hidden choice whose option was withdrawn ends up cleared.** The page comes back once with "What you chose is no longer offered", for a field that the visitor can't see. The next submission completes with `:empty`, which the caller may save over the old value. NOTES.md gives this rule, and a hidden field can't be `required`.

## 2027-01-08, at 4855502
A second review, which looked where the first didn't. It found four bugs, three of them in records.

### Bugs, worst first
1. **A record that omits its defaults from JSON loses them on the way to the page.**
   - Input: `data Address { country: Text = "UK" }` and `Address is Json { omits_defaults = true }`, with a text field "country". Render `form.values_of(Address {})`, submit it untouched, and call `to_record`.
   - Right answer: the page shows "UK", and the same record comes back, since SPEC.md says that an untouched form gives what it was given, including false and empty values.
   - What it did: `values_of` gave `:empty`, and the page showed a blank box, with no warning. `to_record` then failed with "Fill this in". `quantity: Int = 1` does the same, and so does `note: Text = ""`, which makes an optional note compulsory. With `sliced: Bool = false` or `tags: List<Text> = []`, `render` fails with "has the wrong kind of value".
2. **In rows whose type is a variant, a valid submission is refused, and the wrong row is blamed.**
   - Input: a `List<Way>`, where `type Way = email(ByEmail) | phone(ByPhone) | other(Other)` and `Way is Json { tag = :member("type") }`. Each case has one field, `to`, which is an `Email?`, a `Phone` and a `Text` in turn. `Email` and `Phone` refuse blank text. Each row of the form has a choice "type" and text "to". Submit an email row and then an other row, both blank, and call `to_record`.
   - Right answer: a record with none in the first row and `""` in the second, by NOTES.md's rule for blank text. Each row gives just that when it's sent alone.
   - What it did: it failed with "Enter an email" on the first row, whose email is optional. With a blank phone as the second row, it gave that same error, and not "Enter a phone" on the second row. A tuple `(Email?, Text)` of two blank rows is refused too.
3. **An optional field can't be left empty if its record's JSON takes no null.**
   - Input: `data Person { name: Text, age: Int?, note: Text? }` and `Person is Json { null_is_none = false }`. Take Ann, with no age or note, through `values_of` and `to_record`.
   - Right answer: the same record. README.md asks only that a field which may be `:empty` is optional.
   - What it did: it failed with "Fill this in" on the age. An empty hidden `id: Int?`, as a new row has, gets that error too, and the visitor can't mend it.
4. **A whole number's markup can stop a browser from submitting.** This one is mild.
   - Input: type 1.5 in a `Field.integer`, and press the page's own button, in a plain `<form>` such as README.md's or the demo's.
   - Right answer: the form is sent, and comes back with every mistake on one page. README.md says "Nothing in the markup stops a browser from submitting".
   - What it did: the control is `<input type="number">` with no `step`. That input, copied into a page in Stet's simulated browser, let the form be sent with 2 but not with 1.5. A form with `novalidate` was sent with 1.5. It wasn't tried in a real browser.

### What else was tried
All of it went through callers that aren't committed. There's still no real browser here.
- Records with skipped, retired and flattened fields, rules on a whole row or list, repeats in a set, map keys such as `2027` and `-`, messages that aren't ASCII, and numbers too large or small for their type.
- 200,000 decimal ranges and typed numbers, 12,000 of them ties, beside Python's exact decimals. Every verdict and message agreed.
- Two forms in one body, a page from before its form changed, and a five-digit year.
- Wide and deep forms. Lists nested 300 deep were checked and rendered in 0.1 s. `to_record` took 8 ms for 4,000 separate `Email?` fields that were filled in, but 2 s when they were blank, and that grows with the square of their number. A 10 MB body of 5 million stray names took 0.5 s and 330 MB.

### For the owner to decide
Each of these was seen, and could hurt a user, but none clearly breaks a stated rule.
1. **Adding a field loses every page that's open.** Once the form gains a text field, even one that isn't required, an older page is a `BadSubmission`, and all that was typed is lost. README.md names this. Should that page come back instead?
2. **A visitor's honest choice can make `to_record` blame the program.** A tagged `card(Card) | cash` has a choice "type" and text "number". Choosing cash and leaving the number blank gives a `Mismatch`, "isn't a field of the record", though card works. Should a blank field that the case lacks be let through?
3. **An optional choice can't be undone.** A menu loses "Choose one" as soon as its page comes back with something chosen, as it does after Add. Only the comment on `Field.choice` says to add an `:empty` option. Should README.md say so, or the menu keep that item?
4. **One form's Add completes another.** With two `Form`s inside one `<form>`, pressing Add in one gives `:complete` from the other, which a caller may save. Should README.md warn of that?
5. **Two types that look as if they suit `Field.integer` don't.** An `i128` is accepted by `to_record`, but its record is then a `Mismatch` to `render`. Rows for a `List<u8>` tell the visitor "must be a string in base64".
