# Reviews

## 2027-01-08, at 265e683
No bug found.

### What was tried
All of it went through callers that aren't committed, with a second model of a browser. No real browser was at hand.
- Every Unicode character but null, and text that looks like markup, escapes or the form's own names, in shown and hidden text and in options. It all came back unchanged, and labels and messages added no markup.
- About 2,500 generated forms and 10,000 presses of Add and Remove, with leasts up to 1,000, beside a separate model. That compared blank values, edits, the order of ticks, the buttons shown, ids, labels, links, and the list that a `BadForm` names.
- Typos beside Add and Remove, withdrawn options, forged and malformed bodies, and numbers and dates at their edges.
- Records with floats, money, defaults, optional text, sets, maps and arrays. The demo, and README.md's example from another project.
- Checking 200,000 wrong rows took 1 s, and a decimal of 2 million digits 0.02 s. Taking 50,000 rows to a record and back to a page took 0.3 s. The time for a list of choices grows with ticks times options: 0.4 s with all of 10,000 ticked, and 10 s with 40,000.

### For the owner to decide
Each of these was seen, and could hurt a user, but none breaks a stated rule.
1. **A blank form gets past a record's "give one of these" rule.** Take `Contact { email: Text?, phone: Text? }`, where one of the two mustn't be none. `to_record` of the blank form succeeds, with `""` for both. With "exactly one of the two", filling in just one is refused, and the visitor can't mend that. NOTES.md says that such blank text is `""`, but README.md doesn't. Should it be none?
2. **A tiny request can bring a huge page.** With lists nested three deep, `max_rows` of 5, 300 and 300 and the inner two with leasts of 300, the 13 bytes `f.a=&f.a:add=` gave 31 MB. A forger can also press every Add at once: in 1,000 rows that each have a list whose new row starts with 30, 34 KB gave 12 MB. README.md says that leasts multiply. Should a second press in one submission be refused, or a page have a limit?
3. **A visitor can be told to add a row, and have no way to.** "Phones" has a least of 2 and no buttons. Rendered from saved values with one phone, it's always checked as "Give 2 or more". That follows the ticket, and would happen to old records whenever a least is raised. Should `render` report it?
4. **A list can be accepted though it can never have a row.** This is the open question in NOTES.md. "Teams" shows as an empty box with no Add button, and nobody is told why. One inner list with a least of 1,000 is enough.
5. **A page that isn't UTF-8 loses honest submissions.** A Latin-1 page sends "René" as `Ren%E9`, which `check_body` refuses as a `BadSubmission`, so all that was typed is lost. Tests in ASCII wouldn't show it. Should that be an error on the field?
6. **A hidden choice whose option was withdrawn ends up cleared.** The page comes back once with "What you chose is no longer offered", for a field that the visitor can't see. The next submission completes with `:empty`, which the caller may save over the old value. NOTES.md gives this rule, and a hidden field can't be `required`.
