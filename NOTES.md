# Notes

## Open questions
- **What does "reported" mean for a current choice that's missing from the options?** Here `render` fails, and names the field and the value. A warning beside the markup would be easy to ignore, and the next save would then change the choice.
- **Does the decoder have to come out of `render`?** A submission arrives in a later request, often at another process. So here the `Form` is the decoder, and it needs nothing from the call that rendered it.

## Rules that must always hold
1. If I submit a form without touching it, I get back exactly the values that it was given, including false and empty ones.
2. What I enter in one field comes back in that field, and in no other.
3. Every control that I can see has a label.
4. Every error is shown, and links to its field.
5. A value that the form can't show, such as a choice that isn't among the options, is reported, and never swapped for another.
6. No submission can crash my server, or give me a value that the form doesn't allow.
7. No value, label or message can add markup to my page.
