# Notes

## Open questions
- **What are the chamber's rules?** SPEC.md says that they're supplied, and gives none. So they're a
  file of four settings, none of which has a default. A chamber with other kinds of rule, such as
  "of two adopted rivals the last one wins", needs a new setting.
- **What is the clerks' shorthand?** No sample was given, so README.md defines one. It has a word
  number beside the page and the line, since overlaps can't be found without it or the bill's text.
- **Is a withdrawal a "recorded decision"?** It's taken to be one. It gets a number in the minutes,
  and pending amendments to the withdrawn one fall by it. Nothing else does.
- **Which fields are compared?** Both readings are met: the old reader's fields with the new one's,
  and each amendment's fields with the others'.

## Rules that must always hold
1. An amendment is never put to a vote while an amendment to it is waiting.
2. A proposal falls only for a stated, true reason that points to a recorded decision.
3. Every amendment is listed exactly once, as pending, decided, withdrawn or fallen.
4. The chamber is never asked to change words that it has already struck out.
5. A result that was announced is never lost or changed, and one that's refused changes nothing.
6. The new reader gets the same entries from a sheet as the old one did.
