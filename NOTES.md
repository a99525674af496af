# Notes

## Open questions
None.

## Rules that must always hold
1. An amendment is never put to a vote while an amendment to it is waiting.
2. A proposal falls only for a stated, true reason that points to a recorded decision.
3. Every amendment is listed exactly once, as pending, decided, withdrawn or fallen.
4. The chamber is never asked to change words that it has already changed, unless its rules let a wider
   amendment replace the earlier one.
5. No question is put twice, unless the rules let a rejected proposal be put again.
6. A result, even a bloc, is recorded whole or not at all. One that was announced is never lost or
   changed, and one that's refused changes nothing.
7. A vote is never recorded against other words than the desk put. A desk that has seen an amendment
   corrected records no vote on it until it has shown the new words.
8. Once a decision has vanished, a desk that saw it records nothing before saying so.
9. No question is put, and no result recorded, from a sheet on which an amendment to the bill has dots
   and no `thru`, or, if the desk has the bill, from a sheet with a wrong entry.
10. A sheet that passes `check` quotes the bill truly, and `order` accepts it.
11. The engrossed bill differs from the bill only by adopted amendments, each applied once, in the words
    that the chamber voted on. No other word is lost or moved.
12. `engross` never amends a bill whose heading says that it's already amended.
13. The new reader gets the same entries from a sheet as the old one did.
14. Only `vote` changes a file, and only the minutes.

## Other rules
These are the ones that neither SPEC.md nor README.md gives.

### Reading the files
- Only spaces and tabs separate words, so a no-break space is a word or part of one. An entry or a line
  of the bill may have no control characters. A bill may have no lines at all.
- A line ends with LF or CR LF. A comment that runs on past a lone CR, a form feed or another of
  Unicode's line breaks is refused, in every file and at the prompt, since it could hide a line.
- An id has ASCII letters, digits and `. _ / -`, begins with a letter or a digit, and is case-sensitive.
  A number has up to nine digits.
- An open desk reads a sheet, rules or a bill from a pipe just once.

### Mistakes in the sheet
- A parent may be listed after its amendments, but a missing parent or a circle of parents has the sheet
  refused. Any mistake refuses the whole sheet: an amendment that's out of order doesn't just fall.
- With `thru`, dots in another form, such as `first...last` or `. . .`, are read as words. The words
  before a quote's first dots, and those after its last that are on the passage's last line, are compared
  with other entries' quotes. A passage on one line may not have fewer words than are quoted.
- Dots without `thru`, or a wrong entry at a desk that has the bill, count even if that entry has been
  decided or has fallen. Adding `thru` changes the question, so its result has to be taken back too.
- `check`, and `vote` with a bill, report a sheet's other mistakes before its wrong entries. A quote that's
  too long for its passage is such a mistake. `vote` names every wrong entry in the sheet's order, and
  `engross` every wrong adopted one in order of adoption.
- For `; try`, places that overlap count separately, so `a a` stands at two places in `a a a`. Words
  stand in a row across empty lines, and across lines and pages that the bill skips.

### What falls
- An insertion just before or after a struck passage is independent of it. Two entries that get the same
  text by striking different spans are nested or competing, and not identical.
- An insertion that's amended down to nothing is still put, and counts as an insertion if adopted.
- A withdrawal is a numbered decision, and only the amendments below the withdrawn one fall by it.
- An adopted amendment stays listed as decided, whatever then happens to its parent.
- An entry that has fallen may be corrected or removed, and is judged as the sheet now has it.
- A late amendment to a parent that's been voted on has the minutes refused, unless it would have fallen
  before that vote. So does one that revives an amendment to such a parent. The refusal gives the line of
  that vote, and names the parent's own amendment, which may be the revived one and not the late one.
- A proposal that fell as identical is no longer so once it has a late amendment pending. It's pending
  again if its twin was rejected, or was an adopted insertion and `rival_insertion` is `stands`. Else it
  stays fallen, as competing or as a rival insertion. A proposal that it amends, and that had fallen
  as identical too, goes the same way. A late amendment revives nothing else.

### The minutes and the desk
- Each line of the minutes has the question as it was put, with any quotes in its words undoubled.
  Minutes are refused if the sheet now gives another question, or if a rule about what falls has changed.
  `order` and `max_degree` may change.
- `vote` creates the minutes with the first result. `status` refuses minutes that don't exist, and an
  open desk stops if minutes that it has seen are moved or removed, even after they were emptied.
- A decision has vanished if its line is deleted, made a comment or given other words, but not if it's
  only moved or respaced. A desk sees the lines that it saves, and all that are there when it opens or
  is given a result, even one that it refuses.
- A correction is any change to an entry's parent, place or words, but not to its spacing or its row on
  the sheet. It counts even if the entry was off the sheet in between, or if the desk has since seen it
  changed back.
- A vote on the question on the screen is also refused once if an adopted amendment has reworded it, or
  if the bloc itself would, by adopting a late one. That isn't a correction, so its warning ends whenever
  the desk puts the question again. A vote on a next question that only another desk put is taken, unless
  it was corrected.
- The question on the screen gets its warning even if it's no longer the next. If it was corrected, the
  refusal then also prints its line as `status` has it, since nothing else would show the new words.
- A refused bloc's message names one mistake: the first id, as typed, that's unknown, repeated or not
  pending, or else the next question, or else the first amendment that can't be decided in its turn.
  Warnings that amendments have changed come before that last kind.
- A bloc of withdrawals is refused if withdrawing an amendment makes its parent, also in the bloc, fall
  as identical. Withdrawing just the parent takes both away.

### Engrossing
- A heading is a whole line, however it's spaced. The refusal names the first that counts a decision,
  and comes after what `status` refuses, but before any other mistake in the bill.
- `engross` leaves out the bill's comments and blank lines. `--marked` prints the bill's own brackets
  and braces as they are.
