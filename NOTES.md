# Notes

## Open questions
None.

## Rules that must always hold
1. An amendment is never put to a vote while an amendment to it is waiting.
2. A proposal falls only for a stated, true reason that points to a recorded decision.
3. Every amendment is listed exactly once, as pending, decided, withdrawn or fallen.
4. The chamber is never asked to change words that it has already changed, unless its rules let a wider
   amendment replace the earlier one.
5. A result that was announced is never lost or changed, and one that's refused changes nothing.
6. The new reader gets the same entries from a sheet as the old one did.
7. No question is put twice, unless the rules let a rejected proposal be put again.
8. A vote is never recorded against other words than the desk put.
9. No question is put, and no result recorded, from a sheet on which an amendment to the bill has dots
   and no `thru`.
10. The engrossed bill differs from the bill only by adopted amendments, each applied once, in the words
    that the chamber voted on. No other word is lost or moved.
11. A sheet that passes `check` quotes the bill truly, and `order` accepts it.
12. A desk that has the bill puts no question, and records no result, from a sheet with a wrong entry.
13. Only `vote` changes a file, and only the minutes.
14. A bloc is recorded whole or not at all, and its decisions are read like any others.
15. An open desk records no vote on an amendment that it has seen corrected until it has shown the new
    words.
16. `engross` never amends a bill whose heading says that it's already amended.
17. Once a decision has vanished, a desk that saw it records nothing before saying so.

## Other rules
- The chamber's rules are README.md's five settings, none of which has a default, and the shorthand is
  the one that it defines.
- Fields are compared in both senses: the old reader's with the new one's, and each amendment's with
  the others'.
- A sheet is refused whole if it repeats an id, names a missing parent, has a circle of parents, goes
  beyond `max_degree`, misquotes a parent, or quotes two different words at one place. An amendment
  that's out of order doesn't fall, since no decision would stand behind that.
- Dots without `thru` have the sheet refused even if their entry has been decided or has fallen. Adding
  `thru` changes the question, so a result that's recorded for that entry has to be taken back too.
- With `thru`, a quote is shortened only by `...` or `…` standing alone, or by stopping short. Any other
  form, such as `first...last` or `. . .`, is read as words, and may have the sheet refused.
- With `thru`, the words before a quote's first dots, and those after its last that are on the
  passage's last line, are compared with other entries' quotes. A passage on one line may not have
  fewer words than are quoted.
- Words are compared byte for byte, so those that only look the same aren't identical.
- A question prints the quotes inside its words as they are, and doesn't double them as the sheet does.
- Only spaces and tabs separate words. A no-break space is part of a word, or a word by itself.
- A line ends with LF or CR LF. A comment that runs on past a lone CR, a form feed or another of
  Unicode's line breaks is refused, in every file and at the prompt, since it could hide a line.
- An id has ASCII letters, digits and `. _ / -`, and begins with a letter or a digit. Ids and words
  are case-sensitive. A number has up to nine digits. An entry may have no control characters.
- A parent may be listed after its amendments. Ties in the voting order keep the sheet's order.
- An insertion just before or after a struck passage is independent of it.
- Two entries that get the same text by striking different spans are nested or competing, and not
  identical.
- An insertion that's amended down to nothing is still put, and counts as an insertion if adopted.
- A withdrawal is a recorded decision. It gets a number in the minutes, and pending amendments to the
  withdrawn one fall by it. Nothing else does.
- An entry that has fallen may be corrected or removed, and is judged as the sheet now has it, so it may
  be pending again. The results in the minutes still have to fit that sheet.
- An adopted amendment stays listed as decided, whatever then happens to its parent.
- Each line of the minutes has the question as it was put. Minutes are refused if the sheet now gives
  another question, or if a rule about what falls has changed. `order` and `max_degree` may change.
- An open desk reads the sheet, the rules, any bill and the minutes again for each result. If one of
  them has a mistake, it stops without recording that result. A sheet, rules or a bill from a pipe are
  read just once.
- If the question on a desk's screen has been reworded by a change to the sheet or the minutes, the
  vote on it is refused once, and the desk puts it again. A vote on a question that the desk hasn't
  shown is taken if that question is the next, and no warning of a correction is due, since another
  desk may have put it.
- That refusal covers a bloc that has the question on the screen, even if it's no longer the next, or if
  it's the bloc that would reword it, by adopting a late amendment to it.
- A correction is any change to an entry's parent, place or words, but not to its spacing or its row on
  the sheet. It counts even if the entry was off the sheet in between, or if the desk has since seen it
  changed back. An amendment that's adopted to a proposal doesn't correct it, so the warning for that
  rewording ends whenever the desk puts the question again.
- If the question on the screen was corrected and is no longer the next, its refusal also prints its line
  as `status` has it, before the next question, since nothing else would show the new words.
- A refused bloc's message names one mistake: the first id, as typed, that's unknown, repeated or not
  pending, or else the next question, or else the first amendment that can't be decided in its turn.
  Warnings that amendments have changed come before that last kind.
- A bloc of withdrawals is refused if withdrawing an amendment makes its parent, also in the bloc, fall
  as identical. Withdrawing just the parent takes both away.
- The minutes don't mark a bloc, so deleting only some of its lines takes back only those decisions.
- Late amendments may be added to the sheet, and count from the next result, as if they had always
  been there. So one may fall at once by an earlier decision. One to a parent that's been voted on
  makes the minutes be refused, unless it would have fallen before that vote. So does one that
  revives an amendment to such a parent. The refusal gives the line of that vote, and says to take the
  late amendment off the sheet, or take back the vote. It names the parent's own amendment, which may
  be the revived one and not the late one, since the minutes don't say what was added when.
- A proposal that fell as identical is no longer so once it has a late amendment pending. It's pending
  again if its twin was rejected, or was an adopted insertion and `rival_insertion` is `stands`. Else it
  stays fallen, as competing or as a rival insertion. A proposal that it amends, and that had fallen
  as identical too, goes the same way. Nothing else is ever revived.
- `vote` creates the minutes with the first result. `status` refuses minutes that don't exist, and an
  open desk stops if minutes that it has seen are moved or removed, even after they were emptied.
- A decision has vanished if its line is deleted, made a comment or given other words, but not if it's
  only moved or respaced. A desk sees the lines that it saves, and all that are there when it opens or
  is given a result, even one that it refuses.
- A line of the bill may have no control characters, like an entry. A bill may have no lines at all.
- `check`, and `vote` with a bill, report a sheet's other mistakes before its wrong entries. A quote with
  more words than its one-line passage is such a mistake, and has exit code 2.
- A wrong entry stops `vote` even if it has been decided or has fallen. `vote` names every wrong entry,
  a line each, in the sheet's order. `engross` names every wrong adopted one, in order of adoption.
- `engross` refuses entries that quote different words as `status` does, before it looks at the bill,
  whether or not they were adopted. `check` says which of them is wrong.
- For `; try`, places that overlap count separately, so `a a` stands at two places in `a a a`. Words
  stand in a row across empty lines, and across lines and pages that the bill skips.
- The minutes don't record the bill. `engross` takes any bill that the adopted amendments fit, unless
  it's already engrossed.
- An `engross` heading is a whole line, however it's spaced. The refusal names the first that counts a
  decision, and comes after what `status` refuses, but before any other mistake in the bill.
- `engross` leaves out the bill's comments and blank lines. `--marked` prints the bill's own brackets
  and braces as they are.
