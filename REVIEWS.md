# Reviews

## 2027-01-09, at 7d1b912 (results en bloc)
**No bug found.** All of this was tried on the built program:
- Some 6,000 random bills, sheets and sittings, with about 7,700 blocs taken, against a model written
  for this review. `check`, `vote`, `status` and `engross`, plain and marked, agreed with it.
- 2,000 damaged sheet lines through `compare`. The two readers never differed.
- Four desks entering blocs at once, two through a symbolic link, killed 100 times. No bloc was split,
  and no announced result was lost.
- Minutes that were cut short, emptied, linked or named as the sheet. A sheet changed under an open
  desk, late amendments, a full output, CR LF, a byte-order mark, ids such as `adopted` and `rules`, and
  the program piped into itself.
- Blocs of 20,000 rivals, insertions, or copies with an amendment each. Each took under ten seconds.

### For the owner to decide
Most of these follow from README.md or NOTES.md, but each could hurt a user. The worst come first. They
use the files in example/.

1. **A vote can be recorded in words that no desk put.** Rule 8 guards only the question on that desk's
   own screen. In both cases below, "sixty days" in A1 is changed on the sheet to "sixty years" just
   before the last line is typed. The minutes then say that "ninety years" was adopted, with no warning,
   and the desk never shows those words. Should the vote be refused once, as its own question's would be?
   - The desk shows A2, and takes `A2 A1 adopted`.
   - Two desks show A2. The second takes `A2 adopted`, and puts A1 with "ninety days". The first takes
     `A1 adopted`.
2. **A typing slip hides that warning, too.** The desk shows A2, and its "ninety" is changed to "nine".
   `A2 adoptd` is refused for its spelling, and the desk puts the new words without saying that they're
   new. The clerk retypes the line, and "nine" is adopted.
3. **Minutes that lose whole lines are taken for results taken back.** Empty them under a desk that has
   seen two decisions, and it records `A5 withdrawn` as decision 1. Delete just the last line of
   `A2 A1 A5 adopted`, and `engross` prints the bill with two thirds of that vote. Should an open desk
   say when decisions have gone, and should the minutes mark a bloc?
4. **A bill that has lost whole lines is engrossed as it is.** After `A2 A1 adopted`, the first three lines
   of bill.txt give a two-line bill and exit code 0, though the pending A5 and A6 quote the missing page.
5. **Without the bill, a missing `thru` lets one word be amended twice.** `A1 p3 l12 w7 strike "the discharge"`
   and `A2 p3 l13 w1 strike "discharge" insert "spill"` are both adopted. `engross` then refuses A1, and
   correcting it means taking back the vote. Should `vote` always need the bill?
6. **A quote that stops short leaves its `thru` unchecked.** A clerk who means p4 l6 w9, and writes
   `A5 p4 l1 w1 thru p4 l2 w3 strike "The Minister may"`, is told that the sheet fits the bill.
7. **A bloc that rejects two copies is refused,** though the chamber's meaning is plain. With B1 and B2
   both `p3 l12 w4 strike "thirty" insert "ten"`, `B1 B2 rejected` gets "B2 would fall before its turn".
   The clerk has to drop B2, and the minutes then don't show that the vote covered it. This is part of
   NOTES.md's first open question.
8. **An open desk never mentions a late amendment that falls at once.** After `A2 A1 adopted`, add
   `L1 p3 l12 w4 strike "thirty" insert "ten"` and enter `A5 rejected`. Only `status` says that L1 fell.
9. **Minutes shared by a hard link part at the first result.** Only the name that the desk was given gets
   it, with no warning. A symbolic link works.
10. **`order` is costly on a filibuster,** since each rival lists all the others. For 20,000 amendments to
    one word, it printed 3 GB in 22 seconds, and used 8.7 GB of memory. For 5,000 it took a second.

### What's called proved
In a scratch copy, `stet prove` still passed with all three of these slips, so README.md now calls
these things only tested. The program as committed has none of them.
- `Sitting.next_question` prefers the last amendment in the voting order, when that one is ready.
- `announce_result` passes on no question to compare the vote with, once the minutes have begun.
- `add_result` refuses every line of more than 20 bytes.
