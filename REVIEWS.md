# Reviews

## 2027-01-09, at 7d1b912 (results en bloc)
**No bug found.** All of this was tried on the built program:
- Some 6,000 random bills, sheets and sittings, with about 7,700 blocs taken, against a model written
  for this review. `check`, `vote`, `status` and `engross`, plain and marked, agreed with it.
- 2,000 damaged sheet lines through `compare`. The two readers never differed.
- Four desks entering blocs at once, two through a symbolic link, killed 100 times. No bloc was split,
  and no announced result was lost.
- Minutes that were cut short, emptied, linked or named as the sheet. A sheet changed under an open
  desk, late amendments, a full output, CR LF, a byte-order mark, ids such as `adopted` and `rules`, and
  the program piped into itself.
- Blocs of 20,000 rivals, insertions, or copies with an amendment each. Each took under ten seconds.

### For the owner to decide
Most of these follow from README.md or NOTES.md, but each could hurt a user. The worst come first. They
use the files in example/.

1. **A vote can be recorded in words that no desk put.** Rule 8 guards only the question on that desk's
   own screen. In both cases below, "sixty days" in A1 is changed on the sheet to "sixty years" just
   before the last line is typed. The minutes then say that "ninety years" was adopted, with no warning,
   and the desk never shows those words. Should the vote be refused once, as its own question's would be?
   - The desk shows A2, and takes `A2 A1 adopted`.
   - Two desks show A2. The second takes `A2 adopted`, and puts A1 with "ninety days". The first takes
     `A1 adopted`.
2. **A typing slip hides that warning, too.** The desk shows A2, and its "ninety" is changed to "nine".
   `A2 adoptd` is refused for its spelling, and the desk puts the new words without saying that they're
   new. The clerk retypes the line, and "nine" is adopted.
3. **Minutes that lose whole lines are taken for results taken back.** Empty them under a desk that has
   seen two decisions, and it records `A5 withdrawn` as decision 1. Delete just the last line of
   `A2 A1 A5 adopted`, and `engross` prints the bill with two thirds of that vote. Should an open desk
   say when decisions have gone, and should the minutes mark a bloc?
4. **A bill that has lost whole lines is engrossed as it is.** After `A2 A1 adopted`, the first three lines
   of bill.txt give a two-line bill and exit code 0, though the pending A5 and A6 quote the missing page.
5. **Without the bill, a missing `thru` lets one word be amended twice.** `A1 p3 l12 w7 strike "the discharge"`
   and `A2 p3 l13 w1 strike "discharge" insert "spill"` are both adopted. `engross` then refuses A1, and
   correcting it means taking back the vote. Should `vote` always need the bill?
6. **A quote that stops short leaves its `thru` unchecked.** A clerk who means p4 l6 w9, and writes
   `A5 p4 l1 w1 thru p4 l2 w3 strike "The Minister may"`, is told that the sheet fits the bill.
7. **A bloc that rejects two copies is refused,** though the chamber's meaning is plain. With B1 and B2
   both `p3 l12 w4 strike "thirty" insert "ten"`, `B1 B2 rejected` gets "B2 would fall before its turn".
   The clerk has to drop B2, and the minutes then don't show that the vote covered it. This is part of
   NOTES.md's first open question.
8. **An open desk never mentions a late amendment that falls at once.** After `A2 A1 adopted`, add
   `L1 p3 l12 w4 strike "thirty" insert "ten"` and enter `A5 rejected`. Only `status` says that L1 fell.
9. **Minutes shared by a hard link part at the first result.** Only the name that the desk was given gets
   it, with no warning. A symbolic link works.
10. **`order` is costly on a filibuster,** since each rival lists all the others. For 20,000 amendments to
    one word, it printed 3 GB in 22 seconds, and used 8.7 GB of memory. For 5,000 it took a second.

### What's called proved
In a scratch copy, `stet prove` still passed with all three of these slips, so README.md now calls
these things only tested. The program as committed has none of them.
- `Sitting.next_question` prefers the last amendment in the voting order, when that one is ready.
- `announce_result` passes on no question to compare the vote with, once the minutes have begun.
- `add_result` refuses every line of more than 20 bytes.

## 2027-01-09, at d23ef10 (a second look)
**One bug, of speed, in two forms. No wrong answer, lost result or panic was found.** This review went
where the one above didn't. All of this was tried on the built program:
- Some 450 random sittings at two open desks, with amendments to any depth, 900 late amendments, 200
  results taken back and 250 rewritings of `order`. Each answer agreed with `status`, and each engrossed
  bill read back as a bill. Every true sheet passed `check`, however its quotes were shortened, and 350
  entries that followed a `; try` then fitted.
- A desk at a terminal, with stray keys and Ctrl-D in mid-line. Files replaced by renaming, links
  pointed elsewhere and the whole folder swapped, all under an open desk.
- Minutes as a pipe, a folder or a dangling link, with odd names, owners and modes, and with no room to
  write. Files named in the wrong order, closed streams, and the largest places and `max_degree`.
- `compare` through a link, with a bare environment, beside stray Python modules, and on a 40 MB sheet.
- Long wordings, long passages, and a whole new bill as one amendment.

### The bug: many amendments with the same long wording take minutes
README.md says that with 20,000 amendments, `order` and `status` take a second or two, and one bloc of
them about three. That fails for a filibuster that repeats one paragraph. Both forms use these:

    rules=example/rules.txt
    text=$(yes clause | head -300 | xargs)

1. **`order`, with the same paragraph inserted at 20,000 places.**

       seq 20000 | sed "s/.*/A& p& l1 w1 after \"the\" insert \"$text\"/" > tmp/sheet
       tmp/main order tmp/sheet $rules > tmp/out

   It should take seconds. Nothing overlaps, so it prints just a line for each, unlike case 10 above.
   With `& $text` as the wording, which makes each one different, it takes 2.4 seconds. The program gave
   the right list, but took **107 seconds, and 128** on another run. With 100 words it took 19 seconds,
   and with 1,000 it took three minutes. For 5,000 amendments of 300 words it took 2.5 seconds.
2. **`vote` and `status`, with 20,000 rivals that differ only in their last word.**

       seq -w 20000 | sed "s/.*/A& p1 l1 w1 after \"the\" insert \"$text &\"/" > tmp/sheet
       echo $(seq -f A%05g 20000) rejected | tmp/main vote tmp/sheet $rules tmp/rivals > tmp/out
       tmp/main status tmp/sheet $rules tmp/rivals > tmp/out

   These should take seconds too. All were rightly rejected, but the bloc took **95 seconds,** and
   `status` then took **59.** With `& $text`, so that they differ in their first word, `status` takes 3.5
   seconds, though the bloc still takes 29.

### For the owner to decide
These follow from README.md or NOTES.md, and add to the ten above. The worst come first. The first five
use the files in example/.

11. **Engrossing an engrossed bill inserts the words twice.** Take A6 alone as the sheet, adopt it, and
    give `engross` its own output as the bill. It prints `The Minister or an inspector or an inspector
    may`, with exit code 0. A clerk who keeps the latest print as "the bill" would meet this. Should
    `engross` refuse a bill whose heading shows that it already has these decisions?
12. **A file that's cut in mid-line can be read as whole.** With bill.txt less its last five bytes,
    `engross` after `A2 A1 adopted` ends the bill with `by or`. A sheet that's cut just before A1's
    `insert` passes `check`, and A1 becomes a bare strike. Should a last line without its LF get a warning?
13. **Nothing notices that a pending amendment has left the sheet.** After `A2 A1 adopted` and
    `A5 rejected`, delete the last line, A7. The desk then puts A6, and takes the vote. Once the sheet is
    restored, the minutes are refused, and the message takes A7 for a late amendment.
14. **An amendment numbered `#4` is a comment.** With A4 written so, `check` says that the sheet fits,
    and `compare` that both readers agree, on six entries. `#A2 adopted` at the prompt gets no answer.
    Should a comment that would be an entry or a result without its `#` get a warning?
15. **A mistyped name for the minutes begins a second sitting.** After `A2 A1 adopted`, a desk opened on
    another name takes `A2 rejected`. The only sign is "The minutes have 0 decisions."
16. **Two more shapes are slow, on a bill of 400,000 words.** If 20,000 amendments each strike from some
    word to the bill's end, with dots, `check` takes a minute, and for 1,000 it takes three seconds. If
    one amendment inserts a whole new bill, and 5,000 amendments to it are adopted, `status` takes 32
    seconds, and for 1,000 it takes six.
