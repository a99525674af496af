# Amendment Voting Sheet Reader

This program is for the clerks at a chamber's voting desk. It reads their sheet of amendments to a bill,
works out the order of the votes, and finds the proposals that are nested, identical or competing. As a
clerk enters each result, it prints the next question and explains which amendments no longer need a
vote. It can also check the sheet against the bill, and print the bill as amended.

It replaces the reader in python/amendment_sheet.py, and calls that module to check that the two agree.

## Running a sitting
Build the program with `stet build`, which needs Python 3.11 or later and a C compiler. That writes
tmp/main, and tmp/main.foreign, which has to stay beside it. Then type the lines below that begin with
`$`, in the project's top folder. The other lines are what you'll see.

**1. Write the sheet.** It has an entry for each amendment, which gives its id, the page, line and word
where it starts, and what it does. Here A2 is an amendment to A1, and A7 is one to A6.

    $ cat example/sheet.txt
    # Clean Water Bill, committee stage
    A1 p3 l12 w4 strike "thirty days" insert "sixty days"
    A2 to A1 p3 l12 w1 strike "sixty" insert "ninety"
    A3 p3 l12 w4 strike "thirty days" insert "ninety days"
    A4 p3 l12 w4 strike "thirty days" insert "one year"
    A5 p4 l1 w1 thru p4 l6 w9 strike "The Minister ... by order."
    A6 p4 l1 w2 after "Minister" insert "or an inspector"
    A7 to A6 p4 l1 w3 after "inspector" insert "of rivers"

You also need the chamber's rules, and the bill with its page and line numbers.

    $ cat example/rules.txt
    # An example only. Each chamber supplies its own.
    max_degree = 2
    order = wider_first
    identical_to_rejected = falls
    wider_than_adopted = stands
    rival_insertion = stands
    $ cat example/bill.txt
    # Clean Water Bill, an extract
    p3 l11 An owner who releases "trade waste" shall
    p3 l12 give notice within thirty days of the
    p3 l13 discharge to the river board.

    p4 l1 The Minister may
    p4 l2 extend the time
    p4 l6 for giving notice, in any one case, by order.

**2. Check the sheet.** `compare` reads it with both the old reader and the new one. `check` makes sure
that each entry quotes the bill truly.

    $ tmp/main compare example/sheet.txt
    Both readers agree on 7 entries.
    $ tmp/main check example/sheet.txt example/rules.txt example/bill.txt
    The sheet fits the bill.

**3. List the voting order.** An amendment to an amendment comes before its parent.

    $ tmp/main order example/sheet.txt example/rules.txt
    1. A2: in A1, word 1, strike "sixty" and insert "ninety"
    2. A1: page 3, line 12, word 4, strike "thirty days" and insert "sixty days"
       competes with A3, A4
    3. A3: page 3, line 12, word 4, strike "thirty days" and insert "ninety days"
       competes with A1, A4
    4. A4: page 3, line 12, word 4, strike "thirty days" and insert "one year"
       competes with A1, A3
    5. A5: page 4, line 1, word 1 through page 4, line 6, word 9, strike "The Minister ... by order."
       contains A6
    6. A7: in A6, word 3, after "inspector" insert "of rivers"
    7. A6: page 4, line 1, word 2, after "Minister" insert "or an inspector"
       is nested in A5

**4. Enter the results.** `vote` opens a *desk*, which puts each question and saves each result in a
file of *minutes*. It carries on from any minutes that exist, so this example first removes those of an
earlier try. In a real sitting, keep the minutes, leave out the `printf`, and type each result as it's
declared.

    $ rm -f tmp/minutes.txt
    $ printf 'A2 adopted\nA1 adopted\nA5 adopted\n' | tmp/main vote example/sheet.txt example/rules.txt tmp/minutes.txt
    The minutes have 0 decisions.
    Next question: A2: in A1, word 1, strike "sixty" and insert "ninety"
    A2 decided: adopted in decision 1
    Next question: A1 as amended: page 3, line 12, word 4, strike "thirty days" and insert "ninety days"
    A1 decided: adopted in decision 2
    A3 fallen: it is identical to A1 as amended, which was adopted in decision 2
    A4 fallen: it competes with A1, which was adopted in decision 2
    Next question: A5: page 4, line 1, word 1 through page 4, line 6, word 9, strike "The Minister ... by order."
    A5 decided: adopted in decision 3
    A7 fallen: it amends A6, which fell when A5 was adopted in decision 3
    A6 fallen: it is nested in A5, which was adopted in decision 3
    No question remains.

**5. See where each amendment stands.** You can do this at any time once there are minutes.

    $ tmp/main status example/sheet.txt example/rules.txt tmp/minutes.txt
    A2 decided: adopted in decision 1
    A1 decided: adopted in decision 2
    A3 fallen: it is identical to A1 as amended, which was adopted in decision 2
    A4 fallen: it competes with A1, which was adopted in decision 2
    A5 decided: adopted in decision 3
    A7 fallen: it amends A6, which fell when A5 was adopted in decision 3
    A6 fallen: it is nested in A5, which was adopted in decision 3
    No question remains.

**6. Engross the bill,** which means to print it as amended. A5 has emptied the lines of page 4.

    $ tmp/main engross example/sheet.txt example/rules.txt tmp/minutes.txt example/bill.txt
    # Decisions: 3. Pending: 0.
    p3 l11 An owner who releases "trade waste" shall
    p3 l12 give notice within ninety days of the
    p3 l13 discharge to the river board.
    p4 l1
    p4 l2
    p4 l6

## The commands
| Command | What it does |
|-|-|
| `compare SHEET` | Names each field on which the two readers differ. It also checks that the new reader understands what the Python module writes. |
| `check SHEET RULES BILL` | Lists the entries that misquote the bill. |
| `order SHEET RULES` | Lists the amendments in voting order, each with those that it overlaps. |
| `vote SHEET RULES MINUTES [BILL]` | Takes results as they're typed. If it's given the bill, an entry that misquotes it is a mistake in the sheet. |
| `status SHEET RULES MINUTES` | Lists every amendment as pending, decided, withdrawn or fallen. |
| `engross SHEET RULES MINUTES BILL [--marked]` | Prints the bill as amended so far. |

The exit code is 1 if a result was refused, the readers differ or `check` finds a wrong entry. It's 2
for a bad file or command line, or if the minutes or the output can't be written.

## At the desk
Type one result to a line: one or more ids, and then `adopted`, `rejected` or `withdrawn`. A vote has to
include the next question, but any pending amendment may be withdrawn. Ctrl-D closes the desk, and
running `vote` again carries on. Several desks may share the minutes.

The minutes are plain text, with a heading and then a line for each decision. To take back the last
result, delete its line, or each of a bloc's lines.

Late amendments may be added to the sheet during a sitting, and count as if they had always been there.
If one reaches the sheet after its parent's vote, take it off again, or take back that vote and any
after it.

### Results en bloc
A line such as `G3 G1 G2 adopted` gives one result to several pending amendments, wherever they stand in
the order. They're recorded in voting order, each with its own decision and its own line of the minutes,
and others fall by each decision as usual. The desk prints the bloc's lines, then those of the amendments
that fell, and then the next question.

A bloc is recorded whole or not at all. It's refused if:
- An id isn't on the sheet, isn't pending or is named twice, or a vote leaves out the next question.
- One of it would fall before its turn, as the second of two rivals does if both are adopted.
- It would vote on an amendment while an amendment to that one is still pending. Decide that first, or
  name it in the bloc too. If they're adopted together, the parent is adopted as amended.

### Changes under an open desk
A desk reads the sheet, the rules, any bill and the minutes again for each result. If one of them has a
mistake, the desk stops without recording that result.

A vote is refused once if it names an amendment whose place or words have been corrected since the desk
first read its entry. Each gets a line, in voting order. The first form is for the question on the screen:

    not recorded: A2 has changed since it was put
    not recorded: A1 has changed: page 3, line 12, word 4, strike "thirty days" and insert "sixty years"

Typed again, the vote is taken. There's no warning if the desk, on recording a vote, has since put the
amendment as corrected. A withdrawal needs no warning, and neither it nor another refusal uses one up.
**A desk can't notice a correction made before it read the entry,** as when it's opened afterward.

If the minutes no longer have a decision's line that the desk has seen, the next result is refused once,
whatever it is, and ahead of any other refusal. The desk puts the question as the minutes now stand, and
carries on, since results may have been taken back on purpose:

    not recorded: the minutes no longer have A2 adopted, A1 adopted

## The sheet
Each line is an entry. In every file, blank lines and lines that begin with # are skipped.

    A1 p3 l12 w4 strike "thirty days" insert "sixty days"
    A2 to A1 p3 l12 w1 strike "sixty" insert "ninety"
    A5 p4 l1 w1 thru p4 l6 w9 strike "The Minister ... by order."
    A6 p4 l1 w2 after "Minister" insert "or an inspector"

- `p3 l12 w4` is the page, the line and the number in that line of the first word quoted.
- `to A1` names the parent. The page and line are then the parent's, and `w` counts the words that
  the parent inserts, as the sheet has them.
- `thru` gives a passage's last word, and its quote may be shortened: `...` or `…`, with spaces
  around it, stands for words left out, and a quote without them may stop short. **A strike that
  runs past the end of its line needs `thru`,** and `after` quotes words from one line only.
- In an amendment to the bill, a `strike` that has dots and no `thru` has the sheet refused, and so
  does an `after` that has dots: quote only the words just before the insertion. Dots are `...`, `…` or
  `. . .` anywhere in the affected words, even joined to a word. So a bill's own dots can be struck only
  by using `thru`, and can't be quoted in an `after`.
- **A missing `thru` can't be noticed in a quote without dots,** unless the bill is given and the quote
  runs past the end of its line. The entry then strikes just as many words as it quotes.
- A word is whatever stands between spaces, with its punctuation. Inside quotes, `""` is a quote.
- Words are compared byte for byte. **Straight and curly apostrophes differ,** so a proposal to insert
  `Minister's` isn't identical to one to insert `Minister’s`, and both may be put. The same goes for
  two encodings of an accent.

## The rules
An amendment to an amendment always comes before its parent. Among amendments to the same text, an
adoption drops those that are *identical* to it, *nested* in the words that it strikes, or *competing*
for some of those words. An amendment also falls if its parent falls or is withdrawn. The chamber
supplies the other five rules, none of which has a default:

| Rule | Values | What it decides |
|-|-|-|
| `max_degree` | 1 or more | How deep amendments may go. 2 allows an amendment to an amendment. |
| `order` | `wider_first`, `narrower_first`, `as_listed` | By where they start, by where they end, or as on the sheet. The first two put a passage before or after what's nested in it. |
| `identical_to_rejected` | `falls`, `stands` | A proposal that the chamber has already rejected. |
| `wider_than_adopted` | `falls`, `stands` | One that strikes a passage with an adopted amendment inside. If it stands and is adopted, it replaces that amendment. |
| `rival_insertion` | `falls`, `stands` | Another insertion where one was adopted. If it stands and is adopted, it goes after the first. |

Two proposals are identical if they affect the same words and insert the same words, as amended. One
that has amendments pending isn't identical to anything yet.

## The bill
Each line has a page, a line number and any words, perhaps none. Places must rise, but may skip.
Numbers and words are as in the sheet, but quotation marks are ordinary characters.

    p3 l12 give notice within thirty days of the

An amendment to the bill is *wrong* unless the bill has its places, and its quoted words there. Without
`thru` they must all be on that line, and with it they may be shortened. `check` refuses what `order`
refuses, except that the bill judges entries that quote different words. It prints
`The sheet fits the bill.`, or a line for each wrong entry, in the sheet's order:

    A1: the bill has no p3 l12 w9
    A2: the bill has "days of" at p3 l12 w5; try p3 l12 w4
    A3: the bill has "the" at p3 l12 w7; try p3 l12 w7 thru p3 l13 w1

The first form names a missing start, or else a missing `thru`. The second gives the whole passage or,
without `thru`, as many words as are quoted, up to the line's end. `; try` is added if the entry has no
`thru`, and its words stand in a row at exactly one place that starts on its page. For a strike they
may cross lines and pages, and for an `after` only places within one line count.

**A bill's own dots can have a true sheet refused.** Given `p1 l1 Pay ... $5 a day`, a strike of the
whole line may stop short at `Pay ... $5`. `order` takes those dots for words left out, puts `$5` at
word 5, and so refuses another entry that rightly quotes `day` there. `check` refuses that sheet as
`order` does, with exit code 2. Quoting the passage to its last word mends it.

`engross` prints how many decisions the minutes have and how many amendments are pending, as a comment,
and then every line of the bill, even if it's been emptied. So its output is itself a bill.

- Only adopted amendments to the bill count, in their wording as amended. One that a wider amendment
  replaced leaves no trace. Places always count the bill's original words.
- Words that replace a passage go where its first word stood. An insertion follows its word's place,
  even if that word ends a struck passage. Insertions at one place are in order of adoption.
- It refuses what `status` refuses, and a bill against which an adopted amendment is wrong, even a
  replaced one. Other wrong entries don't stop it.
- It refuses a bill that has one of its own headings, on any line, if that counts a decision or more. Give
  it the original bill, or delete that line to begin a new stage. **Only the heading gives it away:**
  without one, an insertion is made a second time. `check` and `vote` take such a bill.
- `--marked` keeps struck words in brackets, on each line that has any, and puts inserted words in
  braces, after the first bracket: `within [A1: thirty days] {A1: ninety days} of the`.

## How sure it is
**Proved,** for any sheet, rules and results. A bloc counts as its decisions, one after another.

Of the sheet:
- An amendment affects just the words that its place and its quote, or its `thru`, name.
- The voting order has each entry exactly once, before the parent that it names. Amendments to the same
  text are in the order that the rules give, and ties are as on the sheet.
- A sheet that repeats an id or misquotes a parent is refused, with or without `thru`.
- A sheet on which an amendment to the bill has dots and no `thru` is refused, so no question or result
  comes from it. That check refuses no other sheet.

Of the sitting:
- No amendment is voted on while an amendment to it is pending, and none is decided twice.
- Every fall points to a recorded decision, and its reason is true and allowed by the rules.
- After an adoption, nothing that overlaps it stays pending or is voted on, unless `wider_than_adopted`
  or `rival_insertion` lets it stand.
- No proposal is voted on twice, except a rejected one when `identical_to_rejected` is `stands`. One that
  would repeat a vote falls, but never as identical while an amendment to it is pending.
- As long as anything is pending, there's a next question that's ready for a vote. That it's the first
  one pending in the voting order is only tested.
- `status` prints one line for each amendment, with where it stands. A line that isn't pending names
  the right decision, outcome, amendment and relation.

Of the desk:
- A result is refused, and changes nothing, if it has one of the faults under "Results en bloc". One
  without them can always be added to the minutes. That the desk makes no needless refusal of its own
  is only tested.
- A result that's taken adds one decision for each id, in voting order, and no others. The minutes keep
  all that they held. Read back with the same sheet and rules, they give the very same sitting.
- A vote on the question that a desk remembers putting is recorded in those very words, or not at all.
  That it always remembers the one on its screen is only tested.
- A desk owes a warning for each entry that differs from when it last read it, and records no vote on
  that amendment while it does. A refusal for another reason never uses the warning up, and the warning
  has the new words, unless they're the next question. That they're printed, and that a withdrawal
  doesn't use it up, is only tested.
- `vote` announces a result only once it's saved. It then prints a line for each of its amendments, and
  one for each that it dropped, both in voting order, and the next question.
- A desk that has seen the minutes announces no result if their file is missing, or has lost a decision
  since the desk last read or saved it. That it then names each one is only tested.

Of the bill:
- A sheet passes `check` only if no entry is wrong and `order` accepts it. The list of wrong entries has
  just those that are wrong, in order. The rest of each line, after its id, is only tested.
- A desk that has the bill works from no sheet with a wrong entry, going by the bill as it last read it.
- `engross` succeeds only if no adopted amendment is wrong. Without `--marked`, each line of the bill
  is printed word for word as the rules above say. Each adopted amendment that wasn't replaced is
  applied exactly once, none of them strikes another's words, and every other word stays where it was.
- `engross` prints nothing from a bill in which any line reads as a heading that counts a decision.
  Telling such a line from others is only tested.
- `check` and `engross` change no file.

**Where the proofs stop.**
- They don't rule out a crash. They trust the standard library to save a file whole, and to make desks
  take turns.
- They go by the files as they were read. A bill that has lost whole lines may still be accepted, and so
  may minutes, except by a desk that saw those lines. Without the bill, a wrong place or a missing `thru`
  can hide an overlap.
- Working out a proposal's wording as amended, and the words of a question, is only tested. It's proved
  just that each fits on one line, and that a wording is the sheet's own until an amendment to it is
  adopted, and fixed once it's voted on.

**Also only tested:**
- Reading the sheet, the rules and the bill, and that a valid sheet is accepted.
- The Python module, and its agreement with the new reader. They're compared on slips in a sheet, on
  very short quotes, and on some 138,000 characters, each as a whole quote.
- Refusing a sheet that goes beyond `max_degree`, or whose entries quote the bill differently.
- What `order` prints, and what a late amendment does to a sitting.
- The heading that `engross` prints, what `--marked` prints, and that the output reads as a bill.
- That each command uses the files and the typed lines that it's given, the wording of refusals, and
  the exit codes.
- Saving through crashes, and from two desks at once.
- That an open desk keeps up with changes to the sheet, the rules and the bill.

Random sittings, across lines and pages, are compared with an independent model: their order, overlaps,
falls, wordings, blocs, late amendments and engrossed bills, plain and marked. So are `check`'s lines, on
random bills and entries, and an open desk's warnings, as its files change at random.

**Checked on every run:** that the minutes fit the sheet and the rules.

With 20,000 amendments, `order` and `status` take a second or two, and so do a thousand results. The
time for `order` and `status` grows with the square of the sheet's size. If they all amend one parent
and are adopted, `status` takes about three seconds for 9,000. One bloc of all 20,000 takes about three
seconds too. If they all repeat a paragraph of 300 words, or differ in just one of its words, `order`,
`status` and that bloc each take less than a second more.

With those 20,000 and a bill of 400,000 words, `check` takes a tenth of a second, and `engross` about as
long as `status`. A quote with `thru` that has dots, or is wrong, takes time for each of its words times
each of its passage's: about three seconds for 20,000 words quoted from 200,000.

If 20,000 amendments all compete for one word, `order` prints 3 GB, and needs some 20 seconds and 9 GB of
memory.
