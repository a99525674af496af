# Amendment Voting Sheet Reader

This program is for the clerks at a chamber's voting desk. It reads their sheet of amendments to a bill,
works out the order of the votes, and finds the proposals that are nested, identical or competing. As a
clerk enters each result, it prints the next question and explains which amendments no longer need a
vote. It can also check the sheet against the bill, and print the bill as amended.

It replaces the reader in python/amendment_sheet.py, and calls that module to check that the two agree.

## Running a sitting
Build the program with `stet build`, which needs Python 3.11 or later and a C compiler. That writes
tmp/main, and tmp/main.foreign, which has to stay beside it. Then type the lines below that begin with
`$`, in the project's top folder. The other lines are what you'll see.

**1. Write the sheet.** It has an entry for each amendment, which gives its id, the page, line and word
where it starts, and what it does. Here A2 is an amendment to A1, and A7 is one to A6.

    $ cat example/sheet.txt
    # Clean Water Bill, committee stage
    A1 p3 l12 w4 strike "thirty days" insert "sixty days"
    A2 to A1 p3 l12 w1 strike "sixty" insert "ninety"
    A3 p3 l12 w4 strike "thirty days" insert "ninety days"
    A4 p3 l12 w4 strike "thirty days" insert "one year"
    A5 p4 l1 w1 thru p4 l6 w9 strike "The Minister ... by order."
    A6 p4 l1 w2 after "Minister" insert "or an inspector"
    A7 to A6 p4 l1 w3 after "inspector" insert "of rivers"

You also need the chamber's rules, and the bill with its page and line numbers.

    $ cat example/rules.txt
    # An example only. Each chamber supplies its own.
    max_degree = 2
    order = wider_first
    identical_to_rejected = falls
    wider_than_adopted = stands
    rival_insertion = stands
    $ cat example/bill.txt
    # Clean Water Bill, an extract
    p3 l11 An owner who releases "trade waste" shall
    p3 l12 give notice within thirty days of the
    p3 l13 discharge to the river board.

    p4 l1 The Minister may
    p4 l2 extend the time
    p4 l6 for giving notice, in any one case, by order.

**2. Check the sheet.** `compare` reads it with both the old reader and the new one. `check` makes sure
that each entry quotes the bill truly.

    $ tmp/main compare example/sheet.txt
    Both readers agree on 7 entries.
    $ tmp/main check example/sheet.txt example/rules.txt example/bill.txt
    The sheet fits the bill.

**3. List the voting order.** An amendment to an amendment comes before its parent.

    $ tmp/main order example/sheet.txt example/rules.txt
    1. A2: in A1, word 1, strike "sixty" and insert "ninety"
    2. A1: page 3, line 12, word 4, strike "thirty days" and insert "sixty days"
       competes with A3, A4
    3. A3: page 3, line 12, word 4, strike "thirty days" and insert "ninety days"
       competes with A1, A4
    4. A4: page 3, line 12, word 4, strike "thirty days" and insert "one year"
       competes with A1, A3
    5. A5: page 4, line 1, word 1 through page 4, line 6, word 9, strike "The Minister ... by order."
       contains A6
    6. A7: in A6, word 3, after "inspector" insert "of rivers"
    7. A6: page 4, line 1, word 2, after "Minister" insert "or an inspector"
       is nested in A5

**4. Enter the results.** `vote` opens a *desk*, which puts each question and saves each result in a
file of *minutes*. It carries on from any minutes that exist, so this example first removes those of an
earlier try. In a real sitting, keep the minutes, leave out the `printf`, and type each result as it's
declared.

    $ rm -f tmp/minutes.txt
    $ printf 'A2 adopted\nA1 adopted\nA5 adopted\n' | tmp/main vote example/sheet.txt example/rules.txt tmp/minutes.txt
    The minutes have 0 decisions.
    Next question: A2: in A1, word 1, strike "sixty" and insert "ninety"
    A2 decided: adopted in decision 1
    Next question: A1 as amended: page 3, line 12, word 4, strike "thirty days" and insert "ninety days"
    A1 decided: adopted in decision 2
    A3 fallen: it is identical to A1 as amended, which was adopted in decision 2
    A4 fallen: it competes with A1, which was adopted in decision 2
    Next question: A5: page 4, line 1, word 1 through page 4, line 6, word 9, strike "The Minister ... by order."
    A5 decided: adopted in decision 3
    A7 fallen: it amends A6, which fell when A5 was adopted in decision 3
    A6 fallen: it is nested in A5, which was adopted in decision 3
    No question remains.

**5. See where each amendment stands.** You can do this at any time once there are minutes.

    $ tmp/main status example/sheet.txt example/rules.txt tmp/minutes.txt
    A2 decided: adopted in decision 1
    A1 decided: adopted in decision 2
    A3 fallen: it is identical to A1 as amended, which was adopted in decision 2
    A4 fallen: it competes with A1, which was adopted in decision 2
    A5 decided: adopted in decision 3
    A7 fallen: it amends A6, which fell when A5 was adopted in decision 3
    A6 fallen: it is nested in A5, which was adopted in decision 3
    No question remains.

**6. Engross the bill,** which means to print it as amended. A5 has emptied the lines of page 4.

    $ tmp/main engross example/sheet.txt example/rules.txt tmp/minutes.txt example/bill.txt
    # Decisions: 3. Pending: 0.
    p3 l11 An owner who releases "trade waste" shall
    p3 l12 give notice within ninety days of the
    p3 l13 discharge to the river board.
    p4 l1
    p4 l2
    p4 l6

## The commands
| Command | What it does |
|-|-|
| `compare SHEET` | Names each field on which the two readers differ. It also checks that the new reader understands what the Python module writes. |
| `check SHEET RULES BILL` | Lists the entries that misquote the bill. |
| `order SHEET RULES` | Lists the amendments in voting order, each with those that it overlaps. |
| `vote SHEET RULES MINUTES [BILL]` | Takes results as they're typed. If it's given the bill, an entry that misquotes it is a mistake in the sheet. |
| `status SHEET RULES MINUTES` | Lists every amendment as pending, decided, withdrawn or fallen. |
| `engross SHEET RULES MINUTES BILL [--marked]` | Prints the bill as amended so far. |

The exit code is 1 if a result was refused, the readers differ or `check` finds a wrong entry. It's 2
for a bad file or command line, or if the minutes or the output can't be written.

## At the desk
Type one result to a line: one or more ids, and then `adopted`, `rejected` or `withdrawn`. A vote has to
include the next question, but any pending amendment may be withdrawn. Ctrl-D closes the desk, and
running `vote` again carries on. Several desks may share the minutes.

The minutes are plain text, with a heading and then a line for each decision. To take back the last
result, delete its line, or each of a bloc's lines.

Late amendments may be added to the sheet during a sitting, and count as if they had always been there.
If one reaches the sheet after its parent's vote, take it off again, or take back that vote and any
after it.

### Results en bloc
A line such as `G3 G1 G2 adopted` gives one result to several pending amendments, wherever they stand in
the order. They're recorded in voting order, each with its own decision and its own line of the minutes,
and others fall by each decision as usual. The desk prints the bloc's lines, then those of the amendments
that fell, and then the next question.

A bloc is recorded whole or not at all. It's refused if:
- An id isn't on the sheet, isn't pending or is named twice, or a vote leaves out the next question.
- One of it would fall before its turn, as the second of two rivals does if both are adopted.
- It would vote on an amendment while an amendment to that one is still pending. Decide that first, or
  name it in the bloc too. If they're adopted together, the parent is adopted as amended.

### Changes under an open desk
A desk reads the sheet, the rules, any bill and the minutes again for each result. If one of them has a
mistake, the desk stops without recording that result.

A vote is refused once if it names an amendment whose place or words have been corrected since the desk
first read its entry. Each gets a line, in voting order. The first form is for the question on the screen:

    not recorded: A2 has changed since it was put
    not recorded: A1 has changed: page 3, line 12, word 4, strike "thirty days" and insert "sixty years"

Typed again, the vote is taken. There's no warning if the desk, on recording a vote, has since put the
amendment as corrected. A withdrawal needs no warning, and neither it nor another refusal uses one up.

If the minutes no longer have a decision's line that the desk has seen, the next result is refused once,
whatever it is, and ahead of any other refusal. The desk puts the question as the minutes now stand, and
carries on, since results may have been taken back on purpose:

    not recorded: the minutes no longer have A2 adopted, A1 adopted

## The sheet
Each line is an entry. In every file, blank lines and lines that begin with # are skipped.

    A1 p3 l12 w4 strike "thirty days" insert "sixty days"
    A2 to A1 p3 l12 w1 strike "sixty" insert "ninety"
    A5 p4 l1 w1 thru p4 l6 w9 strike "The Minister ... by order."
    A6 p4 l1 w2 after "Minister" insert "or an inspector"

- `p3 l12 w4` is the page, the line and the number in that line of the first word quoted.
- `to A1` names the parent. The page and line are then the parent's, and `w` counts the words that
  the parent inserts, as the sheet has them.
- `thru` gives a passage's last word, and its quote may be shortened: `...` or `…`, with spaces
  around it, stands for words left out, and a quote without them may stop short. **A strike that
  runs past the end of its line needs `thru`,** and `after` quotes words from one line only.
- In an amendment to the bill, a `strike` that has dots and no `thru` has the sheet refused, and so
  does an `after` that has dots: quote only the words just before the insertion. Dots are `...`, `…` or
  `. . .` anywhere in the affected words, even joined to a word. So a bill's own dots can be struck only
  by using `thru`, and can't be quoted in an `after`.
- A word is whatever stands between spaces, with its punctuation. Inside quotes, `""` is a quote.
- Words are compared byte for byte.

## The rules
An amendment to an amendment always comes before its parent. Among amendments to the same text, an
adoption drops those that are *identical* to it, *nested* in the words that it strikes, or *competing*
for some of those words. An amendment also falls if its parent falls or is withdrawn. The chamber
supplies the other five rules, none of which has a default:

| Rule | Values | What it decides |
|-|-|-|
| `max_degree` | 1 or more | How deep amendments may go. 2 allows an amendment to an amendment. |
| `order` | `wider_first`, `narrower_first`, `as_listed` | By where they start, by where they end, or as on the sheet. The first two put a passage before or after what's nested in it. |
| `identical_to_rejected` | `falls`, `stands` | A proposal that the chamber has already rejected. |
| `wider_than_adopted` | `falls`, `stands` | One that strikes a passage with an adopted amendment inside. If it stands and is adopted, it replaces that amendment. |
| `rival_insertion` | `falls`, `stands` | Another insertion where one was adopted. If it stands and is adopted, it goes after the first. |

Two proposals are identical if they affect the same words and insert the same words, as amended. One
that has amendments pending isn't identical to anything yet.

## The bill
Each line has a page, a line number and any words, perhaps none. Places must rise, but may skip.
Numbers and words are as in the sheet, but quotation marks are ordinary characters.

    p3 l12 give notice within thirty days of the

An amendment to the bill is *wrong* unless the bill has its places, and its quoted words there. Without
`thru` they must all be on that line, and with it they may be shortened. `check` refuses what `order`
refuses, except that the bill judges entries that quote different words. It prints
`The sheet fits the bill.`, or a line for each wrong entry, in the sheet's order:

    A1: the bill has no p3 l12 w9
    A2: the bill has "days of" at p3 l12 w5; try p3 l12 w4
    A3: the bill has "the" at p3 l12 w7; try p3 l12 w7 thru p3 l13 w1

The first form names a missing start, or else a missing `thru`. The second gives the whole passage or,
without `thru`, as many words as are quoted, up to the line's end. `; try` is added if the entry has no
`thru`, and its words stand in a row at exactly one place that starts on its page. For a strike they
may cross lines and pages, and for an `after` only places within one line count.

`engross` prints how many decisions the minutes have and how many amendments are pending, as a comment,
and then every line of the bill, even if it's been emptied. So its output is itself a bill.

- Only adopted amendments to the bill count, in their wording as amended. One that a wider amendment
  replaced leaves no trace. Places always count the bill's original words.
- Words that replace a passage go where its first word stood. An insertion follows its word's place,
  even if that word ends a struck passage. Insertions at one place are in order of adoption.
- It refuses what `status` refuses, and a bill against which an adopted amendment is wrong, even a
  replaced one. Other wrong entries don't stop it.
- It refuses a bill that has one of its own headings, on any line, if that counts a decision or more. Give
  it the original bill, or delete that line to begin a new stage. `check` and `vote` take such a
  bill.
- `--marked` keeps struck words in brackets, on each line that has any, and puts inserted words in
  braces, after the first bracket: `within [A1: thirty days] {A1: ninety days} of the`.

## Limits that a clerk could meet
**Nothing warns of these mistakes:**
- **A bill or a sheet that's cut short** is read as if it were whole, so long as what's left is valid.
  `engross` then prints a short bill, and an entry that has lost its `insert` becomes a bare strike.
- **A pending entry that's deleted** from the sheet is never put. Nor is one that's numbered `#4`, since
  that line is a comment. At the prompt, `#A2 adopted` is a comment too.
- **Minutes under a mistyped name** begin a second sitting. The only sign is
  `The minutes have 0 decisions.`
- **Minutes that are shared by a hard link** part at the first result, which goes only to the name that
  the desk was given. A symbolic link works.
- **Minutes that have lost whole lines** look like results taken back, except to an open desk that saw
  those lines. The minutes don't mark a bloc, so losing some of its lines takes back only those.
- **A wrong `thru` on a quote that stops short** passes `check`, if the bill has that place and the
  quote fits before it. End the quote with the passage's last word, as in `The Minister ... by order.`
- **A wrong place or a missing `thru`** can hide an overlap if the bill isn't given, so that one word is
  amended twice. Without `thru`, an entry strikes just as many words as it quotes. The bill shows that
  `thru` is missing only if the quote runs past the end of its line.
- **A correction that was made before a desk read the entry** gets no warning, as when the desk is
  opened afterward.
- **The wrong bill** is engrossed if the adopted amendments fit it, since the minutes don't record the
  bill. Only its heading gives an engrossed bill away, and without that an insertion is made again.

**These may be a surprise:**
- **Only `status` says that a late amendment fell at once,** by an earlier decision. The desk doesn't.
- **Straight and curly apostrophes differ,** so a proposal to insert `Minister's` isn't identical to one
  to insert `Minister’s`, and both may be put. The same goes for two encodings of an accent.
- **`order` compares amendments as the sheet has them,** so two that it calls identical may yet be
  amended apart.
- **A bloc that rejects two copies is refused** if `identical_to_rejected` is `falls`, since the second
  would fall before its turn. Leave that one out.
- **A bill's own dots can have a true sheet refused.** Given `p1 l1 Pay ... $5 a day`, a strike of the
  whole line may stop short at `Pay ... $5`. `order` takes those dots for words left out, puts `$5` at
  word 5, and so refuses another entry that rightly quotes `day` there. `check` refuses that sheet as
  `order` does, with exit code 2. Quoting the passage to its last word mends it.

**Very large sheets take time.** With 20,000 amendments, `order`, `status`, `engross` and one bloc of
them all each took between 2.5 and 5 seconds when measured. That time grows with the square of the
sheet's size. These shapes are slower:
- If 20,000 amendments each strike from some word to the end of a bill of 400,000 words, with dots,
  `check` takes up to a minute. One quote that has dots, or is wrong, takes time for each of its words
  times each of its passage's.
- If one amendment inserts a whole new bill of that size, and 5,000 amendments to it are adopted,
  `status` takes 30 to 45 seconds.
- If 20,000 amendments all compete for one word, `order` prints 3 GB, and needs 9 GB of memory and about
  half a minute.

## What is proved
The compiler proves each of these for any sheet, rules and results. A bloc counts as its decisions, one
after another.

About the sheet:
- An amendment affects just the words that its place and its quote, or its `thru`, name.
- The voting order has each entry exactly once, before the parent that it names. Amendments to the same
  text are in the order that the rules give, and ties are as on the sheet.
- A sheet that repeats an id or misquotes a parent is refused, with or without `thru`.
- A sheet on which an amendment to the bill has dots and no `thru` is refused, so no question or result
  comes from it. That check refuses no other sheet.

About the sitting:
- No amendment is voted on while an amendment to it is pending, and none is decided twice.
- Every fall points to a recorded decision, and its reason is true and allowed by the rules.
- After an adoption, nothing that overlaps it stays pending or is voted on, unless `wider_than_adopted`
  or `rival_insertion` lets it stand.
- No proposal is voted on twice, except a rejected one when `identical_to_rejected` is `stands`. One that
  would repeat a vote falls, but never as identical while an amendment to it is pending.
- As long as anything is pending, there's a next question that's ready for a vote.
- A proposal's wording is the sheet's own until an amendment to it is adopted, and is fixed once it's
  voted on. Each wording and each question fits on one line.
- `status` prints one line for each amendment, with where it stands. A line that isn't pending names
  the right decision, outcome, amendment and relation.

About the desk:
- A result that has one of the faults under "Results en bloc" can't be added to the minutes, and leaves
  them as they were. Any other that the desk passes on to them is added.
- A result that's taken adds one decision for each id, in voting order, and no others. The minutes keep
  all that they held. Read back with the same sheet and rules, they give the very same sitting.
- A vote on the question that a desk remembers putting is recorded in those very words, or not at all.
- A desk owes a warning for each entry that differs from when it last read it, and records no vote on
  that amendment while it does. A refusal for another reason never uses the warning up, and the warning
  has the new words, unless they're the next question.
- `vote` announces a result only once it's saved. It then prints a line for each of its amendments, and
  one for each that it dropped, both in voting order, and the next question.
- A desk that has seen the minutes announces no result if their file is missing, or has lost a decision
  since the desk last read or saved it.

About the bill:
- A sheet passes `check` only if no entry is wrong and `order` doesn't refuse it. The list of wrong
  entries has the ids of just those that are wrong, in order.
- A desk that has the bill works from no sheet with a wrong entry, going by the bill as it last read it.
- `engross` succeeds only if no adopted amendment is wrong. Without `--marked`, each line of the bill
  is printed word for word as the rules above say. Each adopted amendment that wasn't replaced is
  applied exactly once, none of them strikes another's words, and every other word stays where it was.
- `engross` prints nothing until it has looked at every line of the bill, and has recognized none as its
  own heading with a decision counted.
- `check` and `engross` change no file.

The proofs don't rule out a crash. They go by the files as they were read, and they trust the standard
library to save a file whole and to make desks take turns. That the minutes fit the sheet and the rules
is checked on every run.

## What is only tested
About the files:
- The sheet, the rules and the bill are read rightly, and a valid sheet is accepted.
- The Python module works, and agrees with the new reader. They're compared on slips in a sheet, on very
  short quotes, and on some 138,000 characters, each as a whole quote.
- A sheet is refused if it goes beyond `max_degree`, or if its entries quote the bill differently.
- Each command uses the files and the typed lines that it's given, words its refusals rightly, and ends
  with the right exit code.

About the sitting:
- `order` prints the right list, and the next question is the first one pending in it.
- A proposal's wording as amended, and the words of a question, are worked out rightly.
- A late amendment counts as if it had always been on the sheet.

About the desk:
- It makes no needless refusal of its own, and always remembers the question on its screen.
- Its warnings are printed, a withdrawal doesn't use one up, and each lost decision is named.
- It keeps up with changes to the sheet, the rules and the bill.
- Results are saved whole through crashes, and from two desks at once.

About the bill:
- Each line from `check` says the right thing after its id.
- `engross` prints the right heading, and tells such a heading from other lines.
- `--marked` prints the right marks, and the output of `engross` reads as a bill.

Random sittings, across lines and pages, are compared with an independent model: their order, overlaps,
falls, wordings, blocs, late amendments and engrossed bills, plain and marked. So are `check`'s lines, on
random bills and entries, and an open desk's warnings, as its files change at random.

## Changing the program
NOTES.md has the rules that must always hold, and the finer ones that this page leaves out. Run
`stet prove --thorough` for the proofs, and `stet test --thorough --scripts` for the tests.

| To change | Start in src/ at |
|-|-|
| The command line | main.stet |
| How the sheet, the rules and the bill are read | business.stet, shorthand.stet, rules.stet, bill.stet |
| How quotes are checked | quotes.stet, and fit.stet for the bill |
| The voting order, and what overlaps | agenda.stet, span.stet, relation.stet |
| What falls, and wordings as amended | sitting.stet, wording.stet |
| The saved minutes, or what's typed at the prompt | minutes.stet, typed_line.stet |
| The open desk, and what it warns of | desk.stet, warnings.stet |
| What's printed | report.stet, engrossing.stet |

The tests are in src/*.tests, and those of whole commands share scenes.tests. The scripts in test/ run
the built program, mostly on large inputs.
