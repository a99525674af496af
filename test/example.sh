#!/bin/sh
# Runs README.md's example through the built program, $PROGRAM, with the real Python module.
set -eu
cp "$(dirname "$0")"/../example/*.txt .

test "$("$PROGRAM" compare sheet.txt)" = 'Both readers agree on 7 entries.'
"$PROGRAM" order sheet.txt rules.txt | grep -qx '   is nested in A5'
test "$("$PROGRAM" check sheet.txt rules.txt bill.txt)" = 'The sheet fits the bill.'

printf 'A2 adopted\nA1 adopted\nA5 adopted\n' | "$PROGRAM" vote sheet.txt rules.txt minutes.txt > out
test "$(tail -n 1 out)" = 'No question remains.'

"$PROGRAM" status sheet.txt rules.txt minutes.txt > status
diff - status <<'END'
A2 decided: adopted in decision 1
A1 decided: adopted in decision 2
A3 fallen: it is identical to A1 as amended, which was adopted in decision 2
A4 fallen: it competes with A1, which was adopted in decision 2
A5 decided: adopted in decision 3
A7 fallen: it amends A6, which fell when A5 was adopted in decision 3
A6 fallen: it is nested in A5, which was adopted in decision 3
No question remains.
END

"$PROGRAM" engross sheet.txt rules.txt minutes.txt bill.txt > engrossed
diff - engrossed <<'END'
# Decisions: 3. Pending: 0.
p3 l11 An owner who releases "trade waste" shall
p3 l12 give notice within ninety days of the
p3 l13 discharge to the river board.
p4 l1
p4 l2
p4 l6
END

# A sheet that comes through a pipe is read just once.
cat sheet.txt | {
  printf 'A2 adopted\nA1 adopted\nA5 adopted\n' | "$PROGRAM" vote /dev/fd/3 rules.txt piped.txt > out
} 3<&0
cmp minutes.txt piped.txt
