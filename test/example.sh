#!/bin/sh
# Runs README.md's example through the built program, $PROGRAM, with the real Python module.
set -eu
cp "$(dirname "$0")"/../example/*.txt .

test "$("$PROGRAM" compare sheet.txt)" = 'Both readers agree on 7 entries.'
"$PROGRAM" order sheet.txt rules.txt | grep -qx '   is nested in A5'

printf 'A2 adopted\nA1 adopted\nA5 adopted\n' | "$PROGRAM" vote sheet.txt rules.txt minutes.txt > out
test "$(tail -n 1 out)" = 'No question remains.'

"$PROGRAM" status sheet.txt rules.txt minutes.txt > status
diff - status <<'END'
A2 decided: adopted in decision 1
A1 decided: adopted in decision 2
A3 fallen: it is identical to A1 as amended, which was adopted in decision 2
A4 fallen: it competes with A1, which was adopted in decision 2
A5 decided: adopted in decision 3
A7 fallen: it amends A6, which fell when A5 was adopted in decision 3
A6 fallen: it is nested in A5, which was adopted in decision 3
No question remains.
END

# A sheet that comes through a pipe is read just once.
cat sheet.txt | {
  printf 'A2 adopted\nA1 adopted\nA5 adopted\n' | "$PROGRAM" vote /dev/fd/3 rules.txt piped.txt > out
} 3<&0
cmp minutes.txt piped.txt
