#!/bin/sh
# Takes a long sheet through the commands that read the bill. The bill is one page of 200,000 words,
# which is far too many to look at for each wrong entry.
set -eu
cp "$(dirname "$0")/../example/rules.txt" rules

python3 - <<'END'
def write(name, heading, template):
    with open(name, "w") as file:
        file.write(heading)
        for n in range(1, 20001):
            print(template.replace("N", str(n)), file=file)

rules = "rules: identical_to_rejected falls, wider_than_adopted stands, rival_insertion stands\n"
write("bill", "", "p1 lN a a a a a a a a a N")
write("sheet", "", 'AN p1 lN w9 strike "a N" insert "b"')
write("slipped", "", 'AN p1 lN w8 strike "a N" insert "b"')
write("complaints", "", 'AN: the bill has "a a" at p1 lN w8; try p1 lN w9')
write("minutes", rules, 'AN adopted: page 1, line N, word 9, strike "a N" and insert "b"')
write("plain", "# Decisions: 20000. Pending: 0.\n", "p1 lN a a a a a a a a b")
write("marked", "# Decisions: 20000. Pending: 0.\n", "p1 lN a a a a a a a a [AN: a N] {AN: b}")
END

ulimit -t 20
test "$("$PROGRAM" check sheet rules bill)" = 'The sheet fits the bill.'
"$PROGRAM" check slipped rules bill | cmp - complaints
"$PROGRAM" engross sheet rules minutes bill | cmp - plain
"$PROGRAM" engross --marked sheet rules minutes bill | cmp - marked

# A bill that comes through a pipe is read just once.
seq -f 'A%g adopted' 100 > results
cat bill | { "$PROGRAM" vote sheet rules begun /dev/fd/3 < results > out; } 3<&0
head -n 101 minutes | cmp - begun
