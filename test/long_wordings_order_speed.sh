#!/bin/sh
# `order` may read each long wording, but not for each pair of amendments. Each command takes a few
# seconds, or else a minute.
set -eu
cp "$(dirname "$0")/../example/rules.txt" rules
ulimit -t 20

# One paragraph at 20,000 places.
text=$(yes clause | head -300 | xargs)
seq 20000 | sed "s/.*/A& p& l1 w1 after \"the\" insert \"$text\"/" > spread
"$PROGRAM" order spread rules > out
seq 20000 | sed "s/.*/&. A&: page &, line 1, word 1, after \"the\" insert \"$text\"/" | cmp - out

# Copies of two wordings at one place. Every pair of these is printed, so they're fewer and longer.
python3 - > copies <<'END'
text = "clause " * 3000
for n in range(1, 4001):
    print(f'A{n} p1 l1 w1 after "the" insert "{text}{n % 2}"')
END
test "$("$PROGRAM" order copies rules | grep -c 'is identical to')" = 4000
