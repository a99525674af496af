#!/bin/sh
# Takes a filibuster through the commands: 20,000 amendments that repeat one paragraph of 300 words.
set -eu
cp "$(dirname "$0")/../example/rules.txt" rules
text=$(yes clause | head -300 | xargs)
seq 20000 | sed "s/.*/A& p& l1 w1 after \"the\" insert \"$text\"/" > spread
seq -w 20000 | sed "s/.*/A& p1 l1 w1 after \"the\" insert \"$text &\"/" > rivals
echo $(seq -f A%05g 20000) rejected > bloc

ulimit -t 20
"$PROGRAM" order spread rules > out
seq 20000 | sed "s/.*/&. A&: page &, line 1, word 1, after \"the\" insert \"$text\"/" | cmp - out

seq 20000 | awk '{ printf "A%05d decided: rejected in decision %d\n", $1, $1 }' > expected
echo 'No question remains.' >> expected
"$PROGRAM" vote rivals rules minutes < bloc > out
tail -n +3 out | cmp expected -
"$PROGRAM" status rivals rules minutes | cmp expected -
