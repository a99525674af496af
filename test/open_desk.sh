#!/bin/sh
# Corrects all 20,000 entries of a sheet under an open desk, and then empties its minutes.
set -eu
cp "$(dirname "$0")/../example/rules.txt" rules
seq 20000 | sed 's/.*/A& p& l1 w1 strike "a" insert "old"/' > sheet
bloc="$(seq -f A%g 20000 | tr '\n' ' ')adopted"

ulimit -t 40
mkfifo typed printed
"$PROGRAM" vote sheet rules minutes < typed > printed 2> complaints &
exec 3> typed 4< printed

await_question() { grep -q -e '^Next question' -e '^No question' <&4; }
enter() { echo "$1" >&3; await_question; }

await_question
sed -i s/old/new/ sheet
enter "$bloc"
test ! -e minutes
enter "$bloc"
test "$(grep -c '"new"$' minutes)" = 20000
: > minutes
enter 'A1 withdrawn'
test ! -s minutes
exec 3>&-
wait $! || status=$?
test "${status:-0}" = 1

{
  echo 'A1 has changed since it was put'
  seq 2 20000 | sed 's/.*/A& has changed: page &, line 1, word 1, strike "a" and insert "new"/'
  echo "the minutes no longer have $(seq -s ', ' -f 'A%g adopted' 20000)"
} | sed 's/^/amendments: not recorded: /' | cmp - complaints
