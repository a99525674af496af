#!/bin/sh
# Takes a long sheet through every command. Each page has two rivals, with an amendment to each.
set -eu
pages=${PAGES:-1000}
cp "$(dirname "$0")/../example/rules.txt" .

for page in $(seq "$pages"); do
  for rival in A B; do
    echo "$rival$page p$page l1 w1 strike \"old words\" insert \"new $rival\""
    echo "$rival$page.1 to $rival$page p$page l1 w1 strike \"new\" insert \"newer\""
  done
  printf 'A%s.1 adopted\nA%s adopted\n' "$page" "$page" >&3
done > sheet 3> results

test "$("$PROGRAM" compare sheet | tr -d ,)" = "Both readers agree on $((4 * pages)) entries."
test "$("$PROGRAM" order sheet rules.txt | grep -c 'competes with')" = $((2 * pages))
"$PROGRAM" vote sheet rules.txt minutes < results > out
"$PROGRAM" status sheet rules.txt minutes > status
test "$(grep -c ' decided: ' status)" = $((2 * pages))
test "$(grep -c ' fallen: ' status)" = $((2 * pages))
test "$(cut -d ' ' -f 1 status | sort | uniq -d)" = ''

# The same results as one bloc, typed backward, give the same minutes.
{ cut -d ' ' -f 1 results | tac | tr '\n' ' '; echo adopted; } > bloc
"$PROGRAM" vote sheet rules.txt bloc-minutes < bloc > out
cmp minutes bloc-minutes
{ grep ' decided: ' status; grep ' fallen: ' status; echo 'No question remains.'; } > expected
tail -n +3 out | cmp expected -
