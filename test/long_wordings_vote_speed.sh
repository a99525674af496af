#!/bin/sh
# In a sitting, a long wording may cost time for each amendment that has it, but not for each pair of
# them, however they lie and whatever becomes of them. Each command takes seconds, or else a minute.
set -eu
cp "$(dirname "$0")/../example/rules.txt" rules

python3 - <<'END'
def write(shape, count, entry):
    with open(shape, "w") as sheet:
        for n in range(1, count + 1):
            print(f"A{n} {entry(n)}", file=sheet)

half = "clause " * 150
write("insertions", 20000, lambda n: f'p1 l1 w1 after "the" insert "{half}{half}{n:05}"')
write("strikes", 20000, lambda n: f'p1 l1 w1 strike "the" insert "{half}{n:05} {half}"')

# These differ only as amended, or amend one parent.
write("amended", 20000, lambda n: f'p1 l1 w1 after "the" insert "{half * 4}"' if n % 2
    else f'to A{n - 1} p1 l1 w600 after "clause" insert "{n:05}"')
write("children", 20000, lambda n: 'p1 l1 w1 after "the" insert "x"' if n == 1
    else f'to A1 p1 l1 w1 strike "x" insert "{half}{half}{n:05}"')
END

ulimit -t 20

# Rivals that differ only in their last word, rejected as a bloc and then read back.
{ seq 20000 | sed 's/.*/A& decided: rejected in decision &/'; echo 'No question remains.'; } > expected
echo $(seq -f A%g 20000) rejected | "$PROGRAM" vote insertions rules minutes > out
tail -n +3 out | cmp expected -
"$PROGRAM" status insertions rules minutes | cmp expected -

# Each shape as one bloc.
for run in insertions:adopted strikes:rejected amended:adopted children:rejected; do
  echo "$run"
  shape=${run%:*} outcome=${run#*:}
  echo $(seq -f A%g 20000) "$outcome" | "$PROGRAM" vote "$shape" rules "$shape.minutes" > out
  test "$(grep -c " decided: $outcome" out)" = 20000
  rm "$shape" "$shape.minutes"
done
