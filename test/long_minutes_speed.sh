#!/bin/sh
# Reads the finished minutes of long sheets of each shape. If the time grows with the square of the
# sheet's size, each takes a few seconds at most. If it grows with the cube, it takes minutes.
set -eu
sed 's/^max_degree.*/max_degree = 99999/' "$(dirname "$0")/../example/rules.txt" > rules

python3 - <<'END'
def write(shape, amendments):
    """Each amendment is its id, its parent, its word, what it strikes and what it inserts."""
    with open(f"{shape}.sheet", "w") as sheet, open(f"{shape}.minutes", "w") as minutes:
        print("rules: identical_to_rejected falls, wider_than_adopted stands, rival_insertion stands", file=minutes)
        for id, parent, word, old, new in amendments:
            to, where = (f" to {parent}", f"in {parent}") if parent else ("", "page 1, line 1")
            print(f'{id}{to} p1 l1 w{word} strike "{old}" insert "{new}"', file=sheet)
            print(f'{id} adopted: {where}, word {word}, strike "{old}" and insert "{new}"', file=minutes)

count = 9000
write("spread", [(f"A{n}", None, n + 1, "a", "b") for n in range(count)])
write("one-parent", [(f"A{n}", "P", n + 1, "a", "a") for n in range(count)] + [("P", None, 1, "a", " ".join("a" * count))])
write("chain", [(f"A{n}", n and f"A{n - 1}", 1, "a", "a") for n in reversed(range(5000))])
END

ulimit -t 40
for shape in spread one-parent chain; do
  echo "$shape"
  "$PROGRAM" status "$shape.sheet" rules "$shape.minutes" > status
  test "$(grep -c ' decided: adopted' status)" = "$(grep -c . "$shape.sheet")"
done
