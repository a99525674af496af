#!/bin/sh
# Gives both readers each character in turn, as all that stands between an entry's quotes.
set -eu

python3 - <<'END'
refused = {*range(0x20), *range(0x7F, 0xA0), *range(0x2028, 0x202F), *range(0x2066, 0x206A), 0x20}
surrogates = range(0xD800, 0xE000)

def write(name, codes):
    with open(name, "w", encoding="utf-8", newline="") as sheet:
        for code in codes:
            words = chr(code).replace('"', '""')
            sheet.write(f'A p1 l1 w1 strike "{words}" insert "{words}"\n')

for code in refused:
    write(f"refused-{code:x}", [code])

# Beyond these two planes there are only ideographs, tags and private characters, so sample those.
codes = [*range(0x20000), *range(0x20000, 0x110000, 101)]
write("taken", [code for code in codes if code not in refused and code not in surrogates])
END

"$PROGRAM" compare taken

# The exit code is 2 if both readers refuse the line, and 1 if only one does.
for sheet in refused-*; do
  code=0
  "$PROGRAM" compare "$sheet" 2> complaint || code=$?
  test "$code" = 2
  grep -q "^amendments: $sheet: line 1: " complaint
done
