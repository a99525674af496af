#!/bin/sh
# Runs README.md's example through the built program, $PROGRAM, with the real Python module. Each
# command has to print just what README.md shows, even when the example is run a second time.
set -eu
project=$(dirname "$0")/..
mkdir example tmp
cp "$project"/example/*.txt example
ln -s "$PROGRAM" tmp/main

sed -n '/^## Running a sitting/,/^## /s/^    //p' "$project/README.md" > shown
sed -n 's/^\$ //p' shown > commands
test "$(grep -o 'tmp/main [a-z]*' commands | cut -d ' ' -f 2 | xargs)" \
  = 'compare check order vote status engross'

# Blank lines are left out, since in README.md they can't be told from the gaps between paragraphs.
for _ in 1 2; do
  while read -r command; do
    printf '$ %s\n' "$command"
    sh -c "$command" 2>&1 < /dev/null
  done < commands > printed
  grep . printed | diff shown -
done

# A sheet that comes through a pipe is read just once.
cat example/sheet.txt | {
  printf 'A2 adopted\nA1 adopted\nA5 adopted\n' | "$PROGRAM" vote /dev/fd/3 example/rules.txt piped > out
} 3<&0
cmp tmp/minutes.txt piped
