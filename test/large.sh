#!/bin/sh
# Runs the built program, $PROGRAM, on a very long log and on a very long number.
set -eu
unset VISUAL
export EDITOR=true

echo sandstone > rocks.txt
awk 'BEGIN {
  for (i = 0; i < 100000; i++) print i ".5 | " i + 1 ".5 | sandstone | 10YR 5/3 | 0.25 | medium sand"
}' > good
EDITOR='cp good' "$PROGRAM" long > /dev/null
cmp good long

# Every line is wrong, so each is marked and then unmarked.
sed 's/medium/fine/' good > bad
code=0
echo y | "$PROGRAM" bad 2> err || code=$?
[ "$code" = 1 ]
[ "$(grep -c 'is medium sand' err)" = 200000 ]
tail -n +2 bad.draft | cmp - bad

awk 'BEGIN {
  printf "0 | 1 | sandstone | N5 | 0.24"
  for (i = 0; i < 100000; i++) printf "9"
  print " | fine sand"
}' > precise
"$PROGRAM" precise > /dev/null
