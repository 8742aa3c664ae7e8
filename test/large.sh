#!/bin/sh
# Runs the built program, $PROGRAM, on a very long log and on a very long number.
set -eu
unset VISUAL
export EDITOR=true

echo sandstone > rocks.txt
awk 'BEGIN {
  for (i = 0; i < 100000; i++) print i ".5 | " i + 1 ".5 | sandstone | 10YR 5/3 | 0.25 | medium sand"
}' > good
EDITOR='cp good' "$PROGRAM" long > /dev/null
cmp good long

# Every line is wrong, so each is marked and then unmarked.
sed 's/medium/fine/' good > bad
code=0
echo y | "$PROGRAM" bad 2> err || code=$?
[ "$code" = 1 ]
[ "$(grep -c 'is medium sand' err)" = 200000 ]
tail -n +2 bad.draft | cmp - bad

awk 'BEGIN {
  printf "0 | 1 | sandstone | N5 | 0.24"
  for (i = 0; i < 100000; i++) printf "9"
  print " | fine sand"
}' > precise
"$PROGRAM" precise > /dev/null

# In millimetres these sizes could never be written out, or told from a boundary.
awk 'BEGIN {
  for (i = 0; i < 100000; i++) nines = nines "9"
  print "0 | 1 | sandstone | N5 | -" nines " to " nines " phi | clay to boulder"
  print "1 | 2 | sandstone | N5 | 1." nines " to 3 phi | fine to medium sand"
  for (i = 2; i < 100000; i++) print i " | " i + 1 " | sandstone | N5 | 6.5 to 9 phi | clay to silt"
}' > phi
"$PROGRAM" phi > /dev/null

# Every other interval is lost, and the first of them is very thin.
awk 'BEGIN {
  for (i = 0; i < 100000; i++) nines = nines "9"
  print "0." nines " | 1 | lost core"
  for (i = 1; i < 100000; i += 2) {
    print i " | " i ".5 | lost core"
    print i ".5 | " i + 2 " | sandstone | N5, N6 | 0.15-0.4 | fine to medium sand | wet"
  }
}' > broken
"$PROGRAM" broken > out
awk 'BEGIN {
  print "No errors, and no changes to broken."
  printf "Recovered 75000 of 100000."
  for (i = 1; i < 100000; i++) printf "0"
  print "1 (74.9%)."
}' | cmp - out
