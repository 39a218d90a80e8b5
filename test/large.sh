#!/bin/sh
# Runs long songs, long files and deep nesting through the built program, $PROGRAM.
set -eu

# Ten trillion beats is the most that can be counted, and would take days to step through.
echo 'routine song = repeat 5000000000000 (step L forward, step R forward, turn left)' > song
"$PROGRAM" song > out
grep -q '^song  *10000000000000  none  *none  1 m by 1 m ' out

# A chain of 100,000 phrases, each of which names the one before.
awk 'BEGIN {
  print "p0 = hold"
  for (i = 1; i <= 100000; i++) print "p" i " = p" i - 1 ", step L left 1m, step R"
  print "routine chain = p100000"
}' > chain
"$PROGRAM" chain > out
grep -q 'Floor   100001 m by 1 m' out

# One line with 100,000 wrong joins.
awk 'BEGIN { printf "routine limp = step L"; for (i = 0; i < 100000; i++) printf ", step L"; print "" }' > limp
code=0
"$PROGRAM" limp > out || code=$?
[ "$code" = 1 ]
[ "$(grep -c 'WRONG FOOT' out)" = 100000 ]

# The deepest nesting that's allowed.
awk 'BEGIN {
  printf "routine deep = "
  for (i = 0; i < 999; i++) printf "("
  printf "hold"
  for (i = 0; i < 999; i++) printf ")"
  print ""
}' > deep
"$PROGRAM" deep > out
grep -q '^deep  *1 ' out

# The aisle gets too narrow on the last move but one of ten trillion beats.
printf '%s\n' 'rows 2' 'aisle 100000000000.99m' \
  'routine creep = repeat 5000000000000 split (step R right 1cm, step L)' > creep
code=0
"$PROGRAM" creep > out || code=$?
[ "$code" = 1 ]
grep -q 'TOO NARROW after beat 9999999999999: it must start at 100000000001 m or more' out

# The move that does it is at the bottom of a chain of 100,000 phrases.
awk 'BEGIN {
  print "rows 2"
  print "p0 = split step R right 1m"
  for (i = 1; i <= 100000; i++) print "p" i " = hold, mirror p" i - 1 ", hold"
  print "routine chain = p100000"
}' > chain
code=0
"$PROGRAM" chain > out || code=$?
[ "$code" = 1 ]
grep -q 'TOO NARROW after beat 100001: it must start at 3 m or more' out

# It's at the end of 100,000 moves, inside the deepest nesting that's allowed.
awk 'BEGIN {
  printf "rows 2\nroutine deep = "
  for (i = 0; i < 998; i++) printf "("
  for (i = 0; i < 100000; i++) printf "hold, "
  printf "split step R right 1m"
  for (i = 0; i < 998; i++) printf ", hold)"
  print ""
}' > deep
code=0
"$PROGRAM" deep > out || code=$?
[ "$code" = 1 ]
grep -q 'TOO NARROW after beat 100001: it must start at 3 m or more' out

# 100,000 wrong joins inside the deepest mirrors, an odd number of them, all name the other foot.
awk 'BEGIN {
  printf "routine image = "
  for (i = 0; i < 997; i++) printf "mirror "
  printf "((step L"
  for (i = 0; i < 100000; i++) printf ", step L"
  print "))"
}' > image
code=0
"$PROGRAM" image > out || code=$?
[ "$code" = 1 ]
[ "$(grep -c 'needs the right foot' out)" = 100000 ]
