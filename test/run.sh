#!/bin/sh
# Plays the built program, $PROGRAM. It runs in an empty folder.
set -e

printf 'snag c1\nundo\npin e5\nsnag c1\nquit\n' | "$PROGRAM" --seed 1 > out
grep -qF '9 right (O), 0 missing (-), 2 extra (+)' out
grep -qF "That's the raindrop" out

# A long game can be undone to its start.
{
  yes 'snag e1
reset' | head -n 10000
  yes undo | head -n 10001
} | "$PROGRAM" snowflake > out
[ "$(grep -c 'nothing to undo' out)" = 1 ]

# So can a move that's typed on a very long line.
{
  printf 'pin '
  yes a1 | head -n 1000000 | tr '\n' ' '
  printf '\nundo\n'
} | "$PROGRAM" > out
[ "$(grep -c 'Pins left: 0 of 1' out)" = 1 ]
[ "$(grep -c 'Pins left: 1 of 1' out)" = 2 ]

# With no seed, the charts vary, and the seed that's printed knits the same one again.
for _ in 1 2 3 4 5; do "$PROGRAM" owl < /dev/null | tee out | grep '(seed'; done > titles
[ "$(sort -u titles | wc -l)" -gt 1 ]
"$PROGRAM" owl --seed "$(sed -n 's/.*(seed \(.*\))$/\1/p' out)" < /dev/null | cmp - out

# Input that can't be read is an error, and so is output that can't be written.
code=0
"$PROGRAM" < . > out 2> errors || code=$?
[ "$code" = 2 ]
grep -q '^lace: ' errors

code=0
"$PROGRAM" < /dev/null >&- 2> errors || code=$?
[ "$code" = 101 ]
