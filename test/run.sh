#!/bin/sh
# Plays the built program, $PROGRAM. It runs in an empty folder.
set -e

printf 'snag c1\nundo\npin e5\nsnag c1\nquit\n' | "$PROGRAM" --seed 1 > out
grep -qF '9 right (O), 0 missing (-), 2 extra (+)' out
grep -qF "That's the raindrop" out
