#!/bin/sh
# Tries the built program, $PROGRAM. It runs in an empty folder.
set -e

"$PROGRAM" < /dev/null > out
grep -q 'Lace from One Snag' out
