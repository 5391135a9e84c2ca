#!/bin/sh
# Plays the built program, $PROGRAM. It runs in an empty folder.
set -eu

"$PROGRAM" --seed 1 < /dev/null > out
grep -q 'You bowed to the Duchess' out
