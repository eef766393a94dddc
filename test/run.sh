#!/bin/sh
# Tests the built program, $PROGRAM. It runs in an empty folder.
set -eu

"$PROGRAM" --gold 10000 --reinforcements 500 --timing 1 > out
grep -q 'won 1000 of 1000' out
