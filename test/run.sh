#!/bin/sh
# Tests the built program, $PROGRAM, on real threads. It runs in an empty folder.
set -eu

# Far more workers than cores, all racing for the last games of the budget.
"$PROGRAM" --budget 1000003 --first-games 1 --levels 8 --workers 64 > out
grep -q 'played 1,000,003 of 1,000,003 games' out
