#!/bin/sh
# Runs the checks of the built program, $PROGRAM, on real threads.
set -eu

# With one level, the search doesn't depend on the workers, so the whole report mustn't either.
expect_same_report() {
  ending=$1
  shift
  "$PROGRAM" --levels 1 "$@" --workers 1 > expected
  grep -q "^Confirmed .*$ending\$" expected
  for workers in 3 32; do
    timeout 60 "$PROGRAM" --levels 1 "$@" --workers "$workers" > out
    cmp expected out
  done
}

ranges='--gold 0..1500/50 --reinforcements 0..60/5 --timing 5..60/5'
expect_same_report 'games.' $ranges --first-games 4 --within 5 --shortlist 40
expect_same_report 'ran out.' $ranges --first-games 4 --within 5 --shortlist 40 --budget 500000
expect_same_report 'near enough.' $ranges --first-games 16 --within 20 --shortlist 5000

# Over five million candidates, of which thousands are checked.
expect_same_report 'games.' --first-games 2 --within 20 --shortlist 2000
grep -q '^Tried 5,493,660 of 5,493,660 settings' out

# Confirming none exits with 3, unless the report can't be written.
status=0
"$PROGRAM" --gold 0 --reinforcements 0 --within 1 > out || status=$?
test "$status" -eq 3
grep -q '^Confirmed 0 of 0 checked, in 0 games. No other tried setting was near enough.$' out

status=0
"$PROGRAM" --gold 0 --reinforcements 0 --within 1 > /dev/full 2> errors || status=$?
test "$status" -eq 1
