#!/bin/sh
# Tests the built program, $PROGRAM, on real threads. It runs in an empty folder.
set -eu

# With no options, it finds five settings that win 60% of the longest trial, within its margin.
"$PROGRAM" > out
sed -n '5,/^$/p' out | sed '/^$/d; s/,//g' | awk '
  $5 == 5 && 0.598 <= $7 / $6 && $7 / $6 <= 0.602 { found++ }
  END { exit !(found == 5 && NR == 5) }'

# Far more workers than cores, all racing for the last games of the budget.
"$PROGRAM" --budget 1000003 --first-games 1 --levels 8 --workers 64 > out
grep -q 'played 1,000,003 of 1,000,003 games' out

# A bad command line gives its reason, and no report.
status=0
"$PROGRAM" --gold 900..100 > out 2> errors || status=$?
test "$status" -eq 2
test ! -s out
grep -q -e '--gold has to be' errors

# A report that's cut short is never passed off as whole, even if it's the history that doesn't fit.
# This one has over 200 KB, and the limit is in blocks of 512 bytes.
for blocks in 1 100; do
  status=0
  (
    trap '' XFSZ
    ulimit -f "$blocks"
    "$PROGRAM" --budget 500000 --first-games 16 --history all > out 2> errors
  ) || status=$?
  test "$status" -eq 1
  grep -q 'the output is incomplete' errors
done

# Nor is the help, when the disk is full.
"$PROGRAM" --help > out
grep -q '^usage: promote' out
for option in --help -h; do
  status=0
  "$PROGRAM" "$option" > /dev/full 2> errors || status=$?
  test "$status" -eq 1
  grep -q 'the output is incomplete' errors
done
