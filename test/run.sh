#!/bin/sh
# Tests the built program, $PROGRAM, on real threads. It runs in an empty folder.
set -eu

# Prints the rows of the table whose title starts with $1, without headings, commas or signs.
rows() {
  sed -n "/^$1/,/^\$/p" out | sed '1,2d; /^$/d; s/[,#%]//g'
}

# With no options, it finds five settings that win 60% of the longest trial, within its margin.
"$PROGRAM" > out
rows Shortlist | awk '
  $5 == 5 && 0.598 <= $7 / $6 && $7 / $6 <= 0.602 { found++ }
  END { exit !(found == 5 && NR == 5) }'

# Far more workers than cores, all racing for the last games of the budget.
"$PROGRAM" --budget 1000003 --first-games 1 --levels 8 --workers 64 > out
grep -q 'played 1,000,003 of 1,000,003 games' out

# The widest ranges and a billion games. The history has each promotion that the levels count, and
# nobody leaves a level twice, or without having come from the one below.
"$PROGRAM" --gold 0..10000 --reinforcements 0..500 --budget 1000000000 --levels 7 --workers 16 \
  --history all > out
promoted=$(rows Levels | awk '{ total += $4 } END { print total }')
rows Promotions | awk -v promoted="$promoted" '
  $6 + 0 != ++times_promoted[$2] { wrong++ }
  END { exit !(wrong == 0 && NR == promoted && NR > 10000) }'

# In that run, each level paid only for the games that its candidates hadn't yet played.
rows Levels | awk '
  $5 != $3 * ($2 - games_before) { wrong++ }
  { games_before = $2; played += $5 }
  END { exit !(wrong == 0 && 1000000000 - 1024 < played && played <= 1000000000) }'

# A bad command line gives its reason, and no report.
status=0
"$PROGRAM" --gold 900..100 > out 2> errors || status=$?
test "$status" -eq 2
test ! -s out
grep -q -e '--gold has to be' errors
