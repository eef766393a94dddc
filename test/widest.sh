#!/bin/sh
# Searches the widest ranges with the built program, $PROGRAM, and checks that the report adds up.
set -eu
. "$(dirname "$0")/tables.sh"
budget=${BUDGET:-20000000}

"$PROGRAM" --gold 0..10000 --reinforcements 0..500 --budget "$budget" --levels 7 --workers 16 \
  --history all > out

# The history has each promotion that the levels count, and nobody leaves a level twice, or without
# having come from the one below.
promoted=$(numbers Levels | awk '{ total += $4 } END { print total }')
numbers Promotions | awk -v promoted="$promoted" -v budget="$budget" '
  $6 + 0 != ++times_promoted[$2] { wrong++ }
  END { exit !(wrong == 0 && NR == promoted && NR > budget / 100000) }'

# Each level paid only for the games that its candidates hadn't yet played.
numbers Levels | awk -v budget="$budget" '
  $5 != $3 * ($2 - games_before) { wrong++ }
  { games_before = $2; played += $5 }
  END { exit !(wrong == 0 && budget - 1024 < played && played <= budget) }'
