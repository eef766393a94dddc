#!/bin/sh
# Runs the built program, $PROGRAM, with far more threads than cores, so that many straggle with a
# hand. The settings run out long before the budget, so workers sleep and are woken at the end.
set -eu
. "$(dirname "$0")/tables.sh"

for seed in 1 2 3 4 5 6 7 8; do
  # At 100 and 1,000 games, the win rate that's printed is exact.
  timeout 60 "$PROGRAM" --gold 500..1000 --reinforcements 30..49 --timing 14..15 --first-games 100 \
    --factor 10 --levels 3 --budget 1000000000 --workers 32 --seed "$seed" --history all > out
  grep -q '^Tried 20,040 of 20,040 settings' out

  # Every promotion was played, and none that a level's last results allowed was left out.
  numbers Levels | awk '
    NR > 1 && ($3 != promoted || promoted < int(candidates / 10)) { wrong++ }
    { candidates = $3; promoted = $4 }
    END { exit !(wrong == 0 && NR == 3) }'

  # A level promotes its best first, so the results that beat a promotion are earlier promotions.
  # There have to be fewer of those than places in the best fraction.
  numbers Promotions | awk '
    {
      level = $6 + 0
      off = int(10 * ($8 > 60 ? $8 - 60 : 60 - $8) + 0.5)
      better = 0
      for (nearer = 0; nearer < off; nearer++) better += count[level, nearer]
      for (i = 0; i < count[level, off]; i++) better += tied[level, off, i] < $2 + 0
      tied[level, off, count[level, off]++] = $2 + 0

      if (better >= $9 || $9 != int($10 / 10) || $10 < results[level]) wrong++
      results[level] = $10
    }
    END { exit !(wrong == 0 && NR >= 2004 + 200) }'
done
