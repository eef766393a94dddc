#!/bin/sh
# Runs the built program, $PROGRAM, with --current on real threads.
set -eu
. "$(dirname "$0")/tables.sh"

# Checks that the row has the wins that the setting gets in one unbroken run of as many games.
expect_current() {
  gold=$1 reinforcements=$2 timing=$3
  shift 3
  timeout 60 "$PROGRAM" --current "$gold,$reinforcements,$timing" "$@" > out
  set -- $(rows 'Current setting$')
  test "$1 $2 $3 $4" = "#1 $gold $reinforcements $timing"

  "$PROGRAM" --gold "$gold" --reinforcements "$reinforcements" --timing "$timing" --levels 1 \
    --first-games "$6" > alone
  test "$(sed -n 5p alone | tr -d , | awk '{ print $7 }')" = "$7"
}

# Many workers race for a budget of one trial, or for the one that the checks leave.
for workers in 1 3 256; do
  expect_current 800 40 20 --budget 1024 --workers "$workers"
  expect_current 800 40 20 --budget 2048 --within 50 --shortlist 99 --workers "$workers"
done

# It's found whether it was left packed at level 1 or went to the top, even in the widest ranges.
expect_current 10000 500 60 --gold 0..10000 --reinforcements 0..500 --budget 20000000 --workers 32
expect_current 798 39 22 --budget 20000000 --workers 32

# Among over five million candidates, it's counted once.
expect_current 800 40 20 --first-games 2 --levels 1
grep -q '^Tried 5,493,660 of 5,493,660 settings, and played 10,987,320 of' out
