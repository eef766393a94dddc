#!/bin/sh
# With one worker, the built program, $PROGRAM, prints the same long reports every time. Their
# checksums change only if the game, the search or the report does. Unlike the tests in src/, an
# optimized build runs the real vector instructions.
set -eu

expect_checksum() {
  expected=$1
  shift
  "$PROGRAM" --workers 1 --history all "$@" > out
  test "$(cksum < out)" = "$expected"
}

expect_checksum '3625776397 320356' --budget 5000000 --first-games 100 --factor 3 --levels 8
expect_checksum '3901803464 22568' --budget 3000000 --gold 0..10000 --reinforcements 0..500
expect_checksum '2067522285 224339' --budget 50000 --first-games 3 --factor 2 --levels 11
