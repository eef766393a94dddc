#!/bin/sh
# Runs test/widest.sh on 15 billion games. That takes about 15 seconds on four cores, if $PROGRAM is
# the whole path of an optimized build.
set -eu
script=$(cd "$(dirname "$0")/../test" && pwd)/widest.sh
folder=$(mktemp -d)
trap 'rm -r "$folder"' EXIT

cd "$folder"
BUDGET=15000000000 sh "$script"
