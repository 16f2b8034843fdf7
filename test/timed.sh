#!/bin/sh
# Runs the programs in timed/ as a user's would be built. A .stet script isn't optimized, and big
# integers are then four times slower, which would leave their time limits no room.
set -e
out=$(mktemp -d)
trap 'rm -rf "$out"' EXIT

for source in timed/*.stet; do
  stet build "$source" -o "$out/program"
  "$out/program"
done
