#!/bin/sh
# Plans a band that's exactly at both caps, 50 cards by 10,000 rows, and asks for larger ones.
# Its argument is the twist limit. slow/caps.sh passes one that's too high to matter.
set -eu
. "$(dirname "$0")/random_design.sh"
limit=${1:-16}

# Expects these repeats of a design to be refused, with one line that names the most that fit.
expect_refusal() {
  code=0
  "$PROGRAM" "$1" refused --repeat "$2" --limit "$limit" > out 2> err || code=$?
  test "$code" = 2
  test ! -s out
  test ! -e refused
  test "$(wc -l < err)" -eq 1
  grep -q "10,000 rows and 500,000 stitches.* $3\$" err
}

random_design 50 4 > fifty
"$PROGRAM" fifty band --repeat 2500 --limit "$limit" > out
grep -q '^50 cards, 10,000 rows: ' out
test "$(grep -c '^Row ' band/chart.txt)" = 10000
test "$(grep -c '^<use ' band/band.svg)" = 500000

expect_refusal fifty 2501 2,500
expect_refusal fifty 300000 2,500
random_design 51 4 > wider
expect_refusal wider 2500 2,450
