#!/bin/sh
# Arranges large bands, and plans each one's arranged.txt again.
set -eu
. "$(dirname "$0")/random_design.sh"

# A card has all 48 arrangements only if its four threads differ.
holes='a b c d'

# Its arguments are the design and the options.
check() {
  name=$1
  shift
  timeout 60 "$PROGRAM" "$name" band --arrange "$@" > out
  "$PROGRAM" band/arranged.txt again "$@" > out_again
  head -n 1 out | cmp - out_again
  for file in band.svg chart.svg chart.txt compromises.txt; do cmp "band/$file" "again/$file"; done
}

random_design 40 100 abcd "$holes" > forty
check forty --repeat 6 --limit 1000
grep -q '^40 cards, 600 rows: ' out
grep -q ' becomes ' out

# This is the slowest kind: all 48 arrangements tie, and the limit is only just within reach.
random_design 40 100 '?' "$holes" > blank
check blank --repeat 6 --limit 599
grep -q '^40 cards, 600 rows: 0 wrong colors, 40 reversals, ' out
grep -qx 'No card was rearranged.' out

random_design 50 100 abcd "$holes" > fifty
check fifty --repeat 100
grep -q '^50 cards, 10,000 rows: ' out
