#!/bin/sh
# Arranges large bands, and plans each one's arranged.txt again.
set -eu

# Prints a design with this many cards of four different threads, and 100 lines of these symbols.
design() {
  awk -v cards="$1" -v cells="$2" 'function line(symbols,  text, card) {
    for (card = 0; card < cards; card++) {
      text = text substr(symbols, 1 + int(rand() * length(symbols)), 1)
    }
    return text
  }
  BEGIN {
    srand(1)
    print "color a red\ncolor b gold\ncolor c navy\ncolor d tan"
    print "A " line("a") "\nB " line("b") "\nC " line("c") "\nD " line("d")
    print "threading " line("SZ") "\nmotif"
    for (row = 0; row < 100; row++) print line(cells)
  }'
}

# Its arguments are the design and the options.
check() {
  name=$1
  shift
  timeout 60 "$PROGRAM" "$name" band --arrange "$@" > out
  "$PROGRAM" band/arranged.txt again "$@" > out_again
  head -n 1 out | cmp - out_again
  for file in band.svg chart.svg chart.txt compromises.txt; do cmp "band/$file" "again/$file"; done
}

design 40 abcd > forty
check forty --repeat 6 --limit 1000
grep -q '^40 cards, 600 rows: ' out
grep -q ' becomes ' out

# This is the slowest kind: all 48 arrangements tie, and the limit is only just within reach.
design 40 '?' > blank
check blank --repeat 6 --limit 599
grep -q '^40 cards, 600 rows: 0 wrong colors, 40 reversals, ' out
grep -qx 'No card was rearranged.' out

design 50 abcd > fifty
check fifty --repeat 100
grep -q '^50 cards, 10,000 rows: ' out
