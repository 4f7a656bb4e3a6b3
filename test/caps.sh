#!/bin/sh
# Plans a band that's exactly at both caps, 50 cards by 10,000 rows, and asks for larger ones.
# Its argument is the twist limit. slow/caps.sh passes one that's too high to matter.
set -eu
limit=${1:-16}

# Prints a design with this many cards, and a motif of four lines.
design() {
  awk -v cards="$1" 'function line(symbols,  text, card) {
    for (card = 0; card < cards; card++) text = text substr(symbols, 1 + int(rand() * 3), 1)
    return text
  }
  BEGIN {
    srand(1)
    print "color a red\ncolor b gold\ncolor c navy"
    print "A " line("abc") "\nB " line("abc") "\nC " line("abc") "\nD " line("abc")
    print "threading " line("SZS") "\nmotif"
    for (row = 0; row < 4; row++) print line("abc")
  }'
}

# Expects these repeats of a design to be refused, with one line that names the most that fit.
expect_refusal() {
  code=0
  "$PROGRAM" "$1" refused --repeat "$2" --limit "$limit" > out 2> err || code=$?
  test "$code" = 2
  test ! -s out
  test ! -e refused
  test "$(wc -l < err)" -eq 1
  grep -q "10,000 rows and 500,000 stitches.* $3\$" err
}

# A title may be of any length, and this one has a million characters.
awk 'BEGIN { for (word = 0; word < 200000; word++) printf "belt."; print "" }' > title
{ printf 'title '; cat title; design 50; } > fifty
"$PROGRAM" fifty band --repeat 2500 --limit "$limit" > out
grep -q '^50 cards, 10,000 rows: ' out
test "$(grep -c '^Row ' band/chart.txt)" = 10000
test "$(grep -c '^<use ' band/band.svg)" = 500000
for sheet in chart.txt compromises.txt; do head -n 1 "band/$sheet" | cmp - title; done
grep 'xml:space' band/chart.svg | sed 's/<[^>]*>//g' | cmp - title

expect_refusal fifty 2501 2,500
expect_refusal fifty 300000 2,500
design 51 > wider
expect_refusal wider 2500 2,450
