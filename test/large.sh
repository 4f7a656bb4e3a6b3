#!/bin/sh
# Plans a band far larger than most weavers would, 100 cards by 2,000 rows, and adds up its chart.
set -eu

awk 'function line(  text, card) {
  for (card = 0; card < 100; card++) text = text substr("abc", 1 + int(rand() * 3), 1)
  return text
}
BEGIN {
  srand(1)
  print "color a red\ncolor b gold\ncolor c navy"
  print "A " line() "\nB " line() "\nC " line() "\nD " line()
  printf "threading "
  for (pair = 0; pair < 50; pair++) printf "SZ"
  print "\nmotif"
  for (row = 0; row < 100; row++) print line()
}' > design

"$PROGRAM" design band --repeat 20 --limit 40 > out
grep -q '^100 cards, 2,000 rows: ' out

awk '/^Row / {
  rows++
  if (NF != 102) broken = 1
  for (field = 3; field <= NF; field++) {
    if ($field !~ /^[FB][*]?$/) broken = 1
    twist[field] += $field ~ /F/ ? 1 : -1
    if (twist[field] > 40 || twist[field] < -40) broken = 1
  }
}
END { exit broken || rows != 2000 }' band/chart.txt

test "$(grep -c '^<use ' band/band.svg)" = 200000
test "$(grep -c '^  Row ' band/compromises.txt)" = "$(grep -c '#e0007a' band/chart.svg)"
