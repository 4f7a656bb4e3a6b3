#!/bin/sh
# Plans a band far larger than most weavers would, 100 cards by 2,000 rows, and weaves by its chart.
set -eu
. "$(dirname "$0")/random_design.sh"

random_design 100 100 > design
"$PROGRAM" design band --repeat 20 --limit 40 > out
grep -q '^100 cards, 2,000 rows: ' out

awk '/^Row / {
  rows++
  if (NF != 102) broken = 1
  for (field = 3; field <= NF; field++) {
    if ($field !~ /^[FB][*]?$/) broken = 1
    twist[field] += $field ~ /F/ ? 1 : -1
    if (twist[field] > 40 || twist[field] < -40) broken = 1
  }
}
END { exit broken || rows != 2000 }' band/chart.txt

test "$(grep -c '^<use ' band/band.svg)" = 200000
test "$(grep -c '^  Row ' band/compromises.txt)" = "$(grep -c '#e0007a' band/chart.svg)"

# Threads and turns the cards by chart.txt, and compares each stitch with band.svg and the motif. It
# prints the wrong colors and the reversals that it met.
awk 'BEGIN { fill["a"] = "#ff0000"; fill["b"] = "#ffd700"; fill["c"] = "#000080" }
FILENAME == "design" {
  if (in_motif) motif[lines++] = $0
  if ($0 == "motif") in_motif = 1
}
FILENAME ~ /chart/ && /^[A-D]  / {
  for (card = 1; card <= 100; card++) hole[card, index("ABCD", $1) - 1] = $(card + 1)
}
FILENAME ~ /chart/ && /^Row / {
  for (card = 1; card <= 100; card++) {
    step = $(card + 2) ~ /F/ ? 1 : -1
    yarn = hole[card, (twist[card] + (step < 0 ? -1 : 0) + 4000) % 4]
    twist[card] += step
    is_reversal = $2 > 1 && step != last[card]
    if (is_reversal != ($(card + 2) ~ /[*]/)) broken = 1
    last[card] = step
    reversals += is_reversal
    if (yarn != substr(motif[lines - 1 - ($2 - 1) % lines], card, 1)) wrong++
    woven[42 + 14 * (card - 1), 93 + 18 * (2000 - $2)] = fill[yarn]
  }
}
/^<use / {
  split($0, quoted, "\"")
  if (woven[quoted[4], quoted[6]] != quoted[8]) broken = 1
  delete woven[quoted[4], quoted[6]]
}
END { print wrong, reversals; exit broken }' design band/chart.txt band/band.svg > counts

read -r wrong reversals < counts
tr -d , < out | grep -q ": $wrong wrong colors $reversals reversals "
test "$(grep -c '^  Row ' band/compromises.txt)" = "$wrong"
