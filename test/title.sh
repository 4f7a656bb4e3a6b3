#!/bin/sh
# A title may be of any length, even on the largest band. This one has a million characters.
set -eu
. "$(dirname "$0")/random_design.sh"

awk 'BEGIN { for (word = 0; word < 200000; word++) printf "belt."; print "" }' > title
{ printf 'title '; cat title; random_design 50 4; } > design
"$PROGRAM" design band --repeat 2500 > out
for sheet in chart.txt compromises.txt; do head -n 1 "band/$sheet" | cmp - title; done
grep 'xml:space' band/chart.svg | sed 's/<[^>]*>//g' | cmp - title
