# The scripts that need a large design source this file. It has no #! line, so it isn't run itself.

# random_design CARDS LINES [CELLS [HOLES]]
#
# Prints a design, which is the same in every run. The motif is drawn from the symbols in CELLS.
# HOLES has a word for each hole from A to D, with the symbols that its threads are drawn from.
random_design() {
  awk -v cards="$1" -v lines="$2" -v cells="${3:-abc}" -v holes="${4:-abc abc abc abc}" '
  function line(symbols,  text, card) {
    for (card = 0; card < cards; card++) {
      text = text substr(symbols, 1 + int(rand() * length(symbols)), 1)
    }
    return text
  }
  BEGIN {
    srand(1)
    print "color a red\ncolor b gold\ncolor c navy\ncolor d tan"
    split(holes, threads, " ")
    for (hole = 1; hole <= 4; hole++) print substr("ABCD", hole, 1), line(threads[hole])
    print "threading " line("SZ") "\nmotif"
    for (row = 0; row < lines; row++) print line(cells)
  }'
}
