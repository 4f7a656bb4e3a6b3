# Card Woven Bands

This program works out how to turn your weaving cards so that they draw a motif of your own.

In tablet weaving, or card weaving, you make a narrow band with a pack of square cards, each of
which has a thread through a hole in each corner. For every row, you give each card a quarter turn,
forward or backward. That brings one of its four threads to the top, as one slanting stitch.

Each turn also twists the threads behind the card. If a card keeps going one way, they wind up until
they're too tight to weave. Turning it back unwinds them, but changes the order of its colors and
the slant of its stitches. So you give the program your threading, your motif and a limit on twist,
and it finds the turns that draw the motif best without letting any card pass that limit.

## A first band
You describe a band in a text file, called a design. This one is examples/chevrons.txt. It has two
yarns and eight cards, and each column of symbols belongs to one card.

    // Chevrons
    title Chevrons for a belt
    color . ivory  // the ground
    color # #a3302a madder red

    A         #..##..#
    B         ##....##
    C         .##..##.
    D         ..####..
    threading SSSSZZZZ

    motif
    ..####..
    .##..##.
    ##....##
    #..##..#

From the project's top folder, build the program, and then plan six repeats of the motif:

    stet build -o tmp/bands
    tmp/bands examples/chevrons.txt tmp/chevrons --repeat 6

The second command prints a line of totals:

    8 cards, 24 rows: 0 wrong colors, 8 reversals, 50 rough slants.

Every stitch has the right color, but each card has to change direction once to stay within the
limit, so 50 stitches lean the wrong way. With `--limit 24`, no card has to. The command also saves
four files in tmp/chevrons:

| File | What it has |
|-|-|
| band.svg | The band as it will look |
| chart.svg | The turning chart, to be read from the bottom up, with each card's twist beside it, and how to set up the cards |
| chart.txt | The same turns as text, from row 1 down, and how to set up the cards |
| compromises.txt | Each wrong color and rough slant, and what a card could do with no twist limit |

Open the pictures in a web browser. There are three more designs to try in examples/. The command
has these options:

- `--repeat N` (`-r`) is how many times to weave the motif. It's 1 by default.
- `--limit N` (`-l`) is the most twist that any card may build up in either direction, in quarter
  turns. It's 16 by default.
- `--arrange` (`-a`) lets the program improve your threading too, as described below.

## How the turns are chosen
A card's *twist* starts at 0, and is its forward turns less its backward turns. Of all the plans
that keep it within your limit, each card gets the best:

1. It has the fewest *wrong colors*, which are stitches that differ from your motif.
2. Ties go to fewer *reversals*, which are turns in the opposite direction to the same card's turn
   in the row before.
3. Further ties go to fewer *rough slants*, which are stitches that lean against a diagonal outline
   in the motif. If a card has many of those, try swapping its S for a Z, or let `--arrange` choose.
4. Any ties that are left are settled from row 1 up. The card takes the turn that unwinds it, or
   turns forward if it has no twist. A band needn't end untwisted.

## Writing a design
Each line before the motif begins with a word that says what it gives.

- `title` is optional, and may come once, anywhere before `motif`. The rest of its line, which can't
  be empty, goes at the top of chart.svg, chart.txt and compromises.txt. Without it, the title is
  the file's name, less its folders, one final `.txt` and the blanks at its ends, so
  `belts/hearts.v2.txt` is titled `hearts.v2`. What a line couldn't hold, such as a line break,
  becomes `?`, and if nothing is left, the title is `Untitled`.
- `color` gives a symbol, a CSS color as one word, and a name if you like. A symbol is any printable
  ASCII character but `?` and `/`.
- `A` to `D` give the yarn in that hole of each card, from left to right, and `threading` gives each
  card's S or Z, which describes the threads' path through it. An S card turned forward makes a
  stitch that leans like `/`. That hasn't been tried on a loom.
- `keep` is optional, and lists the cards that `--arrange` has to leave alone, as in
  `keep 1-2 9 15-16`. Cards count from 1 on the left. Ranges may overlap and come in any order.
- `motif` comes last. Draw it as the band should look from your seat, so its bottom line is woven
  first. Write `?` where any color will do.
- Spaces between symbols and blank lines are ignored.
- A `//` that starts a line, or follows a space or a tab, starts a comment. That runs to the end of
  the line. Any other `//` is read as it stands, so a yarn may be named `lot 12//4`.
- Lines end, and are counted, at line feeds only. Your editor may also break a line at a carriage
  return, U+2028 or U+2029, so one of those in a comment is a mistake, unless only blanks and
  carriage returns follow it on that line. Otherwise a comment is ignored whatever it holds.

Cards start with A at the top nearest you, B below it, and D at the top farthest from you. Forward
turns (top edge away from you) then show A, B, C, D, and backward turns show D, C, B, A. A reversal
shows the same thread twice.

## Arranging the threads
With `--arrange` (`-a`), each card keeps its place and its four threads, but they may go in holes A
to D in any order, and it may be S or Z. Each card that isn't in the `keep` line gets the arrangement
whose plan is best for your repeats and limit. Ties go to the card as you wrote it, then to a plan
that turns forward in row 1, then to your S or Z, and then to the symbols' ASCII order.

The totals and the four files describe the arranged band. After the totals come those of your own
threading and each card that changed, or else `No card was rearranged.` For example, run:

    tmp/bands examples/hearts.txt tmp/hearts --repeat 3 --arrange

That prints:

    16 cards, 48 rows: 0 wrong colors, 230 reversals, 6 rough slants.
    As written: 0 wrong colors, 232 reversals, 0 rough slants.
    Card 3: .##. S becomes ..## S
    Card 14: .##. Z becomes ..## Z

A fifth file, arranged.txt, is your design with the new threading and without its comments. It has a
`title` line even if your title came from the file's name. Running it without `--arrange`, with the
same limit and repeats, gives the same totals and four files. Such a run never touches arranged.txt,
so one that's left in the folder may be of an earlier band, with no warning. To arrange it again,
save into another folder, since a design is never overwritten. Copy arranged.txt before you edit it,
because the next run with `--arrange` into its folder replaces it, edits and all.

## Printing the chart
In print, a chart.svg that's too wide shrinks to the paper's width and keeps its shape, so very wide
charts print small. On screen it keeps its full size. A long chart runs over several pages, and may
break inside a row. The picture's name is the band's title, so turn on the browser's headers to have
that on every page. The cards are numbered above the top row and below row 1.

## How the files are saved
A run replaces the files of an earlier one. If one of its files is write-protected, or its name is a
symbolic link, the run is refused and none is replaced. Your design may be a link, or be in a linked
folder, even inside the folder that you save in.

The old files stay until all four new ones, or five with `--arrange`, have been written as hidden
drafts in the same folder. If the command fails or is interrupted after that, some of those files may
be missing, but the ones that are there all belong to one band. Running it again mends the folder.
Two runs into one folder take turns, unless its disk has no locks.

## Exit codes
The command exits with 0 when the files are saved, even if there are compromises. It exits with 1
for a mistake in the design, with 2 for a wrong command, a design that can't be read or a band
that's too large, and with 3 if a file couldn't be saved. If the files are saved but the totals
can't be printed, it exits with 101, or with 141 for a closed pipe. If memory runs out, it exits
with 102, unless the system ends it first.

## How large a band may be
A band may have at most 10,000 rows, and at most 500,000 stitches. Its rows are the motif's lines
times the repeats, and its stitches are its rows times its cards, `?` cells included. A larger band
is refused before any planning, with the largest `--repeat` that would fit, or with word that the
motif itself is too large. A mistake in the design is reported first. `--limit` has no cap.

The largest bands took about this much time and memory, with random motifs of three colors:

| Cards | Rows | Under a limit of 16 | Under a limit that's too high to matter | Files saved |
|-:|-:|-|-|-|
| 1 | 10,000 | 0.1 s, 35 MB | 1.5 s, 300 MB | 6 MB |
| 50 | 10,000 | 2 s, 1 GB | 70 s, 1.2 GB | 250 MB |
| 500 | 1,000 | 2 s, 1 GB | 10 s, 1 GB | 250 MB |
| 500,000 | 1 | 9 s, 3 GB | 9 s, 3 GB | 1.4 GB |

With `--arrange`, they took:

| Cards | Rows | Under a limit of 16 | Under a limit that's too high to matter |
|-:|-:|-|-|
| 40 | 600 | 0.3 s, 60 MB | 0.5 s, 60 MB |
| 50 | 10,000 | 5 s, 1 GB | 120 s, 1 GB |

Arranging is slowest when all 48 arrangements of each card tie, as under a motif of only `?`, and the
limit is within reach. Planning then takes up to 48 times as long. That was 14 s for 50 cards by
10,000 rows under a limit of 16, and 7 s for 40 cards by 600 rows under a limit of 599. At 50 by
10,000 under a limit in the thousands, expect most of an hour. A kept card costs nothing extra.

## What's proved, and what's only tested
What's *proved* has been checked by Stet's prover for any cards, motif and limit, and what's
*tested* has been tried on examples. The proofs about a band hold whenever planning returns, and
src/rules.stet defines their terms. They start from a design that has been read, and stop at the
stitches, cells and numbers, with each yarn known by its symbol.

### Is my design understood?
It's proved that:
- The command plans the design that it read, with the repeats and the limit that it read from the
  options.
- It passes the title that it read to all three sheets. The texts for chart.txt and compromises.txt
  begin with that title and an empty line.
- Two designs that differ only in their titles are planned as the very same band.

It's only tested that:
- The options and the design, its `keep` line included, are read correctly, and its mistakes are
  found. Generated designs are run with and without comments, and have to give the same output and
  files. With another line break in place of a line feed, they have to be read the same or refused.
- The title is found, in its line or in the file's name, and chart.svg shows it and is named by it.
  Generated designs are run with and without a title, and have to give the same output, band.svg and
  turns.

### Are these the best turns within my limit?
It's proved that:
- Every card makes exactly one quarter turn in every row, and its twist never passes the limit.
- No other plan within the limit has fewer wrong colors than a card's plan. None with as few has
  fewer reversals, and none that ties on both has fewer rough slants.
- Wherever the other turn would have led to just as good a plan, the card takes the turn that
  unwinds it, or turns forward if it has no twist.
- Each card is planned for its own column of the motif, and for the slants of the motif's outlines.
  A `?` cell, or a stitch with only a plain area or straight stripes around it, asks for no slant.
  One with only diagonal stripes around it is never asked to lean across them. That goes for the
  band's edges and corners too.

It's only tested that the program's card behaves like a model whose threads are moved from corner to
corner. Nobody has tried a chart on a real loom.

### If I follow the chart, will I get the band in the picture?
It's proved that:
- The stitches that are passed on to be drawn are those that a card's turns make.
- A turn's cell for chart.txt has that turn's letter, and a star exactly when it's a reversal.
- A card's "Most" is the largest twist that it has either way, and "At end" is its last.

It's only tested that:
- Those are put in the right places in the files, with the right colors, names and words. Tests
  thread and turn the model's cards by chart.txt alone, and by chart.svg alone, going by each
  chart's own labels, and compare the result with band.svg. They use generated designs of up to 12
  cards and 32 rows, one of 101 cards and one of 112 rows. Those of 3 cards and up to 8 rows are
  also compared with every possible plan. test/large.sh checks the colors and reversals of 100 cards
  by 2,000 rows against chart.txt.
- The stitches in band.svg have the right outlines, and the twist in chart.svg has the right
  shading, in a few examples. No test looks at a rendered picture, or at the fringes.
- chart.svg fits the paper, and has its full size on screen. test/print.py measures that in
  Chromium, on upright Letter paper, for up to 1,000 cards. It's skipped if there's no Chromium.
- chart.svg has room for its title. That's tested against the widest characters of Liberation Sans
  and DejaVu Sans, so a long run of wider ones, in another font, could pass the chart's edge.

### Am I told of every compromise?
It's proved that:
- A stitch is picked as a wrong color exactly when it differs from the motif, and as a rough slant
  exactly when it leans against the slant that it was asked for.
- A card's counts of wrong colors, reversals and rough slants are the ones that its plan was ranked
  by, and the totals are their sums. Just as many wrong and rough rows are picked as its counts say.
- A card's figures with no twist limit are those of the best plan under a limit that it can't reach.

It's only tested that those are worded correctly on the screen and in compromises.txt, and that the
printed totals are those of the right band. The tests that weave by chart.txt compare all of both.

### Does `--arrange` find the best threading?
It's proved that:
- With `--arrange`, the command arranges your band around your kept cards, and passes the result on
  to be drawn. Without it, it arranges nothing, and passes on the band as you wrote it.
- An arranged card has exactly the threads that it was given, and is planned for the same column and
  limit. A kept card and its plan are unchanged.
- For any other card, no order of its threads, S or Z, has a better plan within the limit, and ties
  are settled in the order given above. A card is changed only for a strictly better plan.
- arranged.txt is among the files to be saved exactly when `--arrange` is given, and is given the
  arranged cards.

It's only tested that arranged.txt has your colors, kept cards and motif, and that running it gives
the same totals and four files. That's tried on generated designs, and by test/arrange.sh at up to
50 cards by 10,000 rows.

### Are my files safe?
It's proved that:
- The command reads no file's contents but those of the design that you named.
- It changes no file until a design has been read with no mistake found.
- It writes, removes or renames a file only after the system has said that it isn't the design.
  Another program could still move files after the check.
- No new file gets its name until every old file that the run replaces has been removed.

It's only tested that:
- A design can be read through links, a link in a saved file's place is refused, and nothing is
  written outside the folder.
- A run without `--arrange` leaves an existing arranged.txt alone, and one with it refuses a
  write-protected or linked one.
- A file that couldn't be saved is reported.
- The run's files are all of one band after a kill, a power cut, a failing disk or two runs at once.
  That's tried on a simulated machine.

### Will it cope with my band?
It's proved that:
- The command never plans a band that's over either cap, and changes no file or folder if it's asked
  for one. Once it has read a design, it goes on to plan any band that's within both.
- The number that it works out as the largest `--repeat` fits both caps, and one more doesn't.

It's only tested that:
- The line that refuses a band for its size is right, and a band at both caps gets saved.
  test/caps.sh saves one of 50 cards by 10,000 rows, and slow/caps.sh does that under a limit too
  high to matter.
- The command doesn't crash.
