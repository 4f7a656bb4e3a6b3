# Notes

## Rules that must always hold
1. Every card moves exactly one quarter turn in every row, and its twist never passes my limit, in either direction, after any row.
2. No other way of turning a card within the limit gets fewer colors wrong. Of the ways that get that few wrong, none reverses the card less often.
3. If I turn my cards as the chart says, I get the band in the picture. Even a run that fails never leaves files of two bands among its four, or its five with `--arrange`.
4. Every stitch that differs from my motif is in the list of compromises, and no other is called wrong.
5. A mistake in my design is pointed out and never guessed at, and nothing is saved.
6. However I name the design and the folder, my design is never overwritten, no file is written outside that folder, and no file's contents are read but my design's.
7. A band of over 10,000 rows or 500,000 stitches is never planned, and asking for one leaves my folder as it was. No band within both caps is refused for its size.
8. A comment never hides what follows a carriage return, U+2028 or U+2029. That's a mistake, unless only blanks and carriage returns follow on that line. Adding any other comment to any line of my design, after a blank, changes nothing that's printed or saved.
9. With `--arrange`, every card has exactly the threads that I gave it, and a kept card is as I wrote it. For any other, no order of its threads, S or Z, has a better plan within my limit.
10. A run without `--arrange` never touches `arranged.txt`, and may take it as its design. With the same limit and repeats, that gives the same line of totals and the same four files as the run that saved it.
11. `chart.svg`, `chart.txt` and `compromises.txt` all have the same title, which is also `chart.svg`'s name in a browser. It's that of my `title` line, or else the one that my design's file name gives. It never changes a turn, a total or the picture of the band.

## Other rules

### The design
- A design has to be UTF-8, except in its comments. Otherwise it's refused as a file that can't be read, ahead of any mistake.
- A design is refused if two symbols have the same color, or a color is at all transparent.
- A yarn may be named like a color, so `color # blue green` is blue yarn named green, with no warning.
- A card's number in a `keep` line is only digits, and may have leading zeros. A range has no blanks in it, and may be of one card, as in `3-3`.
- A `keep` line is a mistake if its list is empty, or has a number that's no card's, a range that runs backward or any other word. So is a second one. That's so without `--arrange` too, where a sound one changes nothing.
- Blanks are spaces and tabs. Those inside a title are kept, and `chart.svg` shows a tab as a space.
- A title comes from the file name that I typed, even if that's a link. Only a `.txt` in small letters is dropped, and each byte that isn't UTF-8 becomes one `?`.

### The plan
- A band's repeats are planned together, so one repeat may be turned differently from the next.
- A stitch asks for the slant of most of the diagonal outlines that pass its corners. Plain areas, straight edges, `?` cells and the band's edges make no such outline, and outlines run on across repeats.
- A card may be asked for a color that it doesn't carry. That's a compromise, and not a mistake in the design.

### The saved files
- Each chart is enough to weave by alone: it has the threading in the design's symbols, how to set up the cards, and what forward and S mean.
- `chart.svg` is made wider for a long title, which is never shrunk, wrapped or cut. It shows U+FFFE and U+FFFF as U+FFFD, since SVG can't hold them.
- A card with no wrong colors or rough slants is in the list of compromises only if the limit cost it something, such as a reversal made just to unwind.
- `arranged.txt` is saved even if no card changed. It spells each color as I did, lists my kept cards in order with neighbors joined into ranges, and has no `keep` line if I kept none.
- Nothing is saved if one of the run's files, or its draft (such as `.chart.txt.draft`), would be the design itself.
