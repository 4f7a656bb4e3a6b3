# Notes

## Rules that must always hold
1. Every card moves exactly one quarter turn in every row.
2. No card's twist ever passes my limit, in either direction, after any row.
3. No other way of turning a card within the limit gets fewer colors wrong.
4. Of the ways that get that few wrong, none reverses the card less often.
5. If I turn my cards as the chart says, I get the band in the picture, even after a run that failed.
6. Every stitch that differs from my motif is in the list of compromises, and no other is called wrong.
7. A mistake in my design is pointed out and never guessed at, and my design file is never overwritten.
8. A band of over 10,000 rows or 500,000 stitches is never planned, and asking for one leaves my folder as it was. No band within both caps is refused for its size.
9. A comment never hides what follows a carriage return, U+2028 or U+2029. That's a mistake, unless only blanks and carriage returns follow on that line. Adding any other comment to any line of my design, after a blank, changes nothing that's printed or saved.
10. With `--arrange`, every card has exactly the threads that I gave it, and a kept card is as I wrote it. For any other, no order of its threads, S or Z, has a better plan within my limit.
11. Running `arranged.txt` without `--arrange`, with the same limit and repeats, gives the same line of totals and the same four files.
12. A failed run with `--arrange` never leaves files of two bands. A run without it never touches `arranged.txt`, and may take it as its design.
13. `chart.svg`, `chart.txt` and `compromises.txt` all have the same title, which is also `chart.svg`'s name in a browser. It's that of my `title` line, or else the one that my design's file name gives.
14. A title never changes a turn, a total or the picture of the band.
15. However I name the design and the folder, no file is written outside that folder, and no file's contents are read but my design's.

## Other rules
- Slant decides only between plans that tie on wrong colors and on reversals.
- Twist is a card's forward turns less its backward turns, in quarter turns, from 0 at the start. One limit is chosen for all cards, and it holds both ways.
- S and Z describe the thread's path through the card, so an S card turned forward makes a stitch that leans like `/`.
- A reversal is a turn in the opposite direction to the same card's turn in the row before. The first row has none.
- Where two turns tie on colors, reversals and slants, the card takes the one that unwinds it, or turns forward if it has no twist. Ties are settled in order, from row 1 up. A band needn't end untwisted.
- Each chart is enough to weave by alone: it has the threading in the design's symbols, how to set up the cards, and what forward and S mean.
- A band's repeats are planned together, so one repeat may be turned differently from the next.
- A stitch asks for the slant of most of the diagonal outlines that pass its corners. Plain areas, straight edges, `?` cells and the band's edges make no such outline, and outlines run on across repeats.
- A design is refused if two symbols have the same color, or a color is at all transparent.
- A color is one word, and the rest of its line is the yarn's name. So `color # blue green` is blue yarn named green, with no warning.
- A design has to be UTF-8, except in its comments. Otherwise it's refused as a file that can't be read, ahead of any mistake.
- A card may be asked for a color that it doesn't carry. That's a compromise, and not a mistake in the design.
- A card with no wrong colors or rough slants is in the list of compromises only if the limit cost it something, such as a reversal made just to unwind.
- Nothing is saved if the design has a mistake, or if one of the run's files or its draft (such as `.chart.txt.draft`) would be the design itself. Those are the four files, and with `--arrange`, `arranged.txt` too.
- If one of the run's files is write-protected or a symbolic link, none of them is replaced.
- Arrangements whose plans tie go to the card as I wrote it, then to one whose plan turns forward in row 1, then to one with my S or Z, and then to the one whose symbols from A to D come first in ASCII order.
- A `keep` line is a mistake if its list is empty, or has a number that's no card's, a range that runs backward or any other word. So is a second one. That's so without `--arrange` too, where a sound one changes nothing.
- A range in a `keep` line has no blanks in it, and may be of one card, as in `3-3`. A card's number is only digits, and may have leading zeros.
- `arranged.txt` is saved even if no card changed, and replaces one that I've edited. It spells each color as I did, lists my kept cards in order with neighbors joined into ranges, and has no `keep` line if I kept none.
- A run without `--arrange` leaves an earlier `arranged.txt` in the folder, even if that's of another band than the four new files, and says nothing about it.
- `arranged.txt` always has a `title` line, even if the title came from my file's name. Otherwise its sheets would be titled `arranged`, against rule 11.
- Blanks are spaces and tabs. Those inside a title are kept, and `chart.svg` shows a tab as a space.
- A title comes from the file name that I typed, even if that's a link. Only a `.txt` in small letters is dropped, and each byte that isn't UTF-8 becomes one `?`.
- `chart.svg` is made wider for a long title, which is never shrunk, wrapped or cut. It shows U+FFFE and U+FFFF as U+FFFD, since SVG can't hold them.
