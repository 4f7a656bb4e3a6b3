# Reviews

Both bugs below have since been fixed, and the owner has answered every question. README.md and
NOTES.md say what holds today.

## 2027-01-07, at d7679b0
One small bug. I saw no wrong turn, total, picture or title, no lost design and no panic.

### Bug: a design can't be read through a link in the output folder

    mkdir library belt
    cp examples/hearts.txt library
    ln -s ../library/hearts.txt belt/design.txt
    tmp/main belt/design.txt belt

- **Right answer:** exit 0, with the four files in belt, titled `design`. The design is sound and
  readable, and none of the run's files would overwrite it. NOTES.md lets a design be a link. The
  same link works with `other`, `belt/out` or `.` as the folder, and a plain file works in its own.
- **What it did:** saved nothing, and exited with 2. It printed `Limits: denied a read of
  "belt/design.txt", since a symbolic link leads it out of its folder`, told the weaver to edit
  package.stet, and ended with `bands: belt/design.txt: access is denied`.
- A linked folder fails too: `ln -s ../library belt/designs`, then
  `tmp/main belt/designs/hearts.txt belt`.

### For the owner to decide
README.md gives both of these, so they aren't bugs, but either could cost a weaver work.
- arranged.txt is laid out to be edited, yet arranging the first design into that folder again
  replaces it, edits and all, with no warning. Should an edited one be kept?
- After hearts with `--arrange`, and then diamonds without it, the folder has the diamonds' sheets
  beside the hearts' arranged.txt. Its title shows that, but the run says nothing. Should it?

### Tried, with nothing found
- 500 random designs of up to 5 cards by 8 rows, against a separate model that tries every plan.
  Half used `--arrange`, with kept cards, and had their arranged.txt run again. They had symbols such
  as `<`, `&` and `\`, shuffled lines, comments, CRLF and limits from 1 up.
- About 60 odd titles, file names, colors and `keep` lines. A design twice over, empty, in UTF-16,
  from a pipe, and cut short at every byte.
- Overwriting the design by its own name, by symbolic and hard links, by `..` and by standard input.
  A folder, a pipe or a dangling link in a saved file's place.
- 30 rounds of three runs at once, 300 kills at random times, and a save that hit a file size limit.
- 50 cards by 10,000 rows and 500,000 by 1, with and without `--arrange` (2 to 7 s), bands just over
  each cap, and the largest `--limit` and `--repeat`.
- Charts and bands in Chromium. Titles of 60 wide characters fit over one card.

Not tried: write protection, since I ran as root; titles in fonts wider than Liberation Sans and
DejaVu Sans; and the slow case in which all arrangements tie, which the owner has accepted.

## 2027-01-07, a second review, at e72cbb5
One more small bug, and the link bug above is still there. I saw no wrong turn, total, picture or
title, no folder with files of two bands after a failed save, and no panic.

### Bug: nothing can be saved in a folder whose path ends in `/.`

    mkdir out
    tmp/main examples/hearts.txt out/.

- **Right answer:** exit 0, with the four files in out. `out/.` names a folder that exists and can be
  written, and `out`, `out/`, `out/./` and `.` all work. A script for several bands makes such a path
  from `"out/$(dirname "$design")"`, whenever the design is in the current folder.
- **What it did:** saved nothing, and exited with 3. Its message doesn't say which path it means:
  `bands: (an invalid path, such as one with a name that's empty, . or .., or contains a slash): the
  path or the operation is invalid`. Old files stay, and a missing folder is made and left empty.
- `./.` and `"$PWD/."` fail in the same way.

### For the owner to decide
None of these breaks a rule, but each could mislead a weaver. I printed to PDF from Chromium, on
upright Letter paper at its default scale.
- Only the first page of a printed chart.svg has the title. README.md's first example, hearts with
  `--repeat 3`, takes two pages, and the break cuts through row 5. The second page, where weaving
  starts, has no title, and the first has no card numbers. Should both be on every page?
- A wide chart.svg loses its right side in print. With 32 cards, all the turns were there, but the
  twist of cards 15 to 32 was cut off. Should the chart fit the paper?
- A comment runs on past a lone carriage return or a U+2028, which some editors show as a line
  break. A motif typed as `.. // top\r#?\r.#\r`, below ordinary lines, is woven as one row of its
  three, with exit 0. Should that be a mistake, as it is where there's no comment?
- `color # blue green` is drawn in pure blue and named `green`, since a color is one word, while
  `dark red` is refused. Should a name that's another color get a warning?

### Tried, with nothing found
- About 100 commands, with options in each order and spelling, odd names and paths, closed or full
  output, and file modes. A design that's replaced while the run waits for the folder's lock.
- Write protection, as root without its power to override file modes: a protected chart.txt,
  arranged.txt and folder. Each gave exit 3 and left the old files as they were.
- 1,845 runs of the built program with `--arrange`, in which each file call in turn was made to fail,
  with five or more errors apiece. Exit 0 always meant five right files.
- Ten bands made from known turns, with 92 colors, of up to 1,001 cards or 10,000 rows. Half had
  their threads shuffled, for `--arrange`. band.svg, and weaving by chart.txt, gave the exact motif.
- 4,000 designs with stray bytes and words, each run with and without a comment on every line. The
  357 that were accepted gave well-formed SVG, and the same four files from their arranged.txt.
- 22 invisible or special characters in titles and file names. Long titles and yarn names in
  Cyrillic, Hebrew, Arabic and emoji, measured in Chromium, stay inside the chart.
- Hearts and diagonals at 10,000 rows, arranged under a limit of 1,000 (6 s and 15 s).

Not tried: a real printer, other browsers, wider fonts, and a network disk or one that ignores case.
