# Reviews

## 2027-01-07, at d7679b0
One small bug. I saw no wrong turn, total, picture or title, no lost design and no panic.

### Bug: a design can't be read through a link in the output folder

    mkdir library belt
    cp examples/hearts.txt library
    ln -s ../library/hearts.txt belt/design.txt
    tmp/main belt/design.txt belt

- **Right answer:** exit 0, with the four files in belt, titled `design`. The design is sound and
  readable, and none of the run's files would overwrite it. NOTES.md lets a design be a link. The
  same link works with `other`, `belt/out` or `.` as the folder, and a plain file works in its own.
- **What it did:** saved nothing, and exited with 2. It printed `Limits: denied a read of
  "belt/design.txt", since a symbolic link leads it out of its folder`, told the weaver to edit
  package.stet, and ended with `bands: belt/design.txt: access is denied`.
- A linked folder fails too: `ln -s ../library belt/designs`, then
  `tmp/main belt/designs/hearts.txt belt`.

### For the owner to decide
README.md gives both of these, so they aren't bugs, but either could cost a weaver work.
- arranged.txt is laid out to be edited, yet arranging the first design into that folder again
  replaces it, edits and all, with no warning. Should an edited one be kept?
- After hearts with `--arrange`, and then diamonds without it, the folder has the diamonds' sheets
  beside the hearts' arranged.txt. Its title shows that, but the run says nothing. Should it?

### Tried, with nothing found
- 500 random designs of up to 5 cards by 8 rows, against a separate model that tries every plan.
  Half used `--arrange`, with kept cards, and had their arranged.txt run again. They had symbols such
  as `<`, `&` and `\`, shuffled lines, comments, CRLF and limits from 1 up.
- About 60 odd titles, file names, colors and `keep` lines. A design twice over, empty, in UTF-16,
  from a pipe, and cut short at every byte.
- Overwriting the design by its own name, by symbolic and hard links, by `..` and by standard input.
  A folder, a pipe or a dangling link in a saved file's place.
- 30 rounds of three runs at once, 300 kills at random times, and a save that hit a file size limit.
- 50 cards by 10,000 rows and 500,000 by 1, with and without `--arrange` (2 to 7 s), bands just over
  each cap, and the largest `--limit` and `--repeat`.
- Charts and bands in Chromium. Titles of 60 wide characters fit over one card.

Not tried: write protection, since I ran as root; titles in fonts wider than Liberation Sans and
DejaVu Sans; and the slow case in which all arrangements tie, which the owner has accepted.
