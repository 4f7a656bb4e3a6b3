import sim
import ./loom { card_of }
import ./samples { random_sample, sample_of_size }

const sample = """
  // Two cards
  color . ivory
  color # #8b1e2d madder red

  A # .
  B ..
  C .#
  D ##
  threading SZ

  motif
  #?
  . #
  """

// For the tests in which the file's name doesn't matter.
pub fn parsed(file: [u8]) -> Design { parse(file, "design.txt") }

test "a design is read" {
  design = parsed(sample)
  expect design.cards == [card_of("S#..#"), card_of("Z..##")]
  expect design.motif == [[some('#'), none], [some('.'), some('#')]]
  expect design.dyes.get('#')
    == Dye { color: colors.rgb(0x8b, 0x1e, 0x2d), spelling: "#8b1e2d", name: "madder red" }
  expect design.dyes.get('.')
    == Dye { color: colors.rgb(255, 255, 240), spelling: "ivory", name: "ivory" }
}

test "a file from a Windows editor reads the same" {
  expect parsed("\u{feff}" + sample.replace("\n", "\r\n").replace(" .", "\t.")) == parsed(sample)
}

test "a yarn's name keeps every slash that starts no comment" {
  name = "{each("lot 12", "lot /4", "é\u{a0}")}{each("/", "//", "///", " /", "/ /")}{each("", "4", " 4")}"
  expect parsed(sample.replace("madder red", name)).dyes.get('#')?.name == name
}

test "a line that's only a comment is skipped, whatever blanks or marks come before it" {
  start = each("", " ", "\t", "\r", "\u{c}", "\u{feff}", "\u{feff}\u{feff}")
  expect parsed(start + sample) == parsed(sample)
}

test "a design is read as an editor shows it, or else refused" (seed: u32) {
  var lines = List<Text>()
  for line in "keep 1\ntitle Hearts\n{random_sample(seed).file()}".lines() {
    lines.push("{line}{sim.one_of(["", " //", "\t// note"])}")
    if Sim.below(3) == 0 { lines.push(sim.one_of(["", " \t", "// note"])) }
  }

  // An editor ends a line at any of these, as it does at a line feed.
  line_break = sim.one_of(["\r", "\u{2028}", "\u{2029}"])
  shown = parsed(lines.join("\n"))
  for at in 1..lines.size {
    pasted = "{lines[..at].join("\n")}{line_break}{lines[at..].join("\n")}"
    design = parsed(pasted) catch Mistake(_) { continue }
    expect design == shown
  }
}

table InComment       | text: Str  | is_break: Bool | may_follow_break: Bool {
  space               | " "        | false          | true
  tab                 | "\t"       | false          | true
  carriage_return     | "\r"       | true           | true
  line_separator      | "\u{2028}" | true           | false
  paragraph_separator | "\u{2029}" | true           | false
  form_feed           | "\u{c}"    | false          | false
  next_line           | "\u{85}"   | false          | false
  slashes             | " //"      | false          | false
  symbol              | "#"        | false          | false
}

test "a comment is a mistake just when it hides something after a line break" (
  comment: List<InComment>,
) {
  var is_mistake = false
  for at, piece in comment {
    if piece.is_break and comment[at + 1..].any(later => not later.may_follow_break) {
      is_mistake = true
    }
  }

  for at in 0..sample.lines().size {
    var lines = sample.lines().map(line => copy line)
    lines[at].add(" //{comment.map(piece => piece.text).join("")}")
    file = lines.join("\n")
    if is_mistake {
      expect parsed(file) fails Mistake {
        line: at + 1,
        message: "a comment has a line break in it",
      }
    } else {
      expect parsed(file) == parsed(sample)
    }
  }
}

// Returns the complaint about the sample once it has been edited.
fn complaint(before: Str, after: Str) -> Text {
  _ = parsed(sample.replace(before, after)) catch Mistake(mistake) {
    return "{mistake.line else 0}: {mistake.message}"
  }

  "accepted"
}

test "mistakes in the colors" {
  expect complaint("color . ivory", "color") == "2: a color needs a symbol of one character"
  expect complaint(". ivory", "ivory") == "2: a color needs a symbol of one character"
  expect complaint(". ivory", "{each("?", "/", "é")} ivory")
    == "2: a color's symbol has to be ASCII, and can't be ? or /"
  expect complaint("ivory", each("", "ivry", "#12"))
    == "2: expected a color such as navy or #1b2a49"
  expect complaint("ivory", "#fff8") == "2: a yarn can't be transparent"
  expect complaint("color #", "color .") == "3: '.' already has a color"
  expect complaint("#8b1e2d", "#fffff0") == "3: '.' is already this color"
  expect complaint("madder", "\u{1b}[2J") == "3: found a character that can't be printed"
}

test "mistakes in the threading" {
  expect complaint("B ..", "E ..")
    == "6: expected title, color, A, B, C, D, threading, keep or motif"
  expect complaint("B ..", "A ..") == "6: A is given twice"
  expect complaint("B ..", "") == "0: there is no line for hole B"
  expect complaint("B ..", "B .") == "6: found 1 symbol for 2 cards"
  expect complaint("B ..", "B .?") == "6: no color has the symbol '?'"
  expect complaint("SZ", "SX") == "9: a card is threaded S or Z, not 'X'"
  expect complaint("SZ", "") == "9: expected an S or a Z for each card"
  expect complaint("threading SZ", "") == "0: there is no threading line"
}

fn keep_complaint(list: Str) -> Text { complaint("SZ\n", "SZ\nkeep {list}") }

test "mistakes in the cards to keep" {
  expect keep_complaint(each("", "// 1")) == "10: expected the numbers of the cards to keep"
  number = each("0", "3", "99999999999999999999")
  expect keep_complaint(each("1 {number}", "1-{number}", "{number}-2"))
    == "10: there is no card {number}"
  expect keep_complaint("2-1") == "10: the range 2-1 runs backward"
  expect keep_complaint("1\nkeep 2") == "11: keep is given twice"
}

test "any other word among the cards to keep is a mistake" {
  word = each("all", "1,2", "-", "-1", "1-", "+1", "1-+2", "1--2", "1-2-2", "1.0", "1–2", "1//x")
  expect keep_complaint("1 {word} 2")
    == "10: expected a card's number or a range such as 1-4, not '{word}'"
}

test "no card is kept unless the design says so" { expect parsed(sample).is_kept == [false, false] }

test "a keep line may come anywhere before the motif, but not in it" {
  place = each("// Two", "color #", "A #", "threading", "motif")
  expect parsed(sample.replace(place, "keep\t02 // warped\n{place}")).is_kept == [false, true]
  expect complaint("#?", "keep 2") == "12: found 5 symbols for 2 cards"
}

type CardNumber = Int where 1 <= it <= 12

test "the kept cards are those in any range, whatever the order or overlap" (
  first: (CardNumber, CardNumber),
  others: List<(CardNumber, CardNumber)>,
) {
  ranges = (others + [first]).map(((a, b)) => (min(a, b), max(a, b)))
  words = ranges.map(((a, b)) => if a == b and Sim.below(2) == 0 { "{a}" } else { "{a}-{b}" })
  file = sample_of_size(cards: 12, lines: 1, repeats: 1, limit: 1).file()
  expect parsed("keep {words.join(" ")}\n{file}").is_kept
    == List.filled_by(12, at => ranges.any(((a, b)) => a <= at + 1 <= b))
}

test "a title line may come anywhere before the motif, but not in it" {
  place = each("// Two", "color #", "A #", "threading", "motif")
  expect parsed(sample.replace(place, "title Hearts for a belt\n{place}"))
    == Design { ..parsed(sample), title: "Hearts for a belt" }
  expect complaint("#?", "title Hearts") == "12: found 11 symbols for 2 cards"
}

test "a title is the rest of its line, without a comment or the blanks at its ends" {
  title = each("motif", "title", "Åse's <red> & white, lot 12//4", "a  b\tc", "/", "?", "\u{a0}")
  line = "title{each(" ", "\t ")}{title}{each("", " \t", "\r", "  // for the fair", "\t//")}"
  expect parsed("{line}\n{sample}").title == title
}

test "a title may hold just what a yarn's name may" (text: Text) {
  words = "a{text.replace("\n", "")}"
  name = parsed(sample.replace("madder red", words)).dyes.get('#')?.name catch _ { none }
  title: Text? = parsed("title {words}\n{sample}").title catch _ { none }
  expect title == name
}

test "a design with no title line is titled by its file's name" {
  (path, title) = each(
    ("belts/hearts.v2.txt", "hearts.v2"),
    ("/a.txt/../b//hearts", "hearts"),
    ("hearts.txt.txt", "hearts.txt"),
    ("hearts.TXT", "hearts.TXT"),
    ("hearts.txt ", "hearts.txt"),
    ("a\\b.svg", "a\\b.svg"),
    (" \tÅse's\t <red>  & white \t.txt", "Åse's\t <red>  & white"),
    ("\n two\r\nlines\u{2028}\u{202e}\u{1b} \u{c} .txt", "? two??lines??? ?"),
    (".txt", "Untitled"),
    ("belts/ \t.txt", "Untitled"),
    (" ", "Untitled"),
  )

  expect parse(sample, path).title == title
  expect parse("title Mine\n{sample}", path).title == "Mine"
}

test "mistakes in the title" {
  expect complaint("B ..", "title{each("", " \t", "   // to be named", " //x")}\ntitle Late\nB ..")
    == "6: the title is empty"
  expect complaint("B ..", "title Hearts\nB ..\ntitle {each("Hearts", "Stars", "")}")
    == "8: title is given twice"
  expect complaint("B ..", "title a\u{1b}b\nB ..") == "6: found a character that can't be printed"
}

test "mistakes in the motif" {
  expect complaint(sample, "") == "0: there is no line that says motif"
  expect complaint("#?\n. #", "") == "11: the motif has no rows"
  expect complaint("#?", "#?#") == "12: found 3 symbols for 2 cards"
  expect complaint("#?", "#x") == "12: no color has the symbol 'x'"
}

test "a damaged design is refused, or is still whole" (position: u16, inserted: Text, cut: u8) {
  at = Int(position) % sample.size
  text = "{sample[..at]}{inserted}{sample[min(at + cut % 4, sample.size)..]}"
  design = parsed(text) catch _ { return }
  expect design.motif.size > 0 and design.motif.all(line => line.size == design.cards.size)
  expect design.cards.all(card => card.holes.all(yarn => design.dyes.has(yarn)))
}

test "a design is read as it was written" (seed: u32) {
  written = random_sample(seed)
  design = parsed(written.file())
  expect design.cards == written.cards and design.motif == written.motif.reversed()
}

type Slip = unknown_symbol | extra_symbol | missing_symbol

test "a slip in any hole's line or motif line is pointed out on that line" (seed: u32, slip: Slip) {
  written = random_sample(seed)
  lines = written.file().lines().map(line => copy line)
  for at, line in lines {
    if line.starts_with("color ") or line.starts_with("threading ") or line == "motif" { continue }

    // A motif line that loses its only symbol is just a blank line.
    if slip == :missing_symbol and line.size == 1 { continue }
    place = line.size - 1 - Sim.below(written.cards.size)
    var damaged = copy lines
    damaged[at] = match slip {
      :unknown_symbol => "{line[..place]}x{line[place + 1..]}"
      :extra_symbol => "{line[..place]}<{line[place..]}"
      :missing_symbol => "{line[..place]}{line[place + 1..]}"
    }

    expect parsed(damaged.join("\n")) fails Mistake { line: at + 1, .. }
  }
}

test "a design is written out for editing, without its comments" {
  expect write(parsed("keep 2 1 // warped\ntitle Two cards // mine\n{sample}")) == """
    title Two cards

    color . ivory
    color # #8b1e2d madder red

    A         #.
    B         ..
    C         .#
    D         ##
    threading SZ
    keep 1-2

    motif
    #?
    .#

    """
}

expect kept_words([true, false, true, true, true, false, false, true]) == ["1", "3-5", "8"]

// A Map's order is no part of its equality, but the charts list the colors in order.
fn check_reads_back(design: Design) {
  again = parsed(write(design))
  expect again == design and again.dyes.keys() == design.dyes.keys()
}

test "a design that's written out reads back the same" (seed: u32) {
  var design = parsed(random_sample(seed).file())
  design.is_kept = design.cards.map(_ => Sim.below(2) == 0)
  check_reads_back(design)
}

test "any color line that can be read is written so that it reads back" (name: Text) {
  value = sim.one_of(["navy", "NAVY", "#123", "rgb(1,2,3)", "hsl(10,20%,30%)"])
  start = sim.one_of(["", " ", " {value}", "\t/", " a//", " a \t b", " \u{a0}//"])
  line = "color {Char(u8(33 + Sim.below(94)))} {value}{start}{name}"
  check_reads_back(parsed("{line}\n{sample}") catch _ { return })
}

test "any title line that can be read is written so that it reads back" (text: Text) {
  start = sim.one_of(["", "/", "a//", "a \t b", "\u{a0}//", "\u{feff}"])
  check_reads_back(parsed("title {start}{text}\n{sample}") catch _ { return })
}

test "the title that any path gives is written so that it reads back" (start: Text, end: Text) {
  middle = sim.one_of(["", " //", "/ ", "\n", "\r", "\u{c}", "\t", ".txt", "\u{feff}"])
  check_reads_back(parse(sample, "{start}{middle}{end}"))
}

test "a motif whose lines spell a keyword reads back" {
  colors = "color m red\ncolor o tan\ncolor t navy\ncolor i gold\ncolor f gray\n"
  holes = "A motif\nB motif\nC motif\nD motif\nthreading SSSSS\n"
  check_reads_back(parsed("{colors}{holes}motif\nm o t i f"))
}
