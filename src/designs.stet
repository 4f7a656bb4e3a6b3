// Reads and writes a weaver's design: its title, her colors, her threading and her motif. README.md
// has the format.
import colors { Color }
import ./cards { Card, Threading, Yarn, hole_names }

// The spelling is the word that the weaver wrote for the color, such as navy or #1b2a49.
pub data Dye { color: Color, spelling: Text, name: Text }

// The motif's lines as they're drawn, from the top down. A cell is none if any yarn will do.
pub type Motif = List<List<Yarn?>>

// `is_kept` says of each card whether the weaver wants it left as she wrote it.
pub data Design {
  title: Text,
  dyes: Map<Yarn, Dye>,
  cards: List<Card>,
  is_kept: List<Bool>,
  motif: Motif,
}

// The line is none if the mistake is that something is missing.
pub data Mistake { line: Int?, message: Text }

pub data NotUtf8 {}

data Line { number: Int, text: Str }

fn Line.mistake(self, message: Str) -> Mistake { Mistake { line: @number, message } }

fn missing(what: Str) -> Mistake { Mistake { line: none, message: "there is no {what}" } }

// Splits a line into its first word and the rest.
fn Line.cut_word(self) -> (Str, Line) {
  end = @text.find_in(blanks) else @text.size
  (@text[..end], Line { number: @number, text: @text[end..].trim() })
}

const blanks = ascii_set(" \t")

// Returns a line's symbols, which may be spaced out in any way.
fn Line.symbols(self) -> List<Char> { @text.char_list().filter(c => c != ' ' and c != '\t') }

fn Line.symbol_per_card(self, card_count: Int) -> List<Char> {
  symbols = @symbols()
  if symbols.size != card_count {
    fail @mistake(
      "found {symbols.size.with_noun("symbol", "symbols")} for {card_count.with_noun("card", "cards")}"
    )
  }

  symbols
}

fn Line.yarn(self, symbol: Char, dyes: Map<Yarn, Dye>) -> Yarn {
  if not dyes.has(symbol) { fail @mistake("no color has the symbol '{symbol}'") }
  symbol
}

fn can_be_in_line(c: Char) -> Bool { c == '\t' or not c.is_unsafe_to_print() }

// Splits a line where its comment starts, at a // that begins the line or follows a blank.
fn cut_comment(line: [u8]) -> ([u8], [u8]) {
  for at in 0..line.size {
    if line[at..].starts_with("//") and (at == 0 or blanks.has(line[at - 1])) {
      return (line[..at], line[at..])
    }
  }

  (line, [])
}

// Only a line feed ends a line here, but an editor may start a new one after any of these.
const other_line_breaks = ["\r", "\u{2028}", "\u{2029}"]
const blanks_and_returns = ascii_set(" \t\r")

fn hides_a_line(comment: [u8]) -> Bool {
  other_line_breaks.any(line_break => {
    comment.cut_bytes(line_break).1 is some(rest)
      and not rest.trim_chars(blanks_and_returns).is_empty()
  })
}

// Returns every line's text, trimmed, and its comment, which needn't be UTF-8.
fn decode_lines(file: [u8]) -> List<(Str, [u8])> {
  var body = file
  while body.strip_prefix("\u{feff}") is some(rest) { body = rest }
  body.split('\n').map(line => {
    (text, comment) = cut_comment(line.trim_start())
    (text.trim().utf8() else fail NotUtf8 {}, comment)
  })
}

// Leaves out blank lines and comments.
fn lines_of(file: [u8]) -> List<Line> {
  var lines = List<Line>()
  for index, (text, comment) in decode_lines(file) {
    line = Line { number: index + 1, text }
    if hides_a_line(comment) { fail line.mistake("a comment has a line break in it") }
    if text.is_empty() { continue }
    if not line.text.char_list().all(c => can_be_in_line(c)) {
      fail line.mistake("found a character that can't be printed")
    }

    lines.push(line)
  }

  lines
}

// Reads what follows the word "color".
fn add_dye(edit dyes: Map<Yarn, Dye>, line: Line) {
  (word, rest) = line.cut_word()
  (value, name) = rest.cut_word()
  [symbol] = word.char_list() else fail line.mistake("a color needs a symbol of one character")
  if symbol is not '!'..='~' or symbol is '?' | '/' {
    fail line.mistake("a color's symbol has to be ASCII, and can't be ? or /")
  }

  if dyes.has(symbol) { fail line.mistake("'{symbol}' already has a color") }
  color = colors.parse(value) else fail line.mistake("expected a color such as navy or #1b2a49")
  if color.alpha() != 255 { fail line.mistake("a yarn can't be transparent") }

  // Yarns are compared by symbol, so a twin would make right stitches count as wrong.
  for other, dye in dyes {
    if dye.color == color { fail line.mistake("'{other}' is already this color") }
  }

  dyes[symbol] = Dye {
    color,
    spelling: value,
    name: if name.text.is_empty() { value } else { name.text },
  }
}

fn read_threadings(line: Line) -> List<Threading> {
  var threadings = List<Threading>()
  for symbol in line.symbols() {
    threadings.push(match symbol {
      'S' => :s
      'Z' => :z
      else => fail line.mistake("a card is threaded S or Z, not '{symbol}'")
    })
  }

  if threadings.is_empty() { fail line.mistake("expected an S or a Z for each card") }
  threadings
}

fn read_cards(lines: Map<Text, Line>, dyes: Map<Yarn, Dye>) -> List<Card> {
  threadings = read_threadings(lines.get("threading") else fail missing("threading line"))
  var holes = List<List<Yarn>>()
  for name in hole_names {
    line = lines.get(name) else fail missing("line for hole {name}")
    holes.push(line.symbol_per_card(threadings.size).map(symbol => line.yarn(symbol, dyes)))
  }

  List.filled_by(threadings.size, at => {
    Card {
      threading: threadings[at],
      holes: [holes[0][at], holes[1][at], holes[2][at], holes[3][at]],
    }
  })
}

// Reads one word of a keep line, such as 9 or 15-16, as the numbers of its first and last cards.
fn Line.card_range(self, word: Str, card_count: Int) -> (Int, Int) {
  (start, end) = word.cut('-')
  numbers = [start, end else start].map(digits => {
    if digits.is_empty() or not digits.bytes.all(byte => byte.is_digit()) {
      fail @mistake("expected a card's number or a range such as 1-4, not '{word}'")
    }

    if digits.to_int() is some(number) and 1 <= number <= card_count { return number }
    fail @mistake("there is no card {digits}")
  })

  if numbers[0] > numbers[1] { fail @mistake("the range {word} runs backward") }
  (numbers[0], numbers[1])
}

fn read_kept(keep_line: Line?, card_count: Int) -> List<Bool> {
  var is_kept = List.filled(card_count, false)
  line = keep_line else return is_kept
  ranges = line.text.words().map(word => line.card_range(word, card_count))
  if ranges.is_empty() {
    fail line.mistake("expected the numbers of the cards to keep")
  }

  // Each card is marked only once, however many ranges overlap.
  var marked = 0
  for (first, last) in ranges.sorted() {
    for at in max(first - 1, marked)..last { is_kept[at] = true }
    marked = max(marked, last)
  }

  is_kept
}

fn read_motif(lines: [Line], card_count: Int, dyes: Map<Yarn, Dye>) -> Motif {
  var motif = Motif()
  for line in lines {
    var cells = List<Yarn?>()
    for symbol in line.symbol_per_card(card_count) {
      cells.push(if symbol == '?' { none } else { line.yarn(symbol, dyes) })
    }

    motif.push(cells)
  }

  motif
}

// A file's name has no slash, and so no comment. That lets any such title go on a title line.
fn title_from_path(path: Str) -> Text {
  (start, name) = path.cut_last('/')
  var title = ""
  for c in (name else start).trim_suffix(".txt").trim_chars(blanks).chars {
    title.push_char(if can_be_in_line(c) { c } else { '?' })
  }

  if title.is_empty() { "Untitled" } else { title }
}

// The file's path gives the title, if the design has no line for it.
pub fn parse(file: [u8], path: Str = "") -> Design {
  lines = lines_of(file)
  motif_at =
    lines.find_where(line => line.text == "motif") else fail missing("line that says motif")
  var dyes = Map<Yarn, Dye>(), card_lines = Map<Text, Line>(), title: Str? = none
  for line in lines[..motif_at] {
    (keyword, rest) = line.cut_word()
    match keyword {
      "title" => {
        if title is not none { fail line.mistake("title is given twice") }
        if rest.text.is_empty() { fail line.mistake("the title is empty") }
        title = rest.text
      }
      "color" => add_dye(edit dyes, rest)
      "threading" | "A" | "B" | "C" | "D" | "keep" => {
        if card_lines.has(keyword) { fail line.mistake("{keyword} is given twice") }
        card_lines[keyword] = rest
      }
      else => fail line.mistake("expected title, color, A, B, C, D, threading, keep or motif")
    }
  }

  cards = read_cards(card_lines, dyes)
  is_kept = read_kept(card_lines.get("keep"), cards.size)
  motif = read_motif(lines[motif_at + 1..], cards.size, dyes)
  if motif.is_empty() { fail lines[motif_at].mistake("the motif has no rows") }
  Design { title: title else title_from_path(path), dyes, cards, is_kept, motif }
}

fn color_line(yarn: Yarn, dye: Dye) -> Text {
  "color {yarn} {dye.spelling}{if dye.name == dye.spelling { "" } else { " {dye.name}" }}"
}

// Lists the kept cards, with neighbors joined into ranges.
fn kept_words(is_kept: [Bool]) -> List<Text> {
  var words = List<Text>(), first = 1
  for run in is_kept.chunks_by(kept => kept) {
    last = first + run.size - 1
    if run[0] {
      words.push(if first == last { "{first}" } else { "{first}-{last}" })
    }

    first = last + 1
  }

  words
}

// Lays a design out as the examples are, so that each card's holes are above its S or Z.
pub fn write(design: Design) -> Text {
  var card_lines = List<Text>()
  for hole, name in hole_names {
    card_lines.push("{name}         {design.cards.map(card => "{card.holes[hole]}").join("")}")
  }

  card_lines.push("threading {design.cards.map(card => card.threading.letter).join("")}")
  if design.is_kept.has(true) {
    card_lines.push("keep {kept_words(design.is_kept).join(" ")}")
  }

  motif_lines = design.motif.map(line => line.map(cell => "{cell else '?'}").join(""))
  """
    title {design.title}

    {design.dyes.map((yarn, dye) => color_line(yarn, dye)).join("\n")}

    {card_lines.join("\n")}

    motif
    {motif_lines.join("\n")}

    """
}
