// Reads a design from its lines, and points out the first mistake that it finds.
part of designs

// The file's path gives the title, if the design has no line for it.
pub fn parse(file: [u8], path: Str) -> Design {
  lines = lines_of(file)
  motif_at =
    lines.find_where(line => line.text == "motif") else fail missing("line that says motif")
  var dyes = Map<Yarn, Dye>(), by_keyword = Map<Text, Line>()
  for line in lines[..motif_at] {
    (keyword, rest) = line.cut_word()
    match keyword {
      "color" => add_dye(edit dyes, rest)
      "title" | "threading" | "A" | "B" | "C" | "D" | "keep" => {
        if by_keyword.has(keyword) { fail line.mistake("{keyword} is given twice") }
        if keyword == "title" and rest.text.is_empty() { fail line.mistake("the title is empty") }
        by_keyword[keyword] = rest
      }
      else => fail line.mistake("expected title, color, A, B, C, D, threading, keep or motif")
    }
  }

  cards = read_cards(by_keyword, dyes)
  is_kept = read_kept(by_keyword.get("keep"), cards.size)
  motif = read_motif(lines[motif_at + 1..], cards.size, dyes)
  if motif.is_empty() { fail lines[motif_at].mistake("the motif has no rows") }
  title = by_keyword.get("title")?.text else title_from_path(path)
  Design { title, dyes, cards, is_kept, motif }
}

fn missing(what: Str) -> Mistake { Mistake { line: none, message: "there is no {what}" } }

// Reads what follows the word "color".
fn add_dye(edit dyes: Map<Yarn, Dye>, line: Line) {
  (word, rest) = line.cut_word()
  (value, name) = rest.cut_word()
  [symbol] = word.char_list() else fail line.mistake("a color needs a symbol of one character")
  if symbol is not '!'..='~' or symbol is '?' | '/' {
    fail line.mistake("a color's symbol has to be ASCII, and can't be ? or /")
  }

  if dyes.has(symbol) { fail line.mistake("'{symbol}' already has a color") }
  color = colors.parse(value) else fail line.mistake("expected a color such as navy or #1b2a49")
  if color.alpha() != 255 { fail line.mistake("a yarn can't be transparent") }

  // Yarns are compared by symbol, so a twin would make right stitches count as wrong.
  for other, dye in dyes {
    if dye.color == color { fail line.mistake("'{other}' is already this color") }
  }

  dyes[symbol] = Dye {
    color,
    spelling: value,
    name: if name.text.is_empty() { value } else { name.text },
  }
}

fn read_symbols(line: Line, card_count: Int) -> List<Char> {
  symbols = line.symbols()
  if symbols.size != card_count {
    found = symbols.size.with_noun("symbol", "symbols")
    fail line.mistake("found {found} for {card_count.with_noun("card", "cards")}")
  }

  symbols
}

fn read_yarn(line: Line, symbol: Char, dyes: Map<Yarn, Dye>) -> Yarn {
  if not dyes.has(symbol) { fail line.mistake("no color has the symbol '{symbol}'") }
  symbol
}

fn read_threadings(line: Line) -> List<Threading> {
  var threadings = List<Threading>()
  for symbol in line.symbols() {
    threadings.push(match symbol {
      'S' => :s
      'Z' => :z
      else => fail line.mistake("a card is threaded S or Z, not '{symbol}'")
    })
  }

  if threadings.is_empty() { fail line.mistake("expected an S or a Z for each card") }
  threadings
}

fn read_cards(by_keyword: Map<Text, Line>, dyes: Map<Yarn, Dye>) -> List<Card> {
  threadings = read_threadings(by_keyword.get("threading") else fail missing("threading line"))
  var holes = List<List<Yarn>>()
  for name in hole_names {
    line = by_keyword.get(name) else fail missing("line for hole {name}")
    holes.push(read_symbols(line, threadings.size).map(symbol => read_yarn(line, symbol, dyes)))
  }

  List.filled_by(threadings.size, at => {
    Card {
      threading: threadings[at],
      holes: [holes[0][at], holes[1][at], holes[2][at], holes[3][at]],
    }
  })
}

// Reads one word of a keep line, such as 9 or 15-16, as the numbers of its first and last cards.
fn read_card_range(line: Line, word: Str, card_count: Int) -> (Int, Int) {
  (start, end) = word.cut('-')
  numbers = [start, end else start].map(digits => {
    if digits.is_empty() or not digits.bytes.all(byte => byte.is_digit()) {
      fail line.mistake("expected a card's number or a range such as 1-4, not '{word}'")
    }

    if digits.to_int() is some(number) and 1 <= number <= card_count { return number }
    fail line.mistake("there is no card {digits}")
  })

  if numbers[0] > numbers[1] { fail line.mistake("the range {word} runs backward") }
  (numbers[0], numbers[1])
}

fn read_kept(keep_line: Line?, card_count: Int) -> List<Bool> {
  var is_kept = List.filled(card_count, false)
  line = keep_line else return is_kept
  ranges = line.text.words().map(word => read_card_range(line, word, card_count))
  if ranges.is_empty() {
    fail line.mistake("expected the numbers of the cards to keep")
  }

  // Each card is marked only once, however many ranges overlap.
  var marked = 0
  for (first, last) in ranges.sorted() {
    for at in max(first - 1, marked)..last { is_kept[at] = true }
    marked = max(marked, last)
  }

  is_kept
}

fn read_motif(lines: [Line], card_count: Int, dyes: Map<Yarn, Dye>) -> Motif {
  var motif = Motif()
  for line in lines {
    var cells = List<Yarn?>()
    for symbol in read_symbols(line, card_count) {
      cells.push(if symbol == '?' { none } else { read_yarn(line, symbol, dyes) })
    }

    motif.push(cells)
  }

  motif
}

// A file's name has no slash, and so no comment. That lets any such title go on a title line.
fn title_from_path(path: Str) -> Text {
  (start, name) = path.cut_last('/')
  var title = ""
  for c in (name else start).trim_suffix(".txt").trim_chars(blanks).chars {
    title.push_char(if can_be_in_line(c) { c } else { '?' })
  }

  if title.is_empty() { "Untitled" } else { title }
}
