// Cuts a file's bytes into numbered lines of text, without their comments. It knows no keywords.
part of designs

const blanks = ascii_set(" \t")

fn is_blank(c: Char) -> Bool { u8.of(Int(c)) is some(byte) and blanks.has(byte) }

fn can_be_in_line(c: Char) -> Bool { c == '\t' or not c.is_unsafe_to_print() }

data Line { number: Int, text: Str }

fn Line.mistake(self, message: Str) -> Mistake { Mistake { line: @number, message } }

// Splits a line into its first word and the rest.
fn Line.cut_word(self) -> (Str, Line) {
  end = @text.find_in(blanks) else @text.size
  (@text[..end], Line { number: @number, text: @text[end..].trim() })
}

// Returns a line's symbols, which may be spaced out in any way.
fn Line.symbols(self) -> List<Char> { @text.char_list().filter(c => not is_blank(c)) }

// Leaves out blank lines and comments. Every line is decoded before any is checked, so that NotUtf8
// comes ahead of any mistake, even one on an earlier line.
fn lines_of(file: [u8]) -> List<Line> {
  decoded_lines = without_byte_order_marks(file).split('\n').map(bytes => decode_line(bytes))
  var lines = List<Line>()
  for index, decoded in decoded_lines {
    line = Line { number: index + 1, text: decoded.text }
    if hides_a_line(decoded.comment) { fail line.mistake("a comment has a line break in it") }
    if line.text.is_empty() { continue }
    if not line.text.char_list().all(c => can_be_in_line(c)) {
      fail line.mistake("found a character that can't be printed")
    }

    lines.push(line)
  }

  lines
}

// Some editors begin a file with this mark, and a tool that adds one without looking leaves two.
// The weaver can't see them, so they're all dropped.
fn without_byte_order_marks(file: [u8]) -> [u8] {
  var body = file
  while body.strip_prefix("\u{feff}") is some(rest) { body = rest }
  body
}

// The text is trimmed, and the comment needn't be UTF-8.
data DecodedLine { text: Str, comment: [u8] }

fn decode_line(bytes: [u8]) -> DecodedLine {
  (before_comment, comment) = cut_comment(bytes.trim_start())
  text = before_comment.trim().utf8() else fail NotUtf8 {}
  DecodedLine { text, comment }
}

// Splits a line where its comment starts, at a // that begins the line or follows a blank.
fn cut_comment(line: [u8]) -> ([u8], [u8]) {
  for at in 0..line.size {
    if line[at..].starts_with("//") and (at == 0 or blanks.has(line[at - 1])) {
      return (line[..at], line[at..])
    }
  }

  (line, [])
}

// Only a line feed ends a line here, but an editor may start a new one after any of these.
const other_line_breaks = ["\r", "\u{2028}", "\u{2029}"]
const blanks_and_returns = ascii_set(" \t\r")

fn hides_a_line(comment: [u8]) -> Bool {
  other_line_breaks.any(line_break => {
    comment.cut_bytes(line_break).1 is some(rest)
      and not rest.trim_chars(blanks_and_returns).is_empty()
  })
}
