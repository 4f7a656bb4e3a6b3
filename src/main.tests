// These tests run the real main on a simulated machine.
import server/scenarios { CommandResult, read_file, run_command, write_file }
import ./cards { Turn }
import ./loom { FewYarns, SmallCard, best_of_every_plan, score_by_hand, weave_by_hand, wishes_of }

const arrow = """
  color . ivory
  color # #8b1e2d madder red
  A ##.
  B #..
  C #.#
  D ###
  threading SSZ
  motif
  #..
  #.#
  ###
  ##.
  """

fn with_tool(scene: fn()) {
  scenarios.run(main, autostart: false, files: [("arrow", arrow)], scene)
}

fn refusal(exit_code: Int, message: Str) -> CommandResult {
  CommandResult { exit_code, stderr: "bands: {message}\n" }
}

test "the turning chart is saved" with scenarios {
  with_tool(() => {
    expect run_command("arrow out --limit 3").exit_code == 0
    expect read_file("out/chart.txt") == """
      COLORS
      .  ivory
      #  madder red

      THREADING
      Card 1 is on your left. Start with A at the top nearest you, B below it, and D at the top
      farthest from you. An S card turned forward makes a stitch that leans like /.

      Card     1   2   3
      A        #   #   .
      B        #   .   .
      C        #   .   #
      D        #   #   #
      S or Z   S   S   Z

      TURNS
      F is a quarter turn forward, with the top edge moving away from you, and B is one backward.
      A star marks a card that changes direction.

      Card     1   2   3
      Row 1    F   F   F
      Row 2    B*  F   B*
      Row 3    B   F   B
      Row 4    B   B*  B

      TWIST
      In quarter turns, with a limit of 3 either way. Backward twist is negative at the end.

      Card     1   2   3
      Most     2   3   2
      At end  -2   2  -2

      """
  })
}

test "the compromises are saved, and summed up on the screen" with scenarios {
  with_tool(() => {
    ran = run_command("arrow out --limit 3")
    expect ran
      == CommandResult { stdout: "3 cards, 4 rows: 3 wrong colors, 3 reversals, 1 rough slant.\n" }
    saved = read_file("out/compromises.txt") else panic("nothing was saved")
    expect saved.starts_with(ran.stdout)
      and saved.contains("Row 2: . (ivory) in place of # (madder red).")
  })
}

test "a mistake in the design is pointed out, and nothing is saved" with scenarios {
  with_tool(() => {
    write_file("bad", arrow.replace("#.#\n###", "#.#\n#x#"))
    expect run_command("bad out") == refusal(1, "bad:11: no color has the symbol 'x'")
    write_file("empty", "")
    expect run_command("empty out") == refusal(1, "empty: there is no line that says motif")
    expect read_file("out/chart.txt") is none
  })
}

test "a wrong command is refused" with scenarios {
  with_tool(() => {
    expect run_command("nothing out") == refusal(2, "nothing: no such file or folder")
    for option in ["--limit 0", "--limit -1", "--repeat 0"] {
      refused = run_command("arrow out {option}")
      expect refused.exit_code == 2 and refused.stderr.contains("has to be at least 1")
    }

    expect run_command("arrow out --repeat 9223372036854775807")
      == refusal(2, "that many repeats can't fit in memory")
    expect read_file("out/chart.txt") is none
  })
}

const file_names = ["band.svg", "chart.svg", "chart.txt", "compromises.txt"]

test "the design is never overwritten, and nothing is saved if it would be" with scenarios {
  name = file_names[each(0..4)]
  with_tool(() => {
    write_file(name, arrow)
    expect run_command("{name} .") == refusal(2, "saving {name} would overwrite the design")
    expect read_file(name) == arrow
    expect file_names.all(other => other == name or read_file(other) is none)
  })
}

test "a folder that can't be made is reported" with scenarios {
  with_tool(() => {
    failed = run_command("arrow arrow")
    expect failed.exit_code == 3 and failed.stdout == ""
    expect read_file("arrow") == arrow
  })
}

// A generated design of three cards. Its motif is listed from the bottom up.
data SmallDesign { cards: [SmallCard; 3], motif: FewLines, repeats: FewRepeats, limit: SmallLimit }

type FewLines = List<[FewYarns?; 3]> where 1 <= it.size <= 4
type FewRepeats = Int where 1 <= it <= 2
type SmallLimit = Int where 1 <= it <= 5

table hex_of(yarn: Char) -> Str {
  'a'  => "#ff0000"
  'b'  => "#00ff00"
  else => "#0000ff"
}

fn symbol_of(cell: FewYarns?) -> Text { "{cell?.symbol else '?'}" }

fn SmallDesign.file(self) -> Text {
  var lines = FewYarns.all.map(yarn => "color {yarn.symbol} {hex_of(yarn.symbol)} dye")
  for hole, name in ["A", "B", "C", "D"] {
    lines.push("{name} {@cards.map(card => card.holes[hole].name).join("")}")
  }

  lines.push("threading {@cards.map(card => card.threading.name.upper_ascii()).join("")}")
  lines.push("motif")
  for line in @motif.reversed() { lines.push(line.map(symbol_of).join("")) }
  lines.join("\n")
}

fn saved(name: Str) -> Text { read_file("out/{name}") else panic("{name} wasn't saved") }

fn turns_in_chart(card: Int) -> List<Turn> {
  saved("chart.txt").lines().filter(line => line.starts_with("Row ")).map(line => {
    if line.words().list()[2 + card].starts_with("F") { Turn.forward } else { Turn.backward }
  })
}

// Returns the fill of a stitch in the band's picture, and whether its shape rises to the right.
fn stitch_in_picture(picture: Str, card: Int, rows_from_top: Int) -> (Text, Bool) {
  place = "x=\"{42 + 14 * card}\" y=\"{93 + 18 * rows_from_top}\""
  use = picture.lines().first_where(line => line.contains(place)) else panic("a stitch is missing")
  attributes = use.split('"').list()
  shape = picture.cut_text("<g id=\"{attributes[1][1..]}\">").1 else panic("a shape is missing")
  (attributes[7], shape.cut_text("</g>").0.contains("l8,-9"))
}

fn wrong_colors_listed(card: Int) -> List<Text> {
  sections = saved("compromises.txt").split_text("\n\n").map(section => copy section)
  section = sections.first_where(text => text.starts_with("Card {card + 1}:")) else return []
  section.lines().filter(line => line.starts_with("  Row ")).map(line => line.cut_last(')').0 + ")")
}

test "weaving by the chart gives the best band, as pictured and with the listed wrong colors" (
  design: SmallDesign,
) with scenarios {
  with_tool(() => {
    write_file("design", design.file())
    expect run_command("design out -l {design.limit} -r {design.repeats}").exit_code == 0
    picture = saved("band.svg")
    for at, small_card in design.cards {
      card = small_card.card()
      wishes =
        wishes_of(design.motif.map(line => symbol_of(line[at])).join("").repeat(design.repeats))
      turns = turns_in_chart(at)
      expect turns.size == wishes.size
      score = score_by_hand(card, wishes, turns, design.limit)
      expect score is not none and score == best_of_every_plan(card, wishes, design.limit)

      var wrong_colors = List<Text>()
      for row, woven in weave_by_hand(card, turns) {
        (fill, is_rising) = stitch_in_picture(picture, at, turns.size - 1 - row)
        expect fill == hex_of(woven.yarn) and is_rising == woven.is_rising
        if wishes[row].yarn is some(wanted) and wanted != woven.yarn {
          wrong_colors.push("  Row {row + 1}: {woven.yarn} (dye) in place of {wanted} (dye)")
        }
      }

      expect wrong_colors_listed(at) == wrong_colors
    }
  })
}
