// These tests run the real main on a simulated machine.
import sim
import server/scenarios { CommandResult, read_file, run_command, write_file }
import ./cards { Card, Turn, Wish }
import ./loom { arrange_by_hand, best_of_every_plan, plan_by_hand, score_by_hand, weave_by_hand }
import ./readers {
  ChartPicture, KeyEntry, PicturedStitch, read_band_picture, read_chart_picture, read_text_chart,
}
import ./samples { Sample, SampleDye, SmallDesign, dye_of, random_sample, sample_of_size }
import ./command/fixtures { arrow, chevrons, four_colors, rings, shifted_kept_chevrons }

pub fn with_tool(scene: fn()) {
  scenarios.run(main, autostart: false, files: [("arrow", arrow)], scene)
}

pub fn refusal(exit_code: Int, message: Str) -> CommandResult {
  CommandResult { exit_code, stderr: "bands: {message}\n" }
}

pub fn run_on(sample: Sample) -> CommandResult {
  write_file("design", sample.file())
  ran = run_command("design out -l {sample.limit} -r {sample.repeats}")
  expect ran.exit_code == 0
  ran
}

pub fn saved(name: Str) -> Text { read_file("out/{name}") else panic("{name} wasn't saved") }

pub const four_files: List<Text> = ["band.svg", "chart.svg", "chart.txt", "compromises.txt"]
pub const five_files: List<Text> = four_files + ["arranged.txt"]

// What the folder has of each of these files.
pub fn files_in(folder: Str, names: [Text] = four_files) -> List<Text?> {
  names.map(name => read_file("{folder}/{name}"))
}

test "the turning chart is saved" with scenarios {
  with_tool(() => {
    expect run_command("arrow out --limit 3").exit_code == 0
    expect read_file("out/chart.txt") == """
      arrow

      COLORS
      .  ivory
      #  madder red

      THREADING
      Card 1 is on your left. Start with A at the top nearest you, B below it, and D at the top
      farthest from you. An S card turned forward makes a stitch that leans like /.

      Card     1   2   3
      A        #   #   .
      B        #   .   .
      C        #   .   #
      D        #   #   #
      S or Z   S   S   Z

      TURNS
      F is a quarter turn forward, with the top edge moving away from you, and B is one backward.
      A star marks a card that changes direction.

      Card     1   2   3
      Row 1    F   F   F
      Row 2    B*  F   B*
      Row 3    B   F   B
      Row 4    B   B*  B

      TWIST
      In quarter turns, with a limit of 3 either way. Backward twist is negative at the end.

      Card     1   2   3
      Most     2   3   2
      At end  -2   2  -2

      """
  })
}

test "the compromises are saved, and summed up on the screen" with scenarios {
  with_tool(() => {
    ran = run_command("arrow out --limit 3")
    expect ran
      == CommandResult { stdout: "3 cards, 4 rows: 3 wrong colors, 3 reversals, 1 rough slant.\n" }
    saved = read_file("out/compromises.txt") else panic("nothing was saved")
    expect saved.starts_with("arrow\n\n{ran.stdout}")
      and saved.contains("Row 2: . (ivory) in place of # (madder red).")
  })
}

test "the motif is woven once, under a limit of 16, unless the command says otherwise"
    with scenarios {
  with_tool(() => {
    expect run_command("arrow out").stdout.starts_with("3 cards, 4 rows: ")
    expect saved("chart.txt").contains("with a limit of 16 either way")
  })
}

test "a mistake in the design is pointed out, and nothing is saved" with scenarios {
  with_tool(() => {
    write_file("bad", arrow.replace("#.#\n###", "#.#\n#x#"))
    expect run_command("bad out") == refusal(1, "bad:11: no color has the symbol 'x'")
    write_file("empty", "")
    expect run_command("empty out") == refusal(1, "empty: there is no line that says motif")
    expect read_file("out/chart.txt") is none
  })
}

test "a wrong command is refused" with scenarios {
  with_tool(() => {
    expect run_command("nothing out") == refusal(2, "nothing: no such file or folder")
    for option in ["--limit 0", "--limit -1", "--repeat 0"] {
      refused = run_command("arrow out {option}")
      expect refused.exit_code == 2 and refused.stderr.contains("has to be at least 1")
    }

    expect run_command("arrow out --repeat 9223372036854775808")
      == refusal(2, "--repeat is out of range (see --help)")
    expect read_file("out/chart.txt") is none
  })
}

test "a keep line is checked in a plain run, and changes nothing there" with scenarios {
  with_tool(() => {
    write_file("band.txt", shifted_kept_chevrons.replace("7-8 1 8", "1 7-9"))
    expect run_command("band.txt out") == refusal(1, "band.txt:10: there is no card 9")
    write_file("kept/band", shifted_kept_chevrons)
    write_file("free/band", shifted_kept_chevrons.replace("keep", "// keep"))
    expect run_command("kept/band out") == run_command("free/band fresh")
    expect files_in("out") == files_in("fresh") and not files_in("out").has(none)
  })
}

fn stitches_by_hand(card: Card, turns: [Turn]) -> List<PicturedStitch> {
  weave_by_hand(card, turns).map(woven => {
    PicturedStitch { fill: dye_of(woven.yarn).hex, is_rising: woven.is_rising }
  })
}

// Threads the cards and turns them by chart.txt alone.
fn check_text_chart(sample: Sample) {
  chart = read_text_chart(saved("chart.txt"))
  expect chart.title == "design"
  expect chart.key == SampleDye.all.map(dye => (dye.symbol, copy dye.name))
  expect chart.columns.map(column => column.card) == sample.cards
  expect chart.columns.map(column => stitches_by_hand(column.card, column.turns))
    == read_band_picture(saved("band.svg"))

  for column in chart.columns {
    turns = column.turns
    expect turns.size == sample.rows()
    expect column.stars
      == List.filled_by(turns.size, row => row > 0 and turns[row] != turns[row - 1])
    twists = weave_by_hand(column.card, turns).map(woven => woven.twist)
    expect column.most == twists.map(twist => twist.abs()).max() and column.most <= sample.limit
    expect column.at_end == twists.last()
  }
}

// Threads the cards and turns them by chart.svg alone.
fn check_chart_picture(sample: Sample) {
  chart = read_chart_picture(saved("chart.svg"))
  expect chart.title == "design"
  expect chart.notes == [
    "Weave from the bottom up. Turn white cells forward and gray ones backward.",
    "A pink frame marks a wrong color.",
    "Twist is in quarter turns, with a limit of {sample.limit} either way.",
    "Card 1 is on your left. Start with A at the top nearest you, B below it,",
    "and D at the top farthest from you.",
    "In a forward turn, the top edge moves away from you.",
    "An S card turned forward makes a stitch that leans like /.",
  ]

  expect chart.key
    == SampleDye.all.map(dye => KeyEntry { yarn: dye.symbol, name: dye.name, fill: dye.hex })
  expect chart.columns.map(column => column.card) == sample.cards
  pictured = read_band_picture(saved("band.svg"))
  text_chart = read_text_chart(saved("chart.txt"))
  wishes = sample.wishes()
  for at, column in chart.columns {
    turns = column.cells.map(cell => cell.turn)
    expect stitches_by_hand(column.card, turns) == pictured[at]
    expect column.cells.map(cell => cell.stitch) == pictured[at]
    expect turns == text_chart.columns[at].turns
    for row, woven in weave_by_hand(column.card, turns) {
      cell = column.cells[row]
      expect cell.twist == woven.twist and cell.twist.abs() <= sample.limit
      expect cell.is_framed == (wishes[at][row].yarn is some(wanted) and wanted != woven.yarn)
    }
  }
}

fn counted(number: Int, noun: Str) -> Text {
  "{number.with_commas()} {noun}{if number == 1 { "" } else { "s" }}"
}

fn figures(score: (Int, Int, Int)) -> Text {
  (wrong, reversals, rough) = score
  [
    counted(wrong, "wrong color"),
    counted(reversals, "reversal"),
    counted(rough, "rough slant"),
  ].join(", ")
}

fn faults_by_hand(card: Card, wishes: [Wish], turns: [Turn]) -> Text {
  var lines = "", rough_rows = List<Text>()
  for row, woven in weave_by_hand(card, turns) {
    if wishes[row].yarn is some(wanted) and wanted != woven.yarn {
      shown = "{woven.yarn} ({dye_of(woven.yarn).name})"
      cause = if card.holes.has(wanted) { "" } else { ", which isn't on this card" }
      lines.add("  Row {row + 1}: {shown} in place of {wanted} ({dye_of(wanted).name}){cause}.\n")
    }

    if wishes[row].slant is some(slant) and (slant == :rising) != woven.is_rising {
      rough_rows.push("{row + 1}")
    }
  }

  if rough_rows.is_empty() { return lines }
  noun = if rough_rows.size == 1 { "row" } else { "rows" }
  "{lines}  Leans against the outline in {noun} {rough_rows.join(", ")}.\n"
}

// Weaves by chart.txt, and expects all that's printed and all of compromises.txt to describe that.
fn check_compromises(sample: Sample, ran: CommandResult) {
  wishes = sample.wishes()
  var total = (0, 0, 0), sections = ""
  for at, column in read_text_chart(saved("chart.txt")).columns {
    score = score_by_hand(column.card, wishes[at], column.turns, sample.limit)
      else panic("a card passes the limit")
    total = (total.0 + score.0, total.1 + score.1, total.2 + score.2)
    var lines = faults_by_hand(column.card, wishes[at], column.turns)

    // These bands are too long to try every plan for. planner.tests does that for this function.
    cost = planner.cost_without_limit(column.card, wishes[at])
    unlimited = (cost.wrong_colors, cost.reversals, cost.rough_slants)
    expect unlimited <= score
    if unlimited != score { lines.add("  With no twist limit: {figures(unlimited)}.\n") }
    if lines != "" { sections.add("\nCard {at + 1}: {figures(score)}.\n{lines}") }
  }

  size = "{counted(sample.cards.size, "card")}, {counted(sample.rows(), "row")}"
  expect ran == CommandResult { stdout: "{size}: {figures(total)}.\n" }
  if sections == "" { sections = "\nThere are no compromises.\n" }
  expect saved("compromises.txt") == "design\n\n{ran.stdout}{sections}"
}

test "weaving by the chart gives the best band, as pictured and with the listed compromises" (
  design: SmallDesign,
) with scenarios {
  sample = design.sample()
  with_tool(() => {
    check_compromises(sample, run_on(sample))
    check_text_chart(sample)
    for at, column in read_text_chart(saved("chart.txt")).columns {
      wishes = sample.wishes()[at]
      score = score_by_hand(column.card, wishes, column.turns, sample.limit)
      expect score is not none and score == best_of_every_plan(column.card, wishes, sample.limit)
      expect column.turns == plan_by_hand(column.card, wishes, sample.limit)
    }
  })
}

test "the compromises and the totals are those of the band that's woven" (seed: u32)
    with scenarios {
  sample = random_sample(seed)
  with_tool(() => check_compromises(sample, run_on(sample)))
}

test "weaving by chart.txt alone gives the pictured band" (seed: u32) with scenarios {
  sample = random_sample(seed)
  with_tool(() => {
    _ = run_on(sample)
    check_text_chart(sample)
  })
}

test "weaving by chart.svg alone gives the pictured band" (seed: u32) with scenarios {
  sample = random_sample(seed)
  with_tool(() => {
    _ = run_on(sample)
    check_chart_picture(sample)
  })
}

test "the files are right for a band of over 100 cards" with scenarios {
  sample = sample_of_size(cards: 101, lines: 3, repeats: 1, limit: 2)
  with_tool(() => {
    check_compromises(sample, run_on(sample))
    check_text_chart(sample)
    check_chart_picture(sample)
  })
}

test "the files are right for a band of over 100 rows, with a twist of over 100" with scenarios {
  sample = sample_of_size(cards: 4, lines: 4, repeats: 28, limit: 110)
  with_tool(() => {
    check_compromises(sample, run_on(sample))
    expect read_text_chart(saved("chart.txt")).columns.any(column => column.most > 100)
    check_text_chart(sample)
    check_chart_picture(sample)
  })
}

test "arranging prints both totals, and each card that changed" with scenarios {
  with_tool(() => {
    write_file("band.txt", rings)
    expect run_command("band.txt out --arrange --repeat 3") == CommandResult {
      stdout: """
        8 cards, 24 rows: 0 wrong colors, 32 reversals, 4 rough slants.
        As written: 48 wrong colors, 60 reversals, 46 rough slants.
        Card 2: .o=# S becomes .o#= Z
        Card 3: .o=# S becomes o#=. Z
        Card 4: .o=# S becomes #=.o Z
        Card 5: .o=# S becomes #=.o S
        Card 6: .o=# S becomes o#=. S
        Card 7: .o=# S becomes .o#= S

        """,
    }
  })
}

test "kept cards aren't arranged" with scenarios {
  with_tool(() => {
    write_file("band.txt", shifted_kept_chevrons)
    expect run_command("band.txt out -a --repeat 4") == CommandResult {
      stdout: """
        8 cards, 16 rows: 24 wrong colors, 0 reversals, 0 rough slants.
        As written: 64 wrong colors, 0 reversals, 0 rough slants.
        Card 2: .##. S becomes ##.. S
        Card 3: ..## S becomes .##. S
        Card 4: #..# S becomes ..## S
        Card 5: #..# Z becomes ..## Z
        Card 6: ..## Z becomes .##. Z

        """,
    }
  })
}

test "cards are arranged for the weaver's own limit" with scenarios {
  design = four_colors + "A o\nB .\nC #\nD .\nthreading S\nmotif\no\n.\no\n#"
  with_tool(() => {
    write_file("band.txt", design)
    expect run_command("band.txt out --arrange --limit 2") == CommandResult {
      stdout: """
        1 card, 4 rows: 1 wrong color, 1 reversal, 0 rough slants.
        As written: 2 wrong colors, 1 reversal, 0 rough slants.
        Card 1: o.#. S becomes #.o. S

        """,
    }
  })
}

test "a card is changed only if that gives a better plan" with scenarios {
  design = four_colors + "A o..\nB ###\nC .oo\nD .==\nthreading ZSZ\nmotif\n???\n.=?\n#??\no=o"
  with_tool(() => {
    write_file("band.txt", design)
    expect run_command("band.txt out --arrange") == CommandResult {
      stdout: """
        3 cards, 4 rows: 0 wrong colors, 2 reversals, 0 rough slants.
        As written: 1 wrong color, 2 reversals, 0 rough slants.
        Card 3: .#o= Z becomes o#.= Z

        """,
    }
  })
}

test "arranging says so if no card changed" with scenarios {
  design = four_colors + "A .o\nB ##\nC #.\nD .=\nthreading SZ\nmotif\n.o\n##\n#.\n.="
  with_tool(() => {
    write_file("band.txt", design)
    expect run_command("band.txt out --arrange --repeat 2") == CommandResult {
      stdout: """
        2 cards, 8 rows: 0 wrong colors, 0 reversals, 0 rough slants.
        No card was rearranged.

        """,
    }
  })
}

test "the number of a changed card has no comma" with scenarios {
  plain = ".".repeat(1000)
  holes = "A {plain}.\nB {plain}#\nC {plain}.\nD {plain}.\n"
  with_tool(() => {
    write_file("band.txt", "{four_colors}{holes}threading {"S".repeat(1001)}\nmotif\n{plain}#")
    expect run_command("band.txt out -a") == CommandResult {
      stdout: """
        1,001 cards, 1 row: 0 wrong colors, 0 reversals, 0 rough slants.
        As written: 1 wrong color, 0 reversals, 0 rough slants.
        Card 1001: .#.. S becomes #... S

        """,
    }
  })
}

fn spelled(card: Card) -> Text {
  "{card.holes.map(yarn => "{yarn}").join("")} {card.threading.name.upper_ascii()}"
}

test "all that's printed and saved describes the best arrangement" (design: SmallDesign)
    with scenarios {
  written = design.sample()
  kept = Sim.below(3)
  var arranged = copy written, changes = ""
  for at, wishes in written.wishes() {
    if at == kept { continue }
    before = written.cards[at]
    after = arrange_by_hand(before, wishes, written.limit, card => {
      planner.best_turns(card, wishes, written.limit)
    })

    arranged.cards[at] = after
    if after != before {
      changes.add("Card {at + 1}: {spelled(before)} becomes {spelled(after)}\n")
    }
  }

  with_tool(() => {
    as_written = run_on(written).stdout.cut(':').1 else panic("no totals were printed")
    totals = run_on(arranged).stdout
    write_file("design", "keep {kept + 1}\n{written.file()}")
    ran = run_command("design chosen -a -l {written.limit} -r {written.repeats}")
    rest = if changes == "" {
      "No card was rearranged.\n"
    } else {
      "As written:{as_written}{changes}"
    }

    expect ran == CommandResult { stdout: totals + rest }
    expect files_in("chosen") == files_in("out")
  })
}

test "arranged.txt has the title, the new threading, the kept cards and the motif once"
    with scenarios {
  with_tool(() => {
    write_file("band.txt", "title Chevrons\n{shifted_kept_chevrons}")
    expect run_command("band.txt out -a --repeat 4").exit_code == 0
    expect saved("arranged.txt") == """
      title Chevrons

      color . ivory
      color # #a3302a madder red
      color o gold
      color = navy

      A         ##.....#
      B         ###..###
      C         ..#####.
      D         ...##...
      threading SSSSZZZZ
      keep 1 7-8

      motif
      #..##..#
      ..####..
      .##..##.
      ##....##

      """
  })
}

test "arranged.txt can be planned, but not arranged into its own folder" with scenarios {
  totals = "8 cards, 24 rows: 0 wrong colors, 32 reversals, 4 rough slants.\n"
  with_tool(() => {
    write_file("band.txt", rings)
    expect run_command("band.txt out --arrange --repeat 3").exit_code == 0
    earlier = files_in("out", five_files)
    expect run_command("out/arranged.txt {each("again", "out")} --repeat 3")
      == CommandResult { stdout: totals }
    expect run_command("out/arranged.txt out --arrange")
      == refusal(2, "saving arranged.txt would overwrite the design")
    expect files_in("out", five_files) == earlier
  })
}

test "arranged.txt gives the same totals and files, and can't be bettered" (seed: u32)
    with scenarios {
  sample = random_sample(seed)
  options = "-l {sample.limit} -r {sample.repeats}"
  keep = sim.one_of(["", "keep 1", "keep 1-{1 + Sim.below(sample.cards.size)}"])
  title = sim.one_of(["", "title Lot 12//4 // for the fair"])
  with_tool(() => {
    write_file("design", "{keep}\n{title}\n{sample.file()}")
    totals = "{run_command("design out -a {options}").stdout.cut('\n').0}\n"
    expect run_command("out/arranged.txt plain {options}") == CommandResult { stdout: totals }
    expect files_in("plain") == files_in("out")
    expect run_command("out/arranged.txt twice -a {options}")
      == CommandResult { stdout: "{totals}No card was rearranged.\n" }
    expect files_in("twice", five_files) == files_in("out", five_files)
  })
}

const diamonds: Str = embed "../examples/diamonds.txt"

test "diamonds that start a row late lose all their wrong colors" with scenarios {
  (threading, some(motif)) = diamonds.cut_text("motif\n") else panic("there is no motif")
  lines = motif.lines()
  with_tool(() => {
    write_file("band.txt", "{threading}motif\n{lines[15]}\n{lines[..15].join("\n")}")
    printed = run_command("band.txt out -a -r 6").stdout
    expect printed.starts_with("16 cards, 96 rows: 0 wrong colors, ")
    expect printed.contains("\nAs written: 576 wrong colors, ")
  })
}

test "an empty, second or late title is pointed out, and nothing is saved" with scenarios {
  with_tool(() => {
    write_file("band.txt", chevrons.replace("A #", "title   // to be named\nA #"))
    expect run_command("band.txt out") == refusal(1, "band.txt:3: the title is empty")
    line = "title Chevrons\n"
    write_file("band.txt", line + chevrons.replace("motif", "{line}motif"))
    expect run_command("band.txt out") == refusal(1, "band.txt:9: title is given twice")
    write_file("band.txt", chevrons + line)
    expect run_command("band.txt out") == refusal(1, "band.txt:13: found 13 symbols for 8 cards")
    expect files_in("out").all(file => file is none)
  })
}

test "arranged.txt keeps a title that came from the design's file name" with scenarios {
  with_tool(() => {
    write_file("belts/hearts.v2.txt", arrow)
    expect run_command("belts/hearts.v2.txt out -a").exit_code == 0
    expect saved("arranged.txt").starts_with("title hearts.v2\n\ncolor ")
  })
}

fn check_title(title: Str) {
  expect saved("chart.txt").starts_with("{title}\n\nCOLORS\n")
  expect saved("compromises.txt").starts_with("{title}\n\n")

  // SVG has no way to hold these two characters.
  expect read_chart_picture(saved("chart.svg")).title
    == title.replace("\u{fffe}", "\u{fffd}").replace("\u{ffff}", "\u{fffd}")
}

test "the sheets have the design's title" with scenarios {
  with_tool(() => {
    write_file("band.txt", "title Chevrons for a belt\n{chevrons}")
    expect run_command("band.txt out --repeat 3") == CommandResult {
      stdout: "8 cards, 12 rows: 0 wrong colors, 0 reversals, 0 rough slants.\n",
    }

    check_title("Chevrons for a belt")
  })
}

test "the sheets show a title as it was written" with scenarios {
  line = "title\t Åse's <red> & white, lot 12//4  // for the fair"
  with_tool(() => {
    write_file("band.txt", chevrons.replace("motif", "{line}\nmotif"))
    expect run_command("band.txt out --repeat 3 --limit 4") == CommandResult {
      stdout: "8 cards, 12 rows: 0 wrong colors, 12 reversals, 32 rough slants.\n",
    }

    check_title("Åse's <red> & white, lot 12//4")
  })
}

test "a band of one card may be titled motif" with scenarios {
  colors = "color . ivory\ncolor # #a3302a madder red\n"
  with_tool(() => {
    write_file("one.txt", "{colors}title motif\nA #\nB .\nC .\nD #\nthreading Z\nmotif\n#\n#\n.\n")
    expect run_command("one.txt out")
      == CommandResult { stdout: "1 card, 3 rows: 1 wrong color, 1 reversal, 0 rough slants.\n" }
    check_title("motif")
  })
}

test "the sheets of a design with no title line have its file's name" with scenarios {
  (path, title) = each(
    ("belts/chevrons.v2.txt", "chevrons.v2"),
    ("belts/ two\nlines .txt", "two?lines"),
    ("belts/.txt", "Untitled"),
  )

  with_tool(() => {
    write_file(path, chevrons)
    expect run_command("'{path}' out --repeat 2")
      == CommandResult { stdout: "8 cards, 8 rows: 0 wrong colors, 0 reversals, 0 rough slants.\n" }
    check_title(title)
  })
}

// The text sheets without their first lines, and the band's picture.
fn saved_below_title() -> List<Text?> {
  sheets =
    ["chart.txt", "compromises.txt"].map(name => saved(name).cut('\n').1.map(rest => copy rest))
  sheets + [read_file("out/band.svg")]
}

test "a title is on every sheet, and changes nothing else" (seed: u32, text: Text) with scenarios {
  sample = random_sample(seed)
  command = "design out -l {sample.limit} -r {sample.repeats} {sim.one_of(["", "-a"])}"

  // A design refuses what can't be printed, and a // after a blank would start a comment.
  printable = text.char_list().filter(c => not c.is_unsafe_to_print()).map(c => "{c}").join("")
  start = sim.one_of(["motif", "keep 1", "Card  1", "</text>", "</title>", "&amp;", "a\tb"])
  title = "{start}{printable.replace(" //", " ./")}."
  with_tool(() => {
    write_file("design", sample.file())
    untitled = run_command(command)
    earlier = saved_below_title()
    earlier_chart = read_chart_picture(saved("chart.svg"))
    write_file("design", "title {title}\n{sample.file()}")
    expect run_command(command) == untitled and untitled.exit_code == 0
    expect saved_below_title() == earlier
    expect ChartPicture { ..read_chart_picture(saved("chart.svg")), title: "design" }
      == earlier_chart
    check_title(title)
  })
}
