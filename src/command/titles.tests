// A band's title is on all three sheets, and changes nothing else.
import sim
import server/scenarios { CommandResult, read_file, run_command, write_file }
import ../main { files_in, refusal, saved, with_tool }
import ../readers { ChartPicture, read_chart_picture }
import ../samples { random_sample }
import ./fixtures { arrow, chevrons, steps }

fn check_title(title: Str) {
  expect saved("chart.txt").starts_with("{title}\n\nCOLORS\n")
  expect saved("compromises.txt").starts_with("{title}\n\n")

  // SVG has no way to hold these two characters.
  expect read_chart_picture(saved("chart.svg")).title
    == title.replace("\u{fffe}", "\u{fffd}").replace("\u{ffff}", "\u{fffd}")
}

test "the sheets have the design's title" with scenarios {
  with_tool(() => {
    write_file("band.txt", "title Chevrons for a belt\n{chevrons}")
    expect run_command("band.txt out --repeat 3") == CommandResult {
      stdout: "8 cards, 12 rows: 0 wrong colors, 0 reversals, 0 rough slants.\n",
    }

    check_title("Chevrons for a belt")
  })
}

test "the sheets show a title as it was written" with scenarios {
  line = "title\t Åse's <red> & white, lot 12//4  // for the fair"
  with_tool(() => {
    write_file("band.txt", chevrons.replace("motif", "{line}\nmotif"))
    expect run_command("band.txt out --repeat 3 --limit 4") == CommandResult {
      stdout: "8 cards, 12 rows: 0 wrong colors, 12 reversals, 32 rough slants.\n",
    }

    check_title("Åse's <red> & white, lot 12//4")
  })
}

test "a band of one card may be titled motif" with scenarios {
  colors = "color . ivory\ncolor # #a3302a madder red\n"
  with_tool(() => {
    write_file("one.txt", "{colors}title motif\nA #\nB .\nC .\nD #\nthreading Z\nmotif\n#\n#\n.\n")
    expect run_command("one.txt out")
      == CommandResult { stdout: "1 card, 3 rows: 1 wrong color, 1 reversal, 0 rough slants.\n" }
    check_title("motif")
  })
}

test "the sheets of a design with no title line have its file's name" with scenarios {
  (path, title) = each(
    ("belts/chevrons.v2.txt", "chevrons.v2"),
    ("belts/ two\nlines .txt", "two?lines"),
    ("belts/.txt", "Untitled"),
  )

  with_tool(() => {
    write_file(path, chevrons)
    expect run_command("'{path}' out --repeat 2")
      == CommandResult { stdout: "8 cards, 8 rows: 0 wrong colors, 0 reversals, 0 rough slants.\n" }
    check_title(title)
  })
}

test "arranged.txt keeps a title that came from the design's file name" with scenarios {
  with_tool(() => {
    write_file("belts/hearts.v2.txt", arrow)
    expect run_command("belts/hearts.v2.txt out -a").exit_code == 0
    expect saved("arranged.txt").starts_with("title hearts.v2\n\ncolor ")
  })
}

test "an empty, second or late title is pointed out, and nothing is saved" with scenarios {
  with_tool(() => {
    write_file("band.txt", chevrons.replace("A #", "title   // to be named\nA #"))
    expect run_command("band.txt out") == refusal(1, "band.txt:3: the title is empty")
    line = "title Chevrons\n"
    write_file("band.txt", line + chevrons.replace("motif", "{line}motif"))
    expect run_command("band.txt out") == refusal(1, "band.txt:9: title is given twice")
    write_file("band.txt", "title Steps\n" + steps.replace("motif", "title\nmotif"))
    expect run_command("band.txt out") == refusal(1, "band.txt:9: title is given twice")
    write_file("band.txt", chevrons + line)
    expect run_command("band.txt out") == refusal(1, "band.txt:13: found 13 symbols for 8 cards")
    expect files_in("out").all(file => file is none)
  })
}

// The text sheets without their first lines, and the band's picture.
fn saved_below_title() -> List<Text?> {
  sheets =
    ["chart.txt", "compromises.txt"].map(name => saved(name).cut('\n').1.map(rest => copy rest))
  sheets + [read_file("out/band.svg")]
}

test "a title is on every sheet, and changes nothing else" (seed: u32, text: Text) with scenarios {
  sample = random_sample(seed)
  command = "design out -l {sample.limit} -r {sample.repeats} {sim.one_of(["", "-a"])}"

  // A design refuses what can't be printed, and a // after a blank would start a comment.
  printable = text.char_list().filter(c => not c.is_unsafe_to_print()).map(c => "{c}").join("")
  start = sim.one_of(["motif", "keep 1", "Card  1", "</text>", "</title>", "&amp;", "a\tb"])
  title = "{start}{printable.replace(" //", " ./")}."
  with_tool(() => {
    write_file("design", sample.file())
    untitled = run_command(command)
    earlier = saved_below_title()
    earlier_chart = read_chart_picture(saved("chart.svg"))
    write_file("design", "title {title}\n{sample.file()}")
    expect run_command(command) == untitled and untitled.exit_code == 0
    expect saved_below_title() == earlier
    expect ChartPicture { ..read_chart_picture(saved("chart.svg")), title: "design" }
      == earlier_chart
    check_title(title)
  })
}
