// Runs the real main on a simulated machine. This file has the helpers that such tests share, and
// the tests of reading the options and the design. command/ has a file for each other subject.
import server/scenarios { CommandResult, read_file, run_command, write_file }
import ./command/fixtures { arrow, steps }
import ./samples { Sample }

pub fn with_tool(scene: fn()) {
  scenarios.run(main, autostart: false, files: [("arrow", arrow)], scene)
}

pub fn refusal(exit_code: Int, message: Str) -> CommandResult {
  CommandResult { exit_code, stderr: "bands: {message}\n" }
}

// Saves the sample's band in out/, from a file named design.
pub fn run_on(sample: Sample) -> CommandResult {
  write_file("design", sample.file())
  ran = run_command("design out -l {sample.limit} -r {sample.repeats}")
  expect ran.exit_code == 0
  ran
}

pub fn saved(name: Str) -> Text { read_file("out/{name}") else panic("{name} wasn't saved") }

pub const four_files: List<Text> = ["band.svg", "chart.svg", "chart.txt", "compromises.txt"]
pub const five_files: List<Text> = four_files + ["arranged.txt"]

// What the folder has of each of these files.
pub fn files_in(folder: Str, names: [Text] = four_files) -> List<Text?> {
  names.map(name => read_file("{folder}/{name}"))
}

test "the motif is woven once, under a limit of 16, unless the command says otherwise"
    with scenarios {
  with_tool(() => {
    expect run_command("arrow out").stdout.starts_with("3 cards, 4 rows: ")
    expect saved("chart.txt").contains("with a limit of 16 either way")
  })
}

test "the limit and the repeats have short options" with scenarios {
  with_tool(() => {
    write_file("band.txt", steps)
    expect run_command("band.txt out -l 1 -r 2") == CommandResult {
      stdout: "3 cards, 8 rows: 4 wrong colors, 12 reversals, 11 rough slants.\n",
    }
  })
}

test "a wrong command is refused" with scenarios {
  with_tool(() => {
    expect run_command("nothing out") == refusal(2, "nothing: no such file or folder")
    for option in ["--limit 0", "--limit -1", "--repeat 0"] {
      refused = run_command("arrow out {option}")
      expect refused.exit_code == 2 and refused.stdout == ""
      expect refused.stderr.contains("has to be at least 1")
    }

    expect run_command("arrow out --repeat 9223372036854775808")
      == refusal(2, "--repeat is out of range (see --help)")
    expect read_file("out/chart.txt") is none
  })
}

test "a design is read through byte-order marks, CR LF, tabs and form feeds" with scenarios {
  design = steps
    .replace("ivory", "green")
    .replace("#a3302a madder red", "blue green")
    .replace("..#", ".\t. #")
    .replace("motif", "\u{c}\nmotif")
    .replace("\n", "\r\n")
  with_tool(() => {
    write_file("band.txt", "\u{feff}\u{feff}{design}")
    expect run_command("band.txt out --repeat 5") == CommandResult {
      stdout: "3 cards, 20 rows: 0 wrong colors, 3 reversals, 6 rough slants.\n",
    }
  })
}

test "a mistake in the design is pointed out, and nothing is saved" with scenarios {
  with_tool(() => {
    write_file("bad", arrow.replace("#.#\n###", "#.#\n#x#"))
    expect run_command("bad out") == refusal(1, "bad:11: no color has the symbol 'x'")
    write_file("band.txt", steps.replace("#a3302a madder red", "#fffff0"))
    expect run_command("band.txt out") == refusal(1, "band.txt:2: '.' is already this color")
    write_file("empty", "")
    expect run_command("empty out") == refusal(1, "empty: there is no line that says motif")
    expect read_file("out/chart.txt") is none
  })
}
