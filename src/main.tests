// Runs the real main on a simulated machine. This file has the helpers that such tests share, and
// the tests of reading the options and the design. command/ has a file for each other subject.
import server/scenarios { CommandResult, read_file, run_command, write_file }
import ./samples { Sample }
import ./command/fixtures { arrow }

pub fn with_tool(scene: fn()) {
  scenarios.run(main, autostart: false, files: [("arrow", arrow)], scene)
}

pub fn refusal(exit_code: Int, message: Str) -> CommandResult {
  CommandResult { exit_code, stderr: "bands: {message}\n" }
}

pub fn run_on(sample: Sample) -> CommandResult {
  write_file("design", sample.file())
  ran = run_command("design out -l {sample.limit} -r {sample.repeats}")
  expect ran.exit_code == 0
  ran
}

pub fn saved(name: Str) -> Text { read_file("out/{name}") else panic("{name} wasn't saved") }

pub const four_files: List<Text> = ["band.svg", "chart.svg", "chart.txt", "compromises.txt"]
pub const five_files: List<Text> = four_files + ["arranged.txt"]

// What the folder has of each of these files.
pub fn files_in(folder: Str, names: [Text] = four_files) -> List<Text?> {
  names.map(name => read_file("{folder}/{name}"))
}

test "the motif is woven once, under a limit of 16, unless the command says otherwise"
    with scenarios {
  with_tool(() => {
    expect run_command("arrow out").stdout.starts_with("3 cards, 4 rows: ")
    expect saved("chart.txt").contains("with a limit of 16 either way")
  })
}

test "a mistake in the design is pointed out, and nothing is saved" with scenarios {
  with_tool(() => {
    write_file("bad", arrow.replace("#.#\n###", "#.#\n#x#"))
    expect run_command("bad out") == refusal(1, "bad:11: no color has the symbol 'x'")
    write_file("empty", "")
    expect run_command("empty out") == refusal(1, "empty: there is no line that says motif")
    expect read_file("out/chart.txt") is none
  })
}

test "a wrong command is refused" with scenarios {
  with_tool(() => {
    expect run_command("nothing out") == refusal(2, "nothing: no such file or folder")
    for option in ["--limit 0", "--limit -1", "--repeat 0"] {
      refused = run_command("arrow out {option}")
      expect refused.exit_code == 2 and refused.stderr.contains("has to be at least 1")
    }

    expect run_command("arrow out --repeat 9223372036854775808")
      == refusal(2, "--repeat is out of range (see --help)")
    expect read_file("out/chart.txt") is none
  })
}
