// These tests run the real main on a simulated machine.
import server/scenarios { CommandResult, read_file, run_command, write_file }

const arrow = """
  color . ivory
  color # #8b1e2d madder red
  A ##.
  B #..
  C #.#
  D ###
  threading SSZ
  motif
  #..
  #.#
  ###
  ##.
  """

fn with_tool(scene: fn()) {
  scenarios.run(main, autostart: false, files: [("arrow", arrow)], scene)
}

fn refusal(exit_code: Int, message: Str) -> CommandResult {
  CommandResult { exit_code, stderr: "bands: {message}\n" }
}

test "the turning chart is saved" with scenarios {
  with_tool(() => {
    expect run_command("arrow out --limit 3").exit_code == 0
    expect read_file("out/chart.txt") == """
      COLORS
      .  ivory
      #  madder red

      THREADING
      Card 1 is on your left. Start with A at the top nearest you, B below it, and D at the top
      farthest from you. An S card turned forward makes a stitch that leans like /.

      Card     1   2   3
      A        #   #   .
      B        #   .   .
      C        #   .   #
      D        #   #   #
      S or Z   S   S   Z

      TURNS
      F is a quarter turn forward, with the top edge moving away from you, and B is one backward.
      A star marks a card that changes direction.

      Card     1   2   3
      Row 1    F   F   F
      Row 2    B*  F   B*
      Row 3    B   F   B
      Row 4    B   B*  B

      TWIST
      In quarter turns, with a limit of 3 either way. Backward twist is negative at the end.

      Card     1   2   3
      Most     2   3   2
      At end  -2   2  -2

      """
  })
}

test "the compromises are saved, and summed up on the screen" with scenarios {
  with_tool(() => {
    ran = run_command("arrow out --limit 3")
    expect ran
      == CommandResult { stdout: "3 cards, 4 rows: 3 wrong colors, 3 reversals, 1 rough slant.\n" }
    saved = read_file("out/compromises.txt") else panic("nothing was saved")
    expect saved.starts_with(ran.stdout)
      and saved.contains("Row 2: . (ivory) in place of # (madder red).")
  })
}

test "a mistake in the design is pointed out, and nothing is saved" with scenarios {
  with_tool(() => {
    write_file("bad", arrow.replace("#.#\n###", "#.#\n#x#"))
    expect run_command("bad out") == refusal(1, "bad:11: no color has the symbol 'x'")
    write_file("empty", "")
    expect run_command("empty out") == refusal(1, "empty: there is no line that says motif")
    expect read_file("out/chart.txt") is none
  })
}

test "a wrong command is refused" with scenarios {
  with_tool(() => {
    expect run_command("nothing out") == refusal(2, "nothing: no such file or folder")
    for option in ["--limit 0", "--limit -1", "--repeat 0"] {
      refused = run_command("arrow out {option}")
      expect refused.exit_code == 2 and refused.stderr.contains("has to be at least 1")
    }

    expect run_command("arrow out --repeat 9223372036854775807")
      == refusal(2, "that many repeats can't fit in memory")
    expect read_file("out/chart.txt") is none
  })
}

test "the design is never overwritten" with scenarios {
  with_tool(() => {
    write_file("chart.txt", arrow)
    expect run_command("chart.txt .") == refusal(2, "saving chart.txt would overwrite the design")
    expect read_file("chart.txt") == arrow
  })
}

test "a folder that can't be made is reported" with scenarios {
  with_tool(() => {
    failed = run_command("arrow arrow")
    expect failed.exit_code == 3 and failed.stdout == ""
    expect read_file("arrow") == arrow
  })
}
