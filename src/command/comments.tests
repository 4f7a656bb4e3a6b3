// Comments in a design change nothing, and never hide a line.
import sim
import server/scenarios { CommandResult, main_host, run_command, write_file }
import ../main { files_in, refusal, saved, with_tool }
import ../samples { random_sample }
import ./fixtures { arrow, checks, checks_threading, commented_chevrons }

test "a comment after a color isn't the yarn's name" with scenarios {
  with_tool(() => {
    write_file("band.txt", arrow.replace("ivory", "ivory // the ground"))
    expect run_command("band.txt out").exit_code == 0
    expect saved("chart.txt").starts_with("band\n\nCOLORS\n.  ivory\n#  madder red\n")
  })
}

test "any line may end with a comment" with scenarios {
  with_tool(() => {
    write_file("band.txt", commented_chevrons)
    expect run_command("band.txt out --repeat 6") == CommandResult {
      stdout: "8 cards, 24 rows: 0 wrong colors, 8 reversals, 50 rough slants.\n",
    }

    expect saved("chart.txt").starts_with("band\n\nCOLORS\n.  ivory\n#  madder red, lot 12//4\n")
  })
}

test "a // with no blank before it starts no comment" with scenarios {
  with_tool(() => {
    write_file(
      "band.txt",
      """
        color . ivory
        color # #a3302a madder red
        A .#
        B .#
        C .#
        D .#
        threading SZ // two cards
        motif
        .#//note
        """,
    )
    expect run_command("band.txt out") == refusal(1, "band.txt:9: found 8 symbols for 2 cards")
  })
}

test "a comment needn't be UTF-8, but the rest of a design must be" with scenarios {
  ecru: List<u8> = [0xe9, 'c', 'r', 'u']  // This is Windows-1252.
  with_tool(() => {
    write_file("comment", concat([arrow, " // ", ecru]))
    expect run_command("comment out") == run_command("arrow out")

    // That's reported ahead of any mistake, such as a character that can't be printed.
    write_file("name", concat([
      each("", "\u{1b}\n", "// a\rb\n"),
      "color e tan ",
      ecru,
      "\n",
      arrow,
    ]))
    expect run_command("name out") == refusal(2, "name: it isn't UTF-8 text")
  })
}

test "a mistake among comments is pointed out on its own line" with scenarios {
  with_tool(() => {
    write_file(
      "band.txt",
      """
        color . ivory
        color # #a3302a madder red
        A . // top
        B #
        C #
        D .
        threading S
        motif
        // a slip
        x // here
        """,
    )
    expect run_command("band.txt out --repeat 300000")
      == refusal(1, "band.txt:10: no color has the symbol 'x'")
  })
}

test "a line break in a comment is pointed out, and nothing is saved" with scenarios {
  (design, option, line) = each(
    (checks.replace("..\n#?\n.#\n", ".. // top\r#?\r.#\r"), "", 9),
    (checks.replace("motif", "// leave the edge alone\u{2028}keep 1\nmotif"), "--arrange", 8),
    (checks.replace("#?\n", "#? // middle\u{2029}"), "", 10),
    ("// Checks\n{checks}".replace("\n", "\r"), "", 1),
  )

  with_tool(() => {
    write_file("band.txt", design)
    expect run_command("band.txt out {option}")
      == refusal(1, "band.txt:{line}: a comment has a line break in it")
    expect not main_host().edit_disk(disk => disk.is_folder("out"))
  })
}

test "a comment may end with a line break that hides nothing" with scenarios {
  motif = "motif\r\n.. // top\r \t\r\n#? // middle\u{2028}\r\n.# // bottom\r"
  with_tool(() => {
    write_file("band.txt", checks_threading.replace("\n", " // note\r\n") + motif)
    expect run_command("band.txt out")
      == CommandResult { stdout: "2 cards, 3 rows: 0 wrong colors, 1 reversal, 0 rough slants.\n" }
  })
}

// Gives about half of the lines a comment, which begins with something that has a meaning
// elsewhere. It has a line break only where that hides nothing.
fn with_comments(lines: [Text], remark: [u8]) -> List<List<u8>> {
  var unbroken = copy remark
  for line_break in ["\n", "\r", "\u{2028}", "\u{2029}"] {
    unbroken = unbroken.replace(line_break, " ")
  }

  lines.map(line => {
    if Sim.below(2) == 0 { return copy line.bytes }
    blank = sim.one_of([" ", "\t", " \t "])
    start = sim.one_of(["", "/", " // ", "\t//", "motif", "a?", "\u{1b}"])
    end = sim.one_of(["", "", "\r", "\r \t\r", "\u{2028}", "\u{2029}\r "])
    concat([line, blank, "//", start, unbroken, end])
  })
}

test "comments change nothing that's printed or saved, even for a design with a mistake" (
  seed: u32,
  remark: List<u8>,
) with scenarios {
  var lines = random_sample(seed).file().lines().map(line => copy line)
  lines[0] = sim.one_of(["color a red", "color a red lot 12//4", "color a red 1/"])
  lines.insert(1, sim.one_of(["", "title Hearts", "title lot 12//4", "title 1/", "title"]))
  lines.insert(Sim.below(lines.size + 1), sim.one_of(["", "\t", "// note", "x", "a//"]))
  ending = sim.one_of(["\n", "\r\n"])
  with_tool(() => {
    write_file("design", lines.join(ending))
    plain = run_command("design plain")
    write_file("design", with_comments(lines, remark).join(ending))
    expect run_command("design commented") == plain
    expect files_in("commented") == files_in("plain")
  })
}
