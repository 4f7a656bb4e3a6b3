// What --arrange chooses and prints, and what arranged.txt holds.
import sim
import server/scenarios { CommandResult, run_command, write_file }
import ../cards { Card }
import ../loom { arrange_by_hand }
import ../main { files_in, five_files, refusal, run_on, saved, with_tool }
import ../planner
import ../samples { SmallDesign, random_sample }
import ./fixtures { four_colors, rings, shifted_kept_chevrons, steps }

test "arranging prints both totals, and each card that changed" with scenarios {
  with_tool(() => {
    write_file("band.txt", rings)
    expect run_command("band.txt out --arrange --repeat 3") == CommandResult {
      stdout: """
        8 cards, 24 rows: 0 wrong colors, 32 reversals, 4 rough slants.
        As written: 48 wrong colors, 60 reversals, 46 rough slants.
        Card 2: .o=# S becomes .o#= Z
        Card 3: .o=# S becomes o#=. Z
        Card 4: .o=# S becomes #=.o Z
        Card 5: .o=# S becomes #=.o S
        Card 6: .o=# S becomes o#=. S
        Card 7: .o=# S becomes .o#= S

        """,
    }
  })
}

test "kept cards aren't arranged" with scenarios {
  with_tool(() => {
    write_file("band.txt", shifted_kept_chevrons)
    expect run_command("band.txt out -a --repeat 4") == CommandResult {
      stdout: """
        8 cards, 16 rows: 24 wrong colors, 0 reversals, 0 rough slants.
        As written: 64 wrong colors, 0 reversals, 0 rough slants.
        Card 2: .##. S becomes ##.. S
        Card 3: ..## S becomes .##. S
        Card 4: #..# S becomes ..## S
        Card 5: #..# Z becomes ..## Z
        Card 6: ..## Z becomes .##. Z

        """,
    }
  })
}

test "kept cards may be listed with leading zeros, a tab and a range of one" with scenarios {
  threading = steps.cut_text("motif").0
  with_tool(() => {
    write_file("band.txt", "{threading}keep 03-3\t01\nmotif\n#..\n..#\n.##\n##?\n")
    expect run_command("band.txt out --arrange") == CommandResult {
      stdout: """
        3 cards, 4 rows: 3 wrong colors, 0 reversals, 0 rough slants.
        As written: 5 wrong colors, 0 reversals, 0 rough slants.
        Card 2: .##. S becomes ##.. S

        """,
    }
  })
}

test "a keep line is checked in a plain run, and changes nothing there" with scenarios {
  with_tool(() => {
    write_file("band.txt", shifted_kept_chevrons.replace("7-8 1 8", "1 7-9"))
    expect run_command("band.txt out") == refusal(1, "band.txt:10: there is no card 9")
    write_file("kept/band", shifted_kept_chevrons)
    write_file("free/band", shifted_kept_chevrons.replace("keep", "// keep"))
    expect run_command("kept/band out") == run_command("free/band fresh")
    expect files_in("out") == files_in("fresh") and not files_in("out").has(none)
  })
}

test "cards are arranged for the weaver's own limit" with scenarios {
  design = four_colors + "A o\nB .\nC #\nD .\nthreading S\nmotif\no\n.\no\n#"
  with_tool(() => {
    write_file("band.txt", design)
    expect run_command("band.txt out --arrange --limit 2") == CommandResult {
      stdout: """
        1 card, 4 rows: 1 wrong color, 1 reversal, 0 rough slants.
        As written: 2 wrong colors, 1 reversal, 0 rough slants.
        Card 1: o.#. S becomes #.o. S

        """,
    }
  })
}

test "a card is changed only if that gives a better plan" with scenarios {
  design = four_colors + "A o..\nB ###\nC .oo\nD .==\nthreading ZSZ\nmotif\n???\n.=?\n#??\no=o"
  with_tool(() => {
    write_file("band.txt", design)
    expect run_command("band.txt out --arrange") == CommandResult {
      stdout: """
        3 cards, 4 rows: 0 wrong colors, 2 reversals, 0 rough slants.
        As written: 1 wrong color, 2 reversals, 0 rough slants.
        Card 3: .#o= Z becomes o#.= Z

        """,
    }
  })
}

test "arranging says so if no card changed" with scenarios {
  design = four_colors + "A .o\nB ##\nC #.\nD .=\nthreading SZ\nmotif\n.o\n##\n#.\n.="
  with_tool(() => {
    write_file("band.txt", design)
    expect run_command("band.txt out --arrange --repeat 2") == CommandResult {
      stdout: """
        2 cards, 8 rows: 0 wrong colors, 0 reversals, 0 rough slants.
        No card was rearranged.

        """,
    }
  })
}

test "the number of a changed card has no comma" with scenarios {
  plain = ".".repeat(1000)
  holes = "A {plain}.\nB {plain}#\nC {plain}.\nD {plain}.\n"
  with_tool(() => {
    write_file("band.txt", "{four_colors}{holes}threading {"S".repeat(1001)}\nmotif\n{plain}#")
    expect run_command("band.txt out -a") == CommandResult {
      stdout: """
        1,001 cards, 1 row: 0 wrong colors, 0 reversals, 0 rough slants.
        As written: 1 wrong color, 0 reversals, 0 rough slants.
        Card 1001: .#.. S becomes #... S

        """,
    }
  })
}

const diamonds: Str = embed "../../examples/diamonds.txt"

test "diamonds that start a row late lose all their wrong colors" with scenarios {
  (threading, some(motif)) = diamonds.cut_text("motif\n") else panic("there is no motif")
  lines = motif.lines()
  with_tool(() => {
    write_file("band.txt", "{threading}motif\n{lines[15]}\n{lines[..15].join("\n")}")
    printed = run_command("band.txt out -a -r 6").stdout
    expect printed.starts_with("16 cards, 96 rows: 0 wrong colors, ")
    expect printed.contains("\nAs written: 576 wrong colors, ")
  })
}

fn spelled(card: Card) -> Text {
  "{card.holes.map(yarn => "{yarn}").join("")} {card.threading.name.upper_ascii()}"
}

test "all that's printed and saved describes the best arrangement" (design: SmallDesign)
    with scenarios {
  written = design.sample()
  kept = Sim.below(3)
  var arranged = copy written, changes = ""
  for at, wishes in written.wishes() {
    if at == kept { continue }
    before = written.cards[at]
    after = arrange_by_hand(before, wishes, written.limit, card => {
      planner.best_turns(card, wishes, written.limit)
    })

    arranged.cards[at] = after
    if after != before {
      changes.add("Card {at + 1}: {spelled(before)} becomes {spelled(after)}\n")
    }
  }

  with_tool(() => {
    as_written = run_on(written).stdout.cut(':').1 else panic("no totals were printed")
    totals = run_on(arranged).stdout
    write_file("design", "keep {kept + 1}\n{written.file()}")
    ran = run_command("design chosen -a -l {written.limit} -r {written.repeats}")
    rest = if changes == "" {
      "No card was rearranged.\n"
    } else {
      "As written:{as_written}{changes}"
    }

    expect ran == CommandResult { stdout: totals + rest }
    expect files_in("chosen") == files_in("out")
  })
}

test "arranged.txt has the title, the new threading, the kept cards and the motif once"
    with scenarios {
  with_tool(() => {
    write_file("band.txt", "title Chevrons\n{shifted_kept_chevrons}")
    expect run_command("band.txt out -a --repeat 4").exit_code == 0
    expect saved("arranged.txt") == """
      title Chevrons

      color . ivory
      color # #a3302a madder red
      color o gold
      color = navy

      A         ##.....#
      B         ###..###
      C         ..#####.
      D         ...##...
      threading SSSSZZZZ
      keep 1 7-8

      motif
      #..##..#
      ..####..
      .##..##.
      ##....##

      """
  })
}

test "arranged.txt can be planned, but not arranged into its own folder" with scenarios {
  totals = "8 cards, 24 rows: 0 wrong colors, 32 reversals, 4 rough slants.\n"
  with_tool(() => {
    write_file("band.txt", rings)
    expect run_command("band.txt out --arrange --repeat 3").exit_code == 0
    earlier = files_in("out", five_files)
    expect run_command("out/arranged.txt {each("again", "out")} --repeat 3")
      == CommandResult { stdout: totals }
    expect run_command("out/arranged.txt out --arrange")
      == refusal(2, "saving arranged.txt would overwrite the design")
    expect files_in("out", five_files) == earlier
  })
}

test "arranged.txt gives the same totals and files, and can't be bettered" (seed: u32)
    with scenarios {
  sample = random_sample(seed)
  options = "-l {sample.limit} -r {sample.repeats}"
  keep = sim.one_of(["", "keep 1", "keep 1-{1 + Sim.below(sample.cards.size)}"])
  title = sim.one_of(["", "title Lot 12//4 // for the fair"])
  with_tool(() => {
    write_file("design", "{keep}\n{title}\n{sample.file()}")
    totals = "{run_command("design out -a {options}").stdout.cut('\n').0}\n"
    expect run_command("out/arranged.txt plain {options}") == CommandResult { stdout: totals }
    expect files_in("plain") == files_in("out")
    expect run_command("out/arranged.txt twice -a {options}")
      == CommandResult { stdout: "{totals}No card was rearranged.\n" }
    expect files_in("twice", five_files) == files_in("out", five_files)
  })
}
