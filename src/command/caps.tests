// A band may have at most 10,000 rows and 500,000 stitches.
import server/scenarios { CommandResult, main_host, run_command, write_file }
import ../main { refusal, with_tool }
import ../samples { sample_of_size }
import ./fixtures { one_card }

fn too_large(advice: Str) -> CommandResult {
  refusal(2, "a band may have at most 10,000 rows and 500,000 stitches, so {advice}")
}

fn too_many_repeats(most: Str) -> CommandResult {
  too_large("the largest --repeat for this design is {most}")
}

test "a band may have 10,000 rows, and no more" with scenarios {
  with_tool(() => {
    write_file("band.txt", one_card)
    expect run_command("band.txt out --repeat 2501") == too_many_repeats("2,500")
    expect run_command("band.txt out --repeat 9223372036854775807") == too_many_repeats("2,500")
    expect run_command("band.txt out --repeat 2500") == CommandResult {
      stdout: "1 card, 10,000 rows: 0 wrong colors, 312 reversals, 0 rough slants.\n",
    }
  })
}

test "a band's stitches include its ? cells" with scenarios {
  stripes = ".#".repeat(30)
  with_tool(() => {
    write_file(
      "band.txt",
      """
        color . ivory
        color # #a3302a madder red
        A {stripes}
        B {stripes}
        C {stripes}
        D {stripes}
        threading {"SZ".repeat(30)}
        motif
        {stripes}
        {"?".repeat(60)}
        """,
    )
    expect run_command("band.txt out --repeat 4167") == too_many_repeats("4,166")
  })
}

test "no repeat is suggested unless the motif itself fits" with scenarios {
  (cards, lines) = each((1, 10_000), (100, 5_000))
  with_tool(() => {
    write_file("fits", sample_of_size(cards, lines, repeats: 1, limit: 16).file())
    expect run_command("fits out --repeat 2") == too_many_repeats("1")
    write_file("over", sample_of_size(cards, lines + 1, repeats: 1, limit: 16).file())
    expect run_command("over out") == too_large("the motif itself is too large")
    expect run_command("over out --repeat 2") == too_large("the motif itself is too large")
  })
}

test "asking for a band that's too large makes and changes nothing" with scenarios {
  with_tool(() => {
    expect run_command("arrow out").exit_code == 0
    changes = main_host().edit_disk(disk => disk.changes_tried)
    expect run_command("arrow out --repeat 300000") == too_many_repeats("2,500")
    expect run_command("arrow fresh --repeat 9223372036854775807") == too_many_repeats("2,500")
    expect run_command("arrow fresh --repeat 300000") == too_many_repeats("2,500")
    expect main_host().edit_disk(disk => disk.changes_tried) == changes
    expect not main_host().edit_disk(disk => disk.is_folder("fresh"))
  })
}

test "a band that's too large isn't arranged" with scenarios {
  with_tool(() => {
    expect run_command("arrow out -a -r 2501") == too_many_repeats("2,500")
  })
}

test "a mistake in the design comes before the band's size" with scenarios {
  with_tool(() => {
    write_file("long", one_card + "\n.".repeat(10_000) + "\nx")
    expect run_command("long out --repeat {each(1, 300_000)}")
      == refusal(1, "long:10013: no color has the symbol 'x'")
  })
}
