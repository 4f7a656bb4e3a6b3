// The totals and the four files all describe one band, which is the best one.
import server/scenarios { CommandResult, read_file, run_command }
import ../loom { best_of_every_plan, plan_by_hand, score_by_hand }
import ../main { run_on, saved, with_tool }
import ../readers { read_text_chart }
import ../samples { SmallDesign, random_sample, sample_of_size }
import ./by_hand { check_chart_picture, check_compromises, check_text_chart }
import ./fixtures { arrow }

test "the turning chart is saved" with scenarios {
  with_tool(() => {
    expect run_command("arrow out --limit 3").exit_code == 0
    expect read_file("out/chart.txt") == """
      arrow

      COLORS
      .  ivory
      #  madder red

      THREADING
      Card 1 is on your left. Start with A at the top nearest you, B below it, and D at the top
      farthest from you. An S card turned forward makes a stitch that leans like /.

      Card     1   2   3
      A        #   #   .
      B        #   .   .
      C        #   .   #
      D        #   #   #
      S or Z   S   S   Z

      TURNS
      F is a quarter turn forward, with the top edge moving away from you, and B is one backward.
      A star marks a card that changes direction.

      Card     1   2   3
      Row 1    F   F   F
      Row 2    B*  F   B*
      Row 3    B   F   B
      Row 4    B   B*  B

      TWIST
      In quarter turns, with a limit of 3 either way. Backward twist is negative at the end.

      Card     1   2   3
      Most     2   3   2
      At end  -2   2  -2

      """
  })
}

test "the compromises are saved, and summed up on the screen" with scenarios {
  with_tool(() => {
    ran = run_command("arrow out --limit 3")
    expect ran
      == CommandResult { stdout: "3 cards, 4 rows: 3 wrong colors, 3 reversals, 1 rough slant.\n" }
    saved = read_file("out/compromises.txt") else panic("nothing was saved")
    expect saved.starts_with("arrow\n\n{ran.stdout}")
      and saved.contains("Row 2: . (ivory) in place of # (madder red).")
  })
}

test "weaving by the chart gives the best band, as pictured and with the listed compromises" (
  design: SmallDesign,
) with scenarios {
  sample = design.sample()
  with_tool(() => {
    check_compromises(sample, run_on(sample))
    check_text_chart(sample)
    for at, column in read_text_chart(saved("chart.txt")).columns {
      wishes = sample.wishes()[at]
      score = score_by_hand(column.card, wishes, column.turns, sample.limit)
      expect score is not none and score == best_of_every_plan(column.card, wishes, sample.limit)
      expect column.turns == plan_by_hand(column.card, wishes, sample.limit)
    }
  })
}

test "the compromises and the totals are those of the band that's woven" (seed: u32)
    with scenarios {
  sample = random_sample(seed)
  with_tool(() => check_compromises(sample, run_on(sample)))
}

test "weaving by chart.txt alone gives the pictured band" (seed: u32) with scenarios {
  sample = random_sample(seed)
  with_tool(() => {
    _ = run_on(sample)
    check_text_chart(sample)
  })
}

test "weaving by chart.svg alone gives the pictured band" (seed: u32) with scenarios {
  sample = random_sample(seed)
  with_tool(() => {
    _ = run_on(sample)
    check_chart_picture(sample)
  })
}

test "the files are right for a band of over 100 cards" with scenarios {
  sample = sample_of_size(cards: 101, lines: 3, repeats: 1, limit: 2)
  with_tool(() => {
    check_compromises(sample, run_on(sample))
    check_text_chart(sample)
    check_chart_picture(sample)
  })
}

test "the files are right for a band of over 100 rows, with a twist of over 100" with scenarios {
  sample = sample_of_size(cards: 4, lines: 4, repeats: 28, limit: 110)
  with_tool(() => {
    check_compromises(sample, run_on(sample))
    expect read_text_chart(saved("chart.txt")).columns.any(column => column.most > 100)
    check_text_chart(sample)
    check_chart_picture(sample)
  })
}
