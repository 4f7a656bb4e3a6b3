import ./loom {
  SmallCard, SmallWish, best_of_every_plan, card_of, plan_by_hand, score_by_hand, wishes_of,
}

fn planned(card: Str, motif: Str, limit: Limit) -> Text {
  best_turns(card_of(card), wishes_of(motif), limit).map(turn => turn.letter).join("")
}

expect planned("Sabcd", "", 4) == ""
expect planned("Sabcd", "abcddcba", 4) == "FFFFBBBB"
expect planned("Sabcd", "dcba", 4) == "BBBB"
expect planned("Sabcd", "abcdabcd", Int.max_value()) == "FFFFFFFF"

test "a plain border card reverses only when the limit makes it" {
  expect planned("Saaaa", "aaaaaaaaaaaaaaa", 3) == "FFFBBBBBBFFFFFF"
}

test "a limit of one still lets the card move" { expect planned("Saaaa", "aaaaa", 1) == "FBBFF" }

test "a right color is worth any number of reversals" {
  expect planned("Sabcd", "aaaaaa", 4) == "FBFBFB"
}

test "one wrong color early on is accepted to avoid several later" {
  expect planned("Sabcd", "acbadcba", 8) == "BBBBBBBB"
}

test "slant decides between plans that otherwise tie" {
  card = card_of("Saaaa")
  expect best_turns(card, [Wish { yarn: 'a', slant: :rising }], 4) == [:forward]
  expect best_turns(card, [Wish { yarn: 'a', slant: :falling }], 4) == [:backward]
}

test "no reversal is spent on a slant" {
  wishes = [Wish { yarn: 'a', slant: :rising }, Wish { yarn: 'a', slant: :falling }]
  expect best_turns(card_of("Saaaa"), wishes, 4) == [:forward, :forward]
}

test "where two turns tie, the card unwinds, or turns forward if it has no twist" {
  expect planned("Saaaa", "a", 4) == "F"

  // The limit forces one reversal, which could come after the second, third or fourth row.
  expect planned("Saaaa", "aaaaaaa", 4) == "FFBBBBB"
  expect planned("Sabcd", "d??????", 4) == "BBFFFFF"
}

type FewWishes = List<SmallWish> where it.size <= 9
type SmallLimit = Int where 1 <= it <= 10

test "the plan is as good as the best of all possible plans" (
  small_card: SmallCard,
  small_wishes: FewWishes,
  limit: SmallLimit,
) {
  card = small_card.card()
  wishes = small_wishes.map(small => small.wish())
  turns = best_turns(card, wishes, limit)
  expect turns.size == wishes.size
  score = score_by_hand(card, wishes, turns, limit)
  expect score is not none
  expect score == best_of_every_plan(card, wishes, limit)
}

test "of all the best plans, it's the one that unwinds at each tie" (
  small_card: SmallCard,
  small_wishes: FewWishes,
  limit: SmallLimit,
) {
  card = small_card.card()
  wishes = small_wishes.map(small => small.wish())
  expect best_turns(card, wishes, limit) == plan_by_hand(card, wishes, limit)
}

// Ties at a twist are rare unless the limit is tight and the motif asks for little.
test "every small motif of one color and ? cells has its ties settled by unwinding" {
  card = card_of(each("Saaaa", "Saabb", "Sbbba"))
  for bits in 0..64 {
    wishes = wishes_of(bits.to_radix(2, 6).replace("0", "?").replace("1", "a"))
    for limit in 1..=4 {
      expect best_turns(card, wishes, limit) == plan_by_hand(card, wishes, limit)
    }
  }
}

test "the cost with no limit is that of the best of all possible plans" (
  small_card: SmallCard,
  small_wishes: FewWishes,
) {
  wishes = small_wishes.map(small => small.wish())
  cost = cost_without_limit(small_card.card(), wishes)
  expect best_of_every_plan(small_card.card(), wishes, Int.max_value())
    == (cost.wrong_colors, cost.reversals, cost.rough_slants)
}
