import sim
import ./cards { Wish }
import ./designs
import ./loom { SmallCard, SmallWish, arrange_by_hand, card_of, plan_by_hand, wishes_of }
import ./planner { Limit }
import ./samples { SmallLimit, random_sample }

fn arranged(card: Str, motif: Str, limit: Limit = 16) -> Card {
  best_cord(Cord(card_of(card), wishes_of(motif), limit)).card
}

test "a card has 48 arrangements, or fewer if it has a yarn twice" {
  cards = ["Sabcd", "Zabca", "Sabab", "Sabbb", "Zaaaa"].map(text => card_of(text))
  expect cards.map(card => arrangements_of(card).size) == [48, 24, 12, 8, 2]
}

test "the threads are put in the motif's order, whatever that is" {
  for a in "abcd".chars {
    for b in "abcd".chars {
      for c in "abcd".chars {
        for d in "abcd".chars {
          if Set.of([a, b, c, d]).size < 4 { continue }
          motif = "{a}{b}{c}{d}"
          expect arranged("Sabcd", motif)
            == card_of(if motif == "dcba" { "Sabcd" } else { "S{motif}" })
        }
      }
    }
  }
}

test "a card that can't be bettered stays as written, even if it starts backward" {
  expect arranged("Zdcba", each("abcd", "????", "xxxx")) == card_of("Zdcba")
}

test "starting forward comes before keeping the weaver's S or Z" {
  wishes = wishes_of("abcd").map(wish => Wish { yarn: wish.yarn, slant: :falling })
  expect best_cord(Cord(card_of("Sbacd"), wishes, 16)).card == card_of("Zabcd")
}

test "the last ties go to her S or Z, and then to ASCII order" {
  threading = each("S", "Z")
  expect arranged("{threading}aB#.", "B") == card_of("{threading}B#.a")
}

type FewWishes = List<SmallWish> where 1 <= it.size <= 5

test "the card is the one chosen by trying every plan of every arrangement" (
  small_card: SmallCard,
  small_wishes: FewWishes,
  limit: SmallLimit,
) {
  card = small_card.card()
  wishes = small_wishes.map(small => small.wish())
  expect best_cord(Cord(card, wishes, limit)).card
    == arrange_by_hand(card, wishes, limit, other => plan_by_hand(other, wishes, limit))
}

// These bands are too long to try every plan for. planner.tests does that for best_turns.
test "each card of a band is kept, or is the best of its arrangements" (seed: u32) {
  sample = random_sample(seed)
  is_kept = sample.cards.map(_ => Sim.below(4) == 0)
  written = bands.plan(designs.parsed(sample.file()), sample.rows(), sample.limit)
  band = arrange(written, is_kept)
  for at, wishes in sample.wishes() {
    var card = sample.cards[at]
    if not is_kept[at] {
      card = arrange_by_hand(card, wishes, sample.limit, other => {
        planner.best_turns(other, wishes, sample.limit)
      })
    }

    expect band.cords[at] == Cord(card, wishes, sample.limit)
  }
}
