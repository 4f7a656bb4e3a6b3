# Notes

## Open questions about the spec
- **How much should slant count?** The spec asks for smooth slants, but ranks plans only by wrong colors and then reversals. So slant decides only between plans that tie on both.
- **What is twist measured in, and what is the limit?** Here it's a card's forward turns less its backward turns, in quarter turns, from 0 at the start. The weaver chooses one limit for all cards, and it holds in both directions.
- **What do S and Z mean?** Books disagree. Here they describe the thread's path through the card, so an S card that's turned forward makes a stitch that leans like `/`.

## Rules that must always hold
1. Every card moves exactly one quarter turn in every row.
2. No card's twist ever passes my limit, in either direction, after any row.
3. No other way of turning a card within the limit gets fewer colors wrong.
4. Of the ways that get that few wrong, none reverses the card less often.
5. If I turn my cards as the chart says, I get the band in the picture.
6. Every stitch that differs from my motif is in the list of compromises, and no other is called wrong.
7. A mistake in my design is pointed out and never guessed at, and my design file is never overwritten.

## Other rules
- A reversal is a turn in the opposite direction to the same card's turn in the row before. The first row has none.
