# Notes

## Open questions about the spec
- **Does a refusal count as having been "asked first"?** We say no. A fact that waits for a refused
  one isn't proposed, since a lab test shouldn't go ahead when the question about consent got no
  answer. Any answer does count, whatever its choice.
- **How is narrowing measured?** We count the pairs of live rows whose outcomes differ, and take all
  of a fact's choices to be equally likely. A plain count of rows would pay to tell apart rows that
  agree. Either way, writing one row as two can change which question comes first, though never the
  outcome. Counting outcomes in place of rows would avoid that, but would often see no narrowing.
- **Should withdrawing consent block what's further down the chain?** We say no. A fact that has an
  answer satisfies those that wait for it, even if its own prerequisites have none, or were refused.
  So with consent, then sample, then lab, the lab is still proposed after consent is retracted and
  refused, if the sample has an answer. To stop that, list consent in the lab's `after` too. The
  alternative is to wait for the whole chain, and so ask for what an answer has already got past.
- **Should questions go on once a refusal means that it can't be settled?** We say yes, while an
  answer could affect the outcome. So if the outcome is whether a and b agree, and a is refused, b is
  still asked, though either answer leaves both outcomes open. The alternative is to be stuck as soon
  as no answers could rule out an outcome, which takes a much harder search.
- **Do costs have to be compared exactly?** We compare them to about 15 digits, so a fact that costs
  2^53 + 1 ties with one that costs 2^53. The alternative is fractions of big integers.
- **How large can a table be?** The spec gives no size. README.md says which shapes are slow.

## Rules that must always hold
1. An early outcome is the one that the table would give however the unasked questions were answered.
2. As soon as the outcome is settled, I'm told so, and asked nothing more.
3. The rows that I'm told remain are exactly those that could still decide the outcome.
4. I'm only asked a question if a live row needs it, or needs something that depends on it.
5. A question that I refused is never proposed again.
6. I'm not asked a question before those that must come first have been answered.
7. Once I retract an answer, it has no effect on the outcome.
8. I'm only told that it's stuck when refusals block every question that could change the outcome.
9. A table with no mistakes is accepted, and no call on it panics or runs forever.

## Other rules
- Between questions that promise the same for their cost, the one that narrows more is asked, and
  then the one that's listed first.
- If a fact waits for several that are ready, those are ranked in the same way, and among those that
  narrow nothing the cheapest goes first.
- If a table has several mistakes, or several cycles of prerequisites, the error names one of them.
