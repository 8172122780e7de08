# Notes

## Open questions about the spec
- **Does a refusal count as having been "asked first"?** We say no. A fact that waits for a refused
  one isn't proposed, since a lab test shouldn't go ahead when the question about consent got no
  answer. Any answer does count, whatever its choice.
- **How is narrowing measured?** We count the pairs of live rows whose outcomes differ, and take all
  of a fact's choices to be equally likely. A plain count of rows would pay to tell apart rows that
  agree.

## Rules that must always hold
1. An early outcome is the one that the table would give however the unasked questions were answered.
2. As soon as the outcome is settled, I'm told so, and asked nothing more.
3. The rows that I'm told remain are exactly those that could still decide the outcome.
4. I'm only asked a question if a live row needs it, or needs something that depends on it.
5. A question that I refused is never proposed again.
6. I'm not asked a question before those that must come first have been answered.
7. Once I retract an answer, it has no effect on the outcome.
8. I'm only told that it's stuck when refusals block every question that could change the outcome.
9. A table with no mistakes is accepted, and no call on it panics or runs forever.

## Other rules
- Between questions that promise the same for their cost, the one that narrows more is asked, and
  then the one that's listed first. Costs are compared to about 15 digits.
- If a fact waits for several that are ready, those are ranked in the same way, and among those that
  narrow nothing the cheapest goes first.
- A fact that has an answer satisfies those that wait for it, even if its own prerequisites have
  none, or were refused.
- Questions go on after a refusal while an answer could still affect the outcome, even if the
  refusal means that it can no longer be settled.
- If a table has several cycles of prerequisites, the error names one of them.
