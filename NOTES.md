# Notes

## Open questions
None.

## Rules that must always hold
1. An early outcome is the one that the table would give however the unasked questions were
   answered, barred ones included. As soon as there is one, I'm told so, and asked nothing more.
2. The rows that I'm told remain are exactly those that could still decide the outcome.
3. I'm only asked a question if a live row needs it, or needs something that depends on it.
4. A question that I refused is never proposed again.
5. I'm never asked a question while anything that must come before it, however far up the chain, has
   no answer, or while an answer bars it or the fact that it's needed for. A fact that a question's
   conditions test must come before it.
6. Once I retract an answer, it has no effect on the outcome.
7. I'm only told that it's stuck when refusals or bars block every question that could change the
   outcome, and then I can list exactly those questions.
8. Putting a question off never changes which rows remain, or the outcome that my answers settle.
   Once I take it up again, the interview goes on as if I had never put it off.
9. A table with no mistakes is accepted, and no call on it panics or runs forever.
10. No call keeps me waiting more than 10 seconds on a checklist of separate items, a price list
    with exceptions, a firewall with wide ranges or an exported truth table, at the sizes in
    README.md's "Speed", whatever its names, costs or order of facts.

## Other rules
- Putting a fact off doesn't put off its chain. A step on the way to it is still asked if another
  fact needs that step, or if the step could change the outcome itself.
- Between questions that promise the same for their cost, the one that narrows more is asked, and
  then the one that's listed first. Steps that are ready in the same group on the way to a fact are
  ranked like any other questions, and among those that narrow nothing the cheapest goes first.
- If a table has several mistakes, or several cycles of prerequisites, the error names one of them.
