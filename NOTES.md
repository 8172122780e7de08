# Notes

## Open questions
None.

## Rules that must always hold
1. An early outcome is the one that the table would give however the unasked questions were
   answered, barred ones included.
2. As soon as the outcome is settled, I'm told so, and asked nothing more.
3. The rows that I'm told remain are exactly those that could still decide the outcome.
4. I'm only asked a question if a live row needs it, or needs something that depends on it.
5. A question that I refused is never proposed again.
6. I'm never asked a question while anything that must come before it, however far up the chain, has
   no answer. A fact that a question's conditions test must come before it.
7. Once I retract an answer, it has no effect on the outcome.
8. I'm only told that it's stuck when refusals or bars block every question that could change the
   outcome, and then I can list exactly those questions.
9. A table with no mistakes is accepted, and no call on it panics or runs forever.
10. No question is asked while an answer bars it, or bars the fact that it's needed for.
11. Putting a question off never changes which rows remain, or the outcome that my answers settle.
12. Once I take a question up again, the interview goes on as if I had never put it off.
13. No call keeps me waiting more than 10 seconds on a checklist of separate items, a price list
    with exceptions, a firewall with wide ranges or an exported truth table, at the sizes in
    README.md's "Speed", whatever its names, costs or order of facts.

## Other rules
- After a refusal or a bar, questions go on while an answer could affect the outcome, even if it can
  no longer be settled. So if the outcome is whether a and b agree, and a is refused, b is still
  asked.
- A refusal or a bar outranks being put off. So an interview that's stuck stays stuck whatever I put
  off, and taking a fact up doesn't undo its refusal.
- Putting a fact off doesn't put off its chain. A step on the way to it is still asked if another
  fact needs that step, or if the step could change the outcome itself.
- Between questions that promise the same for their cost, the one that narrows more is asked, and
  then the one that's listed first.
- On the way to a fact, those that could bar it and their chains go first, and then the other steps.
  If several in a group are ready to be asked, those are ranked in the same way, and among those
  that narrow nothing the cheapest goes first.
- If a table has several mistakes, or several cycles of prerequisites, the error names one of them.
- If a fact could never be asked, nor could those that wait for it. The error names one at which the
  conditions on the other fact first leave it no choice, and not one further down.
