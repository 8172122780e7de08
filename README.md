# nextquestion
A Stet package that evaluates a rule table while its facts are still unknown. It tells you which
costly fact to fetch next, and stops as soon as the outcome is settled. It does no input or output
itself, so a question can be a network call, a lab test or a prompt.

Add it to your project with `stet add PATH/TO/THIS/FOLDER rules/nextquestion`, and then:

```stet
import rules/nextquestion { Fact, Interview, Row, RuleTable }

// Your network call, lab test or prompt goes here. None is a refusal.
fn fetch(fact: Str) -> Text? { if fact == "customer" { "regular" } else { none } }

fn main() {
  facts = [
    Fact { name: "customer", choices: ["new", "regular"], cost: 1 },
    Fact { name: "identity", choices: ["passport", "license"], cost: 5 },
    Fact { name: "credit", choices: ["poor", "fair", "good"], cost: 20, after: ["identity"] },
  ]

  rows = [
    Row { when: [("customer", ["regular"])], outcome: "approve" },
    Row { when: [("credit", ["fair", "good"])], outcome: "approve" },
    Row { outcome: "decline" },
  ]

  var interview = Interview.new(RuleTable.new(facts, rows))
  loop {
    match interview.next() {
      :ask(question) => match fetch(question.fact) {
        some(choice) => interview.answer(question.fact, choice)
        none => interview.refuse(question.fact)
      }
      :settled(outcome) => return Console.print(outcome)
      :no_match => return Console.print("no row applies")
      :stuck(remaining) | :on_hold(remaining) =>
        return Console.print("one of {remaining.outcomes.join(", ")}")
    }
  }
}
```
This prints `approve` after one question. demo/main.stet is a longer example, with a refusal and a
retraction.

## The table
- A `Fact` has a name, its choices, a cost of 0 or more in any unit, and the facts that it has to
  come `after`. It *waits for* its whole chain: those facts, the facts that they come after, and so
  on. It isn't proposed until all of them have answers, and an answer in the middle of the chain
  doesn't stand in for those above it. So with consent, then sample, then lab, retracting consent
  stops the lab test, even if there's a sample.
- A refusal doesn't count as having been asked first. Any answer does, whatever its choice. So if a
  "no" to consent should rule out a test, give the test a condition, as below.
- A `Row` matches if each fact in its `when` is one of the choices listed there. The first row that
  matches gives the outcome. Names are compared exactly, and rows are numbered from 0.
- `RuleTable.new` fails with a `TableError` if a name is unknown, two facts or two of a fact's
  choices share a name, a cost is negative, a fact or a condition has no choices, a row or a fact
  tests a fact twice, facts wait for each other, or a fact could never be asked because its
  requirements leave another fact no choice.

## Conditions on a fact
A fact's `only_if` is written like a row's `when`:

```stet
Fact {
  name: "ct",
  choices: ["positive", "negative"],
  cost: 400,
  only_if: [("consent", ["yes"]), ("kidney", ["ok"])],
}
```
The fact comes after each fact that they test, so you needn't list those in `after` too. Its
*requirements* are its own conditions and those of every fact in its chain, answered or not. It's
*barred* while an answer fails one of them.
- A barred fact isn't proposed, and nothing is asked for its sake. The bar goes when the failing
  answers are retracted, or replaced by ones that pass. It doesn't read back as a refusal.
- A barred fact can still be answered, and its answer stays and counts.
- Conditions say what may be asked, not what may be true. They don't change which rows are live, or
  when the outcome is settled. So an interview can be stuck with nothing refused.

## Putting a question off
If a question can't be answered just now, `put_off(fact)` lets you get on with the others until you
`take_up(fact)`. A fact is *held* while it, or any fact in its chain, is put off and has no answer.
- A held fact isn't proposed, and nothing is asked for its sake.
- Any number of facts can be put off, at any time. Putting one off twice is the same as once, and
  taking up one that isn't put off does nothing.
- A fact that's put off can still be answered, and its answer counts. It stays put off, so it's
  held again if that answer is retracted.
- It isn't a refusal. It doesn't change what remains, what's blocked, or whether the interview is
  settled or stuck.
- If all that's left to ask is held, `next()` returns `:on_hold(remaining)`. The interview goes on
  once you take up or answer what holds it.

## An interview
| Call | What it does |
|-|-|
| `next()` | Returns `:ask(question)`, `:settled(outcome)`, `:no_match`, `:stuck(remaining)` if refusals or bars block every question that could matter, or `:on_hold(remaining)` if some aren't blocked but all of those are held. It changes nothing. |
| `answer(fact, choice)` | Records or replaces an answer. You can give what you already know at any time, even after a refusal. |
| `refuse(fact)` | Stops the question from ever being proposed. While it has no answer, the facts that wait for it aren't proposed either, and nothing is asked for their sake. It doesn't remove an answer. |
| `retract(fact)` | Forgets one answer, if there is one. All refusals stay. So do the other answers, even those below it in a chain, and they still count toward the outcome. |
| `put_off(fact)`, `take_up(fact)` | Put a question off for now, and take it up again. |
| `remaining()` | Returns the *live* rows, which are those that could still be the first to match, their outcomes, and whether it may be that no row matches. |
| `blocked()` | Lists each unanswered fact that could change the outcome, but is refused, waits for a refused fact that has no answer, or is barred. It works at any time, and changes nothing. |
| `answer_to(fact)`, `is_refused(fact)`, `is_put_off(fact)` | Read back what was recorded for that fact itself. |

A call with an unknown fact or choice fails with an `AnswerError`, and changes nothing. A `Question`
has the `fact`, its `choices` and `cost`, and `needed_for`, which names the fact that a live row
needs: either this one, or one that waits for it. An `Interview` is an ordinary value, so copy it to
try out an answer. Each has its own copy of the table, which is about 85 KB for 200 facts and 100
rows.

A `Blocked` has the `fact` and all of its causes. `refused` has the refused facts with no answer,
among itself and its chain. `barred_by` has the facts whose answers fail its requirements. Every
list is in the table's order, without repeats. Once the outcome is settled, nothing is blocked.

## How a question is chosen
The doubt that's left is the number of pairs of live rows whose outcomes differ, where "no row
matches" counts as a row. A fact's narrowing is the doubt that its answer would remove, averaged
over its choices. Its price is its own cost plus that of each unanswered fact in its chain, counted
once. The fact with the most narrowing for its price wins, but one that's blocked, is held or can't
change the outcome is passed over. The unanswered facts in its chain are asked on the way to it,
each after its own chain. First come those that could bar it, which have a choice that fails one of
its requirements, along with the unanswered facts in their chains. The other steps follow.

This looks one answer ahead, so the whole interview isn't always the cheapest that there could be.
Writing one row as two can change the order of the questions, though never the outcome. Costs are
compared to about 15 digits, so 2^53 + 1 ties with 2^53.

## Speed
There's no limit on facts, choices or rows. But exact answers take a satisfiability search, whose
time can grow exponentially if many rows overlap and only just cover every case between them.

**Even a small table of your own can meet that limit.** Say that eleven bookings each pick one of
ten slots, with a "clash" row for each pair of bookings and each slot, and then an "ok" row. That's
only 551 rows, but `next()` takes 18 s to settle on "clash". Ten bookings in nine slots take 2 s,
and each further booking takes about ten times as long. So give the calls a CPU limit, with
`tasks.isolated`, if a table is such a puzzle or comes from a stranger.

These times are from bench/main.stet and speed/ordinary_tables.stet:

| Table | Facts | Rows | Slowest `next()` |
|-|-:|-:|-:|
| Random overlapping rows | 20 | 100 | 4 ms |
| Random overlapping rows | 40 | 300 | 45 ms |
| Random overlapping rows | 100 | 1,000 | 0.6 s |
| Random rows that only just cover everything | 30 | 1,000 | 24 s |
| A row for every combination | 4 | 10,000 | 60 ms |
| The same, where 11 cheap facts make no difference | 14 | 16,384 | 1.2 s |
| A checklist of 150 items, with four rows each | 450 | 601 | 0.1 s |
| Two rows for each of 5,000 postcodes, above 500 weight bands | 3 | 10,500 | 1.2 s |
| A firewall whose rows each accept 64,512 ports | 2 | 51 | 20 ms |

Even on an easy table, `next()` and `remaining()` may compare each row with those above it, so twice
the rows can take four times as long. `next()` takes 0.4 s on a checklist of 1,000 reasons, and
1.2 s on a row for each of 20,000 postcodes. Three easy shapes are known to be slower:
- A long chain of facts, with a row for each link: one fact is "yes" and the next is "no". That
  grows by the cube, and takes 3 s for 500 links and 25 s for 1,000.
- A checklist whose items have several rows each, if just some of each item's rows also test a fact
  that the items share. That can grow by the fourth power, and takes 2 s for 50 items and 26 s for
  100.
- Exceptions above general rows that each test a different range of the same fact. With 500 weight
  bands that each cover their own postcodes, 3,000 exceptions take 2 s and 10,000 up to 12 s.

A long chain adds little, even with a condition on every link: `next()` takes about 20 ms for 4,000
lab tests below 10,000 answered steps, even once the top of the chain is retracted, refused or put
off, or bars them all. Pricing a fact walks the unanswered part of its chain, and the answered facts
at which two unanswered branches meet.

`blocked()` takes about as long as `next()`, and then a search and a pass over the table for each
blocked fact that narrows. That's 0.9 s to list the 2,000 facts of a checklist, and 8 s for 4,000
lab tests below a chain of 10,000.

`RuleTable.new` takes time for each name in the table: 0.3 s for the firewall's 3.2 million, and
10 ms for a fact with 100,000 choices. If each of a fact's choices fails some fact's condition,
checking that fact takes a pass over the table for each choice. That's 3 s in all for a chain of
10,000 with a side branch for each "no".

## What's proved
These hold for every table, in terms of its rows and names as you wrote them. A fact *could change
the outcome* if it has no answer, and two of its choices give different results for some way of
answering the other unanswered facts. Those include the refused and barred ones, so a question can
pass this test even when the interview is bound to end up stuck.

Tables and errors:
- `RuleTable.new` accepts a table exactly when it has none of the mistakes listed under "The table".
- A `TableError` or an `AnswerError` names a mistake that's really there, with the right row, fact
  and choice.

The outcome:
- An outcome, or `:no_match`, is what the table gives however the unanswered questions are answered.
  `next()` returns it as soon as there is one.
- The remaining rows are exactly the live ones, in the table's order. The remaining outcomes are
  exactly theirs, each listed once, in the order of their first rows.
- If you answer each question truthfully or refuse it, and retract and put off nothing, an interview
  ends within one question for each fact. Unless it's stuck, it ends on the true outcome.

The questions:
- Each question is needed for a fact that a live row tests, that could change the outcome, and that
  isn't blocked. It asks either that fact or one in its chain.
- The fact that's asked has no answer yet, and every fact in its chain has one. The question carries
  that fact's choices and cost.
- No question is asked while it's barred or held, or the fact that it's needed for is.
- On the way to a fact, the unanswered facts that could bar it, and their chains, are asked first.
- A refused question is never proposed again, and one that's put off isn't proposed until it's taken
  up, whatever else is done.
- The doubt that each answer would remove is counted exactly, and a price covers exactly the right
  facts. That the best question then wins is only tested.

Being stuck or on hold:
- `blocked()` lists exactly the facts that could change the outcome but are refused, wait for a
  refused fact that has no answer, or are barred. Each has exactly its causes, and every list is in
  the table's order, without repeats.
- An interview is only stuck if every fact that could change the outcome is blocked, and there's at
  least one. So with nothing refused or barred, it's never stuck.
- Once the outcome is settled, or no row can match, nothing is blocked.
- An interview is only on hold if some facts could change the outcome and aren't blocked, and all of
  those are held. So with nothing put off, it's never on hold.
- What's put off makes no difference to `remaining()` or `blocked()`, or to whether and how an
  interview is settled, matches no row or is stuck.

The calls:
- Answering, refusing, retracting, putting off or taking up changes only its own fact. It only fails
  if a name is unknown, and then changes nothing.
- `answer_to`, `is_refused` and `is_put_off` read back what was recorded.
- Answering an unanswered fact and retracting it leaves the interview exactly as it was.
- Once a fact is taken up, the interview is exactly what it would be if that fact had never been put
  off, and all the other calls had been the same.
- No call panics, and every call ends.

The proofs don't cover running out of memory, or say how long a call takes. They rely on the claims
of Stet's own std and bitset.

`stet add` mentions 5 loops that may not terminate, because it counts them without the claims that
show that they do. To have your own project prove that a function's calls are safe, give it
`claim never panics` and `claim terminates`, as slow/importer.sh does. With this version of Stet, a
`must not panic` or `must terminate` line in your project isn't accepted for `next()` or
`blocked()`, and nor is the first for `remaining()`.

## What's only tested
The tests compare the package with a slow model that tries every way of answering. Its random tables
are large in one way at a time, with up to 74 facts, 7 unanswered ones, 70 choices or 50 rows, and
have costs up to the millions. Examples go further.
- That the question is the best of the useful ones that aren't held, by the measure above. That
  covers adding up the narrowing and the price, dividing them in floats, sorting, and breaking ties.
  It also covers the order within each group of steps on the way to a fact.
- What an error's message says, and that it names the highest fact in a chain that could never be
  asked for the reason that it gives.
- That the time for a question grows only by the square of the rows, on the lists of reasons and the
  lookups in test/growth.stet.
- That a long chain adds little to that time, with or without conditions, on the chains in
  test/long_chains.stet.
- That each call takes at most 10 s on checklists of separate items, exceptions above general rows,
  rows with wide ranges and full truth tables. test/speed.sh tries one of each, and draws others
  with mixed names, costs and orders.
