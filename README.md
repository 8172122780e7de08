# nextquestion
This Stet package is for decisions that follow a table of rules, when the facts are costly to find
out. A loan may turn on a credit check, or a diagnosis on a lab test, but most cases can be decided
without every fact. You give the package the rules and what each fact costs. It tells you which fact
to fetch next, and stops as soon as no further answer could change the outcome. It does no input or
output itself, so you can fetch a fact in any way that you like.

## Running an interview
Add the package with `stet add PATH/TO/THIS/FOLDER rules/nextquestion`. Then build a table, start an
`Interview` for each case, and reply to `next()` until it stops asking.

```stet
import rules/nextquestion { Fact, Interview, Row, RuleTable }

// Your network call, lab test or prompt goes here. None is a refusal.
fn fetch(fact: Str) -> Text? { if fact == "customer" { "regular" } else { none } }

fn main() {
  facts = [
    Fact { name: "customer", choices: ["new", "regular"], cost: 1 },
    Fact { name: "identity", choices: ["passport", "license"], cost: 5 },
    Fact { name: "credit", choices: ["poor", "fair", "good"], cost: 20, after: ["identity"] },
  ]

  rows = [
    Row { when: [("customer", ["regular"])], outcome: "approve" },
    Row { when: [("credit", ["fair", "good"])], outcome: "approve" },
    Row { outcome: "decline" },
  ]

  var interview = Interview.new(RuleTable.new(facts, rows))
  loop {
    match interview.next() {
      :ask(question) => match fetch(question.fact) {
        some(choice) => interview.answer(question.fact, choice)
        none => interview.refuse(question.fact)
      }
      :settled(outcome) => return Console.print(outcome)
      :no_match => return Console.print("no row applies")
      :stuck(remaining) | :on_hold(remaining) =>
        return Console.print("one of {remaining.outcomes.join(", ")}")
    }
  }
}
```
This prints `approve` after one question. demo/main.stet is a longer example, with a refusal and a
retraction.

`next()` returns one of five steps.

| Step | What it means |
|-|-|
| `:ask(question)` | Fetch `question.fact`. The question also has its `choices` and `cost`, and `needed_for` names the fact that a row needs, which is this one or one that waits for it. |
| `:settled(outcome)` | The table gives this outcome, however the other questions are answered. |
| `:no_match` | No row matches, however the other questions are answered. |
| `:stuck(remaining)` | Every question that could change the outcome is blocked, by a refusal or a failed condition. |
| `:on_hold(remaining)` | Some questions aren't blocked, but each is put off, or waits for one that is. |

You can make any of these calls at any time.

| Call | What it does |
|-|-|
| `answer(fact, choice)` | Records or replaces an answer, even if the fact wasn't asked or was refused. |
| `refuse(fact)` | Stops the question from ever being proposed. It doesn't remove an answer, so to withdraw one, retract it too. |
| `retract(fact)` | Forgets this fact's answer, if it has one. All refusals stay, and all other answers still count. |
| `put_off(fact)`, `take_up(fact)` | Set a question aside for now, and bring it back. |
| `remaining()` | Returns the *live* `rows`, which are those that could still be the first to match, their `outcomes`, and whether the table `may_match_nothing`. |
| `blocked()` | Lists the facts that could change the outcome but can't be asked, and says why. |
| `answer_to(fact)`, `is_refused(fact)`, `is_put_off(fact)` | Read back what was recorded for that fact itself. |

`next()`, `remaining()` and `blocked()` change nothing. A call with an unknown fact or choice fails
with an `AnswerError`, and changes nothing either. An `Interview` is an ordinary value, so you can
copy it to try out an answer.

## Writing a table
A `Fact` has a name, its choices, and a cost of 0 or more in any unit. A `Row` matches if each fact
in its `when` has one of the choices listed there, and the first row that matches gives the outcome.
Names are compared exactly, and rows are numbered from 0.

**A fact can come `after` others.** It then *waits for* its whole *chain*: those facts, the facts
that they come after, and so on. It isn't proposed until all of them have answers. Any choice will
do, but a refusal won't, and nor will an answer lower in the chain. So with consent, then sample,
then lab, retracting consent stops the lab test, even if there's a sample.

**A fact can have conditions,** such as `only_if: [("consent", ["yes"])]`. It comes after each fact
that they test, so you needn't list those in `after` too. Its *requirements* are its own conditions
and those of every fact in its chain, answered or not. It's *barred* while an answer fails one of
them, and that doesn't read back as a refusal. Conditions say what may be asked, and not what may be
true. So a barred fact can still be answered, its answer counts, and a bar doesn't change which rows
are live or when the outcome is settled.

`RuleTable.new` fails with a `TableError` if the table has any of these mistakes:
- A name is unknown, or two facts or two of a fact's choices share a name.
- A cost is negative, or a fact or a condition has no choices.
- A row or a fact tests the same fact twice.
- Facts wait for each other.
- A fact could never be asked, because its requirements leave another fact no choice. The error
  names the highest such fact in a chain, and not one that waits for it.

## When a question can't be answered
A fact with no answer is *blocked* if it could change the outcome, but it's refused, it waits for a
refused fact that has no answer, or it's barred. It isn't proposed, and nothing is asked for its
sake. Each entry from `blocked()` has the `fact` and all of its causes. `refused` has the refused
facts with no answer, among itself and its chain, and `barred_by` has the facts whose answers fail
its requirements. A bar alone can leave an interview stuck.

The other questions go on while their answers could affect the outcome, even if it can no longer be
settled. So if the outcome is whether a and b agree, and a is refused, b is still asked.

If you can answer later, put the question off. A fact is *held* while it, or any fact in its chain,
is put off and has no answer. A held fact isn't proposed, and nothing is asked for its sake, until
you take up or answer what holds it. An answer counts as usual, but the fact stays put off, so it's
held again if that answer is retracted. You can put off any number of facts. Putting one off twice
is the same as once, and taking up one that isn't put off does nothing. Putting off isn't a refusal,
and taking up doesn't undo one.

## How a question is chosen
The *doubt* is the number of pairs of live rows whose outcomes differ, where "no row matches" counts
as a row. A fact's *narrowing* is the doubt that its answer would remove, averaged over its choices.
Its *price* is its own cost plus that of each unanswered fact in its chain, counted once. The fact
with the most narrowing for its price wins, unless it's blocked, is held or can't change the
outcome. The unanswered facts in its chain are asked on the way to it. Those with a choice that
would bar it go first, with their own chains, and the other steps follow.

This looks one answer ahead, so the whole interview isn't always the cheapest that there could be.
Writing one row as two can change the order of the questions, though never the outcome. Costs are
compared to about 15 digits, so 2^53 + 1 ties with 2^53.

## What's proved
These hold for every table, in terms of its rows and names as you wrote them. A fact *could change
the outcome* if it has no answer, and two of its choices give different results for some way of
answering the other unanswered facts, including the refused and barred ones.

- **Tables.** A table is accepted exactly when it has none of the mistakes above. A `TableError` or
  an `AnswerError` names a mistake that's really there.
- **The outcome.** An outcome, or `:no_match`, is what the table gives however the other questions
  are answered, and it's returned as soon as there is one. The remaining rows are exactly the live
  ones, in the table's order, and each of their outcomes is listed once, in the order of its first
  row.
- **Each question** is needed for a fact that a live row tests and that could change the outcome.
  It asks that fact or one in its chain, and carries the right choices and cost. The fact that's
  asked has no answer, and every fact in its chain has one. Neither it nor the fact that it's needed
  for is refused, barred or held, or waits for a refused fact that has no answer. What could bar a
  fact is asked before the other steps to it.
- **The measure.** The doubt that each answer would remove is counted exactly, and so are the facts
  that go into a price.
- **Refusals and bars.** A refused question is never proposed again. `blocked()` lists exactly the
  blocked facts and their causes, in the table's order and without repeats, and it's empty once the
  outcome is settled or no row can match. An interview is only stuck if some facts could change the
  outcome, and all of them are blocked.
- **Putting off.** A question that's put off isn't proposed until it's taken up, and then the
  interview is exactly as if it had never been put off. What's put off makes no difference to
  `remaining()` or `blocked()`, or to whether and how an interview is settled, matches no row or is
  stuck. It's only on hold if some facts could change the outcome and aren't blocked, and all of
  those are held.
- **The calls.** A change affects only its own fact, reads back as it was made, and only fails if a
  name is unknown. Answering an unanswered fact and retracting it leaves no trace. No call panics,
  and every call ends.
- **A whole interview** asks at most one question for each fact, if you answer each truthfully or
  refuse it, and retract and put off nothing. Unless it's stuck, it ends on the true outcome.

The proofs don't cover time or running out of memory, and they rely on the claims of Stet's own std
and bitset.

`stet add` mentions 5 loops that may not terminate, because it counts them without the claims that
show that they do. To have your own project prove that its calls are safe, give a function
`claim never panics` and `claim terminates`, as slow/importer.sh does. With this version of Stet, a
`must not panic` or `must terminate` line in your project isn't accepted for `next()` or
`blocked()`, and nor is the first for `remaining()`.

## What's only tested
- That the best question wins is only tested, as are ties and the order within each group of steps.
  The tests compare the package with a slow model that tries every way of answering. Its random
  tables have up to 74 facts, 7 unanswered ones, 70 choices or 50 rows, and costs in the millions.
- Examples test the wording of the errors, and which fact an error names when several in a chain
  could never be asked.
- The scripts in test/ check the limit of 10 s below. They also check that the time grows only by
  the square of the rows on lists of reasons and lookups, and that a long chain adds little.

## Speed
There's no limit on facts, choices or rows. Each call takes at most 10 s on these four kinds of
table, at these sizes, whatever their names, costs or order of facts.

| Kind of table | Facts | Rows | Slowest `next()` |
|-|-:|-:|-:|
| A checklist of 150 separate items, with four rows each | 450 | 601 | 0.1 s |
| A price list with two exceptions for each of 5,000 postcodes, above 500 weight bands | 3 | 10,500 | 1.2 s |
| A firewall whose rows each accept 64,512 ports | 2 | 51 | 20 ms |
| A full truth table, in which 11 cheap facts make no difference | 14 | 16,384 | 1.2 s |

On other easy tables, twice the rows can take four times as long. A question takes about a second
with 1,000 random overlapping rows, or with a row for each of 20,000 postcodes. A long chain adds
little, even with conditions, though pricing a fact walks the unanswered part of its chain. Each
interview has its own copy of the table, which is about 85 KB for 200 facts and 100 rows.

**Even a small table can be very slow,** if many rows overlap and only just cover every case between
them. Exact answers then take a search whose time grows exponentially. Say that eleven bookings each
pick one of ten slots, with a "clash" row for each pair of bookings and each slot, and then an "ok"
row. That's only 551 rows, but `next()` takes 18 s, and each further booking takes about ten times
as long. Random rows can do the same, and 1,000 of them over 30 facts took 24 s. So if a table is
such a puzzle, or comes from a stranger, give the calls a CPU limit with `tasks.isolated`.

These cases are known to be slow too:
- A chain with a row for each link, such as one fact being "yes" and the next "no", grows by the
  cube. It takes 25 s for 1,000 links.
- A checklist can grow by the fourth power if just some of each item's rows also test a fact that
  the items share. It takes 26 s for 100 items.
- Exceptions are slower above general rows that each test a different range of the same fact. With
  500 weight bands that each cover their own postcodes, 10,000 exceptions take up to 12 s.
- `blocked()` takes as long as `next()`, and then a search for each fact that it may list. That's
  8 s for 4,000 lab tests below a chain of 10,000.
- `RuleTable.new` takes time for each name, which is 0.3 s for the firewall's 3.2 million. If each
  of a fact's choices fails some condition, it also passes over the table for each choice. That's
  3 s for a chain of 10,000 with a side branch for each "no".
