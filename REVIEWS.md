# Reviews

## 2027-01-07, at d6f6a85
I found one bug, which is a matter of speed, and no wrong answer.

All of this went through a caller in another project, built by `stet build`:
- 20,000 random tables of up to 7 facts, with chains, conditions, free facts and many ties. Each had
  up to 14 answers, refusals, retractions and facts put off or taken up. In all 244,293 states,
  `next()`, the rows that remain and `blocked()` agreed with a new model that uses exact fractions.
- An empty table, an empty outcome, unknown and non-ASCII names, a prerequisite that's listed twice,
  and costs of 2^63 - 1.
- Large tables: k of n criteria, votes, decision trees, grids, score bands, ranges and long chains.
  Putting off or refusing the deciding fact didn't slow `next()` much on any that I tried it on.

### Bug: `RuleTable.new` takes minutes if rows accept wide ranges of a fact with many choices
**Input.** A firewall with two facts and 51 rows. `port` has the choices "0" to "65535", and `host`
has "0" to "49". For each host, a row gives "allow" if it's that host and the port is any of "1024"
to "65535". A last row gives "deny".

**Right answer.** The table is accepted in a few seconds. Its rows only list 3.2 million names, and
checking them takes no search. README.md says that `RuleTable.new` grows by the square of the facts
and of one fact's choices, and takes 4 s for 100,000 choices. It gives no cost for rows.

**What it did.** `RuleTable.new` took 87 s and 97 s in two runs, and then `next()` took under 2 s.
Each such row adds nearly 2 s:

| Table | `RuleTable.new` |
|-|-:|
| 50 hosts, each with port "443" alone | 2 s |
| 1 host, with the wide range | 4 s |
| 10 hosts | 21 s |
| 50 hosts | 87 s |
| 100 hosts | stopped after 150 s |
| 20,000 postcodes and 500 products, each with a row that accepts 19,000 postcodes | 91 s |

### For the owner to decide
README.md or NOTES.md names each of these, so I don't count them as bugs, but they could hurt a user.
1. **Refusing consent after giving it stops nothing.** Let ct be asked only if consent is yes. Answer
   consent yes, and then refuse consent: it still asks ct, and nothing is blocked. A caller that
   records a withdrawal by `refuse` has to `retract` too. Should a refusal stop the chain by itself?
2. **A barred fact's answer still decides.** With consent no and ct positive, it's settled on
   "treat", and nothing says that this rests on a barred test.
3. **It pays for a question that can't rule out any outcome.** Let the outcome be whether a and b
   agree, and refuse a. It asks b, at a cost of 900, and is then stuck whatever the answer.
4. **A small table can keep `next()` busy for minutes.** Let n bookings each pick one of n - 1 slots,
   with a "clash" row for each pair and slot, and then an "ok" row. It takes 3 s for 10 bookings (406
   rows) and 47 s for 11. I stopped it after 4 minutes for 12 (727 rows). README.md warns of such
   growth, but its slowest example is 24 s, and it only advises a limit for a stranger's table.
5. **`:on_hold` is a new case of `Step`.** That's the open question in NOTES.md. It was returned just
   when the model expected it, and I'd keep it.

## 2027-01-07, at 3f5c029
I found three more bugs, all in the speed of `next()`, and no wrong answer. The code hasn't changed
since the review above, so its bug and its questions are still open.

All of this went through a caller in another project, built by `stet build`:
- 400 small random tables, each repeated 15 and 30 times over facts of its own, to compare growth.
- Lists of exceptions above a general table, truth tables, identification keys and checks that two
  records agree. I timed some against a twin that gives the same outcomes.
- 1,000 whole interviews on five such tables, with questions put off and taken up. Each ended on the
  outcome of its hidden answers, and asked the same questions when 200 tasks shared one table.
- README.md's example, `stet add`, and the message of every kind of `TableError`. All were right.

Costs are 1 unless they're given, and each time for `next()` is for a new interview's first call.

### Bug 1: `next()` grows by the fourth power on a checklist whose items have a few rows each
**Input.** An inspection of 150 valves, with 450 facts and 601 rows. Each valve has its own facts
`state` (open, shut, jammed), `wanted` (open, shut) and `spare` (yes, no), and these four rows. A
last row gives "pass".
1. State is open and wanted is shut: "adjust".
2. State is shut and wanted is open: "adjust".
3. State is jammed and spare is yes: "repair".
4. State is jammed and spare is no: "stop".

**Right answer.** A question within seconds. No two valves share a fact, and each has only 12 cases,
so this isn't README.md's many overlapping rows that only just cover everything. README.md gives
0.3 s for a checklist of 1,000 reasons, and the cube as the worst known growth on an easy shape. A
twin that leaves "spare is no" out of each fourth row means just the same, and takes 2 s.

**What it did.** It asked for the first valve's state after 3 minutes. The wait comes back, a little
shorter, for each question.

| Valves | As above | The twin |
|-|-:|-:|
| 50 | 1.7 s | |
| 100 | 25 s | 0.7 s |
| 150 | 163 s and 188 s | 2 s |
| 60, for a whole interview of 120 questions, with every valve open as wanted | 97 s | 5 s |

### Bug 2: `next()` takes minutes on a price list with exceptions above its general rows
**Input.** Three facts: `postcode` has 10,000 choices, `service` is standard or express, and
`weight` has 500 bands. The first 5,000 postcodes have two rows each, for that postcode with express
and then with standard, which give one of 14 prices. Below those, each band has a row that tests
only the weight, and gives a price of its own. That's 10,500 rows.

**Right answer.** A question within seconds. README.md gives 2.4 s for a row for each of 20,000
postcodes, and says that twice the rows take four times as long, except on two shapes that this
isn't. A twin that leaves "service is standard" out of each second row means just the same, and
takes 3 s.

**What it did.** It asked for the postcode after 2 minutes. Twice the table takes about ten times as
long.

| Postcodes with rows, of twice as many | Bands | As above | The twin |
|-:|-:|-:|-:|
| 2,500 | 250 | 12 s | 0.5 s |
| 5,000 | 100 | 29 s | 2 s |
| 5,000 | 500 | 109 s and 133 s | 3 s |
| 10,000 | 100 | 140 s | 8 s |

### Bug 3: `next()` takes minutes on a full truth table whose cheap facts don't matter
**Input.** 14 facts of yes or no, and a row for each of the 16,384 combinations, counting in binary
with the first fact changing fastest. The first three facts cost 100, and each of their 8
combinations has its own outcome. The other eleven make no difference. A table that's exported from
another system could look like this, though it's the least likely of the three.

**Right answer.** One of the first three facts, within seconds. No two rows overlap. README.md gives
0.8 s for a row for every combination at 10,000 rows, which by its square would be 2 s here.

**What it did.** It asked the first fact after 180 s and 187 s, in two runs. With 13 facts it took
32 s, and with 12 it took 7 s. With all 14 costing 100, it still took 29 s. `remaining()` alone took
18 to 25 s.

### For the owner to decide
Nothing new. But README.md's "Speed" leads a user to expect seconds on all three of these tables, so
it needs a warning for any that isn't fixed.
