# Reviews

## 2027-01-07, at d6f6a85
I found one bug, which is a matter of speed, and no wrong answer.

All of this went through a caller in another project, built by `stet build`:
- 20,000 random tables of up to 7 facts, with chains, conditions, free facts and many ties. Each had
  up to 14 answers, refusals, retractions and facts put off or taken up. In all 244,293 states,
  `next()`, the rows that remain and `blocked()` agreed with a new model that uses exact fractions.
- An empty table, an empty outcome, unknown and non-ASCII names, a prerequisite that's listed twice,
  and costs of 2^63 - 1.
- Large tables: k of n criteria, votes, decision trees, grids, score bands, ranges and long chains.
  Putting off or refusing the deciding fact didn't slow `next()` much on any that I tried it on.

### Bug: `RuleTable.new` takes minutes if rows accept wide ranges of a fact with many choices
**Input.** A firewall with two facts and 51 rows. `port` has the choices "0" to "65535", and `host`
has "0" to "49". For each host, a row gives "allow" if it's that host and the port is any of "1024"
to "65535". A last row gives "deny".

**Right answer.** The table is accepted in a few seconds. Its rows only list 3.2 million names, and
checking them takes no search. README.md says that `RuleTable.new` grows by the square of the facts
and of one fact's choices, and takes 4 s for 100,000 choices. It gives no cost for rows.

**What it did.** `RuleTable.new` took 87 s and 97 s in two runs, and then `next()` took under 2 s.
Each such row adds nearly 2 s:

| Table | `RuleTable.new` |
|-|-:|
| 50 hosts, each with port "443" alone | 2 s |
| 1 host, with the wide range | 4 s |
| 10 hosts | 21 s |
| 50 hosts | 87 s |
| 100 hosts | stopped after 150 s |
| 20,000 postcodes and 500 products, each with a row that accepts 19,000 postcodes | 91 s |

### For the owner to decide
README.md or NOTES.md names each of these, so I don't count them as bugs, but they could hurt a user.
1. **Refusing consent after giving it stops nothing.** Let ct be asked only if consent is yes. Answer
   consent yes, and then refuse consent: it still asks ct, and nothing is blocked. A caller that
   records a withdrawal by `refuse` has to `retract` too. Should a refusal stop the chain by itself?
2. **A barred fact's answer still decides.** With consent no and ct positive, it's settled on
   "treat", and nothing says that this rests on a barred test.
3. **It pays for a question that can't rule out any outcome.** Let the outcome be whether a and b
   agree, and refuse a. It asks b, at a cost of 900, and is then stuck whatever the answer.
4. **A small table can keep `next()` busy for minutes.** Let n bookings each pick one of n - 1 slots,
   with a "clash" row for each pair and slot, and then an "ok" row. It takes 3 s for 10 bookings (406
   rows) and 47 s for 11. I stopped it after 4 minutes for 12 (727 rows). README.md warns of such
   growth, but its slowest example is 24 s, and it only advises a limit for a stranger's table.
5. **`:on_hold` is a new case of `Step`.** That's the open question in NOTES.md. It was returned just
   when the model expected it, and I'd keep it.
