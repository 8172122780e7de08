// Measures how much nearer each question would bring us to an outcome.
//
// The *doubt* is the number of pairs of live rows whose outcomes differ, so it's 0 just when the
// outcome is settled. A fact's *narrowing* is the doubt that its answer would remove.

import bitset { BitSet }

import ./live
import ./parts { Memo }
import ./region { Region, World }
import ./relevance
import ./rule_table { RuleTable }
import ./search
import ./survival { count_survivors, is_by_choice, survives, survivors }

part proofs/narrowing

pub data Narrowing {
  // For each choice of each fact, the doubt that this answer would remove.
  gains: List<List<i128>>,

  // The facts that narrow at all, in order. Whether a fact could change the outcome takes a search,
  // but no others could, so only these need one.
  candidates: List<Size>,
}

pub fn measure(rules: RuleTable, known: Region, live_rows: [Size]) -> Narrowing {
  proved require live.are_live_rows(live_rows, known, rules)
  claim identical(result.gains, doubt_removed(rules, known, live_rows))
  claim is_by_choice(result.gains, rules) and live.is_ascending(result.candidates)
  claim every fact in result.candidates { fact < rules.facts.size }
  claim every fact in 0..rules.facts.size {
    if relevance.could_change_outcome(fact, known, rules) { result.candidates.has(fact) }
  }

  claim never panics

  gains = doubt_removed(rules, known, live_rows)
  prove every fact, gain in gains {
    if relevance.could_change_outcome(fact, known, rules) {
      any pairs in gain { pairs > 0 }
    }
  } by {
    what_matters_narrows(fact, rules, known, live_rows)
  }

  var candidates = List<Size>()
  for fact, gain in gains {
    if gain.any(pairs => pairs > 0) { candidates.push(fact) }
  }

  Narrowing { gains, candidates }
}

// Counts the doubt among rows that are added an outcome at a time.
type Doubt { rows: Size = 0, pairs: i128 = 0 }
  claim 0 <= @pairs <= @rows * @rows

fn Doubt.add_outcome(edit self, rows: Int) {
  proved require 0 <= rows and @rows + rows <= 1 << 56
  claim @follows(old self, rows)
  claim never panics

  @pairs += i128(@rows) * rows
  @rows += rows
}

// For each choice of each fact, the doubt that this answer would remove.
fn doubt_removed(rules: RuleTable, known: Region, live_rows: [Size]) -> List<List<i128>> {
  proved require live.are_live_rows(live_rows, known, rules)
  claim is_by_choice(result, rules)
  claim every fact, removed in result {
    every choice, pairs in removed {
      pairs
        == doubt(live_rows, rules) - doubt(survivors(live_rows, fact, choice, known, rules), rules)
    }
  }

  claim never panics
  claim terminates

  var now = Doubt {}
  var after = rules.facts.map(fact => List.filled(fact.choices.size, Doubt {}))
  prove every row in live_rows {
    row < rules.outcomes.size and live.is_live(row, known, rules.patterns)
  }

  groups = live_rows.group_by(row => rules.outcomes[row])
  var memo = Memo<List<BitSet>>.new()
  spec var seen: List<Text?> = []
  for outcome, rows in groups {
    invariant every each: Text? { seen.has(each) == (groups.has(each) and not _rest.has(each)) }
    invariant is_by_choice(after, rules) and now.is_of(with_outcomes(live_rows, seen, rules), rules)
    invariant are_tallies(after, seen, live_rows, known, rules)
    invariant search.knows_choices(memo, rules.patterns)

    proof group_has_one_outcome(live_rows, outcome, rules)
    prove identical(rows, live_rows.filter(row => rules.outcomes[row] == outcome))
    prove identical(rows, with_outcome(live_rows, outcome, rules))
    proof one_more_outcome(live_rows, seen, outcome, rules)
    now.add_outcome(rows.size)

    counts = count_survivors(rules, known, rows, edit memo)
    prove every fact, by_choice in counts {
      every choice, count in by_choice { after[fact][choice].rows + count <= live_rows.size }
    } by {
      one_more_group(live_rows, seen, outcome, fact, choice, known, rules)
    }

    spec before = after
    add_outcome_to_each(edit after, counts, rules)
    proof tallies_go_on(before, after, counts, live_rows, seen, outcome, known, rules)
    spec seen += [outcome]
  }

  proof tallies_are_complete(now, after, seen, live_rows, known, rules)
  after.map(doubts => doubts.map(left => now.pairs - left.pairs))
}

fn add_outcome_to_each(edit doubts: List<List<Doubt>>, counts: [List<Int>], rules: RuleTable) {
  proved require is_by_choice(doubts, rules) and is_by_choice(counts, rules)
  proved require every fact, by_choice in counts {
    every choice, count in by_choice { 0 <= count and doubts[fact][choice].rows + count <= 1 << 56 }
  }

  claim is_by_choice(doubts, rules)
  claim every fact, by_choice in counts {
    every choice, count in by_choice {
      doubts[fact][choice].follows((old doubts)[fact][choice], count)
    }
  }

  claim never panics

  for fact, by_choice in counts {
    for choice, count in by_choice { doubts[fact][choice].add_outcome(count) }
  }
}

// The claims are written in terms of these definitions, which are never compiled.

// How many pairs of these rows have different outcomes.
pub spec fn doubt(rows: [Size], rules: RuleTable) -> Int {
  claim result >= 0

  last = rows.last() else return 0
  rest = rows[..rows.size - 1]
  doubt(rest, rules) + disagreeing(rest, last, rules)
}

spec fn disagreeing(rows: [Size], row: Size, rules: RuleTable) -> Int {
  rows.count(other => outcome_of(other, rules) != outcome_of(row, rules))
}

spec fn outcome_of(row: Size, rules: RuleTable) -> Text? {
  if row < rules.outcomes.size { rules.outcomes[row] } else { none }
}

spec fn Doubt.follows(self, before: Doubt, rows: Int) -> Bool {
  @rows == before.rows + rows and @pairs == before.pairs + before.rows * rows
}
