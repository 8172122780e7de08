// Measures how much nearer each question would bring us to an outcome.
//
// The *doubt* is the number of pairs of live rows whose outcomes differ, so it's 0 just when the
// outcome is settled. A fact's *narrowing* is the doubt that its answer would remove.

import bitset { BitSet }

import ./live
import ./region { Pattern, Region, Test }
import ./rule_table { RuleTable }
import ./search

// Counts the doubt among rows that are added an outcome at a time.
type Doubt { rows: Int = 0, pairs: Int = 0 }

fn Doubt.add_outcome(edit self, rows: Int) {
  @pairs += @rows * rows
  @rows += rows
}

// Each fact's narrowing, added up over the choices that it could still have.
pub fn total_narrowing(rules: RuleTable, known: Region, live_rows: [Size]) -> List<Int> {
  proved require live.are_live_rows(live_rows, known, rules)
  claim result.size == rules.facts.size

  var now = Doubt {}
  var after = rules.facts.map(fact => List.filled(fact.choices.size, Doubt {}))
  for _, rows in live_rows.group_by(row => rules.outcomes[row]) {
    now.add_outcome(rows.size)
    for fact, counts in count_survivors(rules, known, rows) {
      for choice, count in counts { after[fact][choice].add_outcome(count) }
    }
  }

  List.filled_by(after.size, fact => {
    known.choices[fact].list().sum(choice => now.pairs - after[fact][choice].pairs)
  })
}

// For each choice of each fact, how many of these live rows would still be live after that answer.
fn count_survivors(rules: RuleTable, known: Region, rows: [Size]) -> List<List<Int>> {
  proved require live.is_region_of(known, rules)
  proved require every row in rows { live.is_live(row, known, rules.patterns) }

  var counts = rules.facts.map(fact => List.filled(fact.choices.size, 0))
  for row in rows {
    for fact, choices in answers_survived(known, rules.patterns, row) {
      for choice in choices.iter() { counts[fact][choice] += 1 }
    }
  }

  counts
}

// For each fact, the answers after which this live row would still be live.
fn answers_survived(known: Region, patterns: [Pattern], row: Size) -> List<BitSet> {
  proved require known.fits(patterns) and live.is_live(row, known, patterns)
  claim never panics

  var inside = known.matching(patterns[row]) else panic("a live row matches somewhere")
  _ = search.propagate(edit inside, patterns[..row])
  rivals = live.rivals(inside, patterns[..row])

  // What one search finds usually shows that the row survives many other answers too.
  var survived = List.filled(inside.choices.size, BitSet.new())
  for fact, choices in inside.choices {
    for choice in choices.iter() {
      if survived[fact].has(choice) { continue }

      var answered = copy inside
      answered.keep_passing(Test { fact, choices: BitSet.of([choice]) })
      found = search.find_unmatched(answered, rivals) else continue
      for other, shown in found.choices { survived[other].add_all(shown) }
    }
  }

  survived
}
