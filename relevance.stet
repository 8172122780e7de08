// Finds out whether a fact could change the outcome. A live row may test one that can't, as when a
// later row gives the same outcome without that test, and asking it would be a waste.

import ./live
import ./region { Pattern, Region, Test, World }
import ./rule_table { RuleTable }
import ./search

// Whether two worlds that differ only in this fact have different outcomes.
pub fn matters(fact: Size, rules: RuleTable, known: Region, live_rows: [Size]) -> Bool {
  proved require live.are_live_rows(live_rows, known, rules) and fact < rules.facts.size
  claim never panics
  claim if result { is_tested(fact, rules, live_rows) }

  // One search finds both worlds. They share the other facts, and the second has a twin of this
  // one.
  twin = known.choices.size
  both = Region.new(known.choices + [known.choices[fact]])
  twin_patterns = rules.patterns.map(pattern => with_twin(pattern, fact, twin))

  // The first world is decided by the upper row. The second gets past that row, which therefore has
  // to test the fact, and is decided by the lower one.
  for at, upper in live_rows {
    if not rules.patterns[upper].has_test_of(fact) { continue }
    prove every world: World {
      if known.has(world) and rules.patterns[upper].matches(world) {
        both.has(world + [world[fact]]) and rules.patterns[upper].matches(world + [world[fact]])
      }
    }

    first = both.matching(rules.patterns[upper]) else panic("a live row matches somewhere")
    above = live.rivals(first, rules.patterns[..upper])

    for lower in live_rows[at + 1..] {
      if rules.outcomes[lower] == rules.outcomes[upper] { continue }
      pair = first.matching(twin_patterns[lower]) else continue
      var rivals = live.rivals(pair, twin_patterns[..lower])
      rivals.extend(above)
      if search.find_unmatched(pair, rivals) is not none { return true }
    }
  }

  false
}

fn with_twin(pattern: Pattern, fact: Size, twin: Size) -> Pattern {
  proved require pattern.fits(twin)
  claim result.fits(twin + 1)

  if not pattern.has_test_of(fact) { return pattern }
  Pattern.new(pattern.tests.value.map(it => if it.fact == fact {
    Test { ..it, fact: twin }
  } else {
    it
  }))
}

pub spec fn is_tested(fact: Int, rules: RuleTable, rows: [Size]) -> Bool {
  any row in rows {
    row < rules.rows.size
      and 0 <= fact < rules.facts.size
      and any condition in rules.rows[row].when { condition.0 == rules.facts[fact].name }
  }
}
