// Finds out whether a fact could change the outcome. A live row may test one that can't, as when a
// later row gives the same outcome without that test, and asking it would be a waste.

import ./live { is_first }
import ./region { Pattern, Region, Test, World }
import ./rule_table { RuleTable }
import ./search

part proofs/relevance

// Whether two worlds that differ only in this fact have different outcomes.
pub fn matters(fact: Size, rules: RuleTable, known: Region, live_rows: [Size]) -> Bool {
  proved require live.are_live_rows(live_rows, known, rules) and fact < rules.facts.size
  claim result == could_change_outcome(fact, known, rules)
  claim if result { is_tested(fact, rules, live_rows) }
  claim never panics

  // One search finds both worlds. They share the other facts, and the second has a twin of this
  // one.
  twin = known.choices.size
  both = Region.new(known.choices + [known.choices[fact]])
  twin_patterns = rules.patterns.map(pattern => with_twin(pattern, fact, twin))
  prove is_twinned(both, twin_patterns, fact, known, rules)
  proof splits_are_changes(both, twin_patterns, fact, known, rules)

  // The first world is decided by the upper row. The second gets past that row, which therefore has
  // to test the fact, and is decided by the lower one.
  for at, upper in live_rows {
    invariant every i in 0..at {
      every lower in live_rows[i + 1..] {
        not splits(live_rows[i], lower, both, twin_patterns, rules)
      }
    }

    if not rules.patterns[upper].has_test_of(fact) { continue }
    proof tested_by_name(upper, fact, rules, live_rows)
    proof live_row_matches(upper, both, twin_patterns, fact, known, rules)
    if splits_from_any(upper, live_rows[at + 1..], both, twin_patterns, rules) { return true }
  }

  // Only live rows can be first, so every pair that could split has been tried.
  prove not has_split(both, twin_patterns, known, rules) by {
    no_pair_splits(live_rows, both, twin_patterns, known, rules)
  }

  false
}

fn splits_from_any(
  upper: Size,
  lowers: [Size],
  both: Region,
  twin_patterns: [Pattern],
  rules: RuleTable,
) -> Bool {
  proved require both.fits(rules.patterns)
    and both.fits(twin_patterns)
    and twin_patterns.size == rules.patterns.size
  proved require upper < rules.patterns.size
    and every lower in lowers { upper < lower < rules.patterns.size }
  proved require live.is_ascending(lowers)
  proved require any world: World { both.has(world) and rules.patterns[upper].matches(world) }
  claim result == any lower in lowers { splits(upper, lower, both, twin_patterns, rules) }
  claim never panics

  first = both.matching(rules.patterns[upper]) else never
  above = live.rivals(first, rules.patterns[..upper])
  prove every world: World {
    search.is_wanted(world, first, above)
      == (both.has(world) and is_first(upper, world, rules.patterns))
  }

  // Each row that the second world gets past leaves it less room, which spares most of the
  // searches.
  var room = copy first
  if search.propagate(edit room, twin_patterns[..upper + 1]) is not none { return false }
  for at, lower in lowers {
    invariant every world: World {
      if room.has(world) { first.has(world) }
    }

    invariant every done in 0..at { not splits(upper, lowers[done], both, twin_patterns, rules) }
    invariant every world: World {
      every later in at..lowers.size {
        if first.has(world) and is_first(lowers[later], world, twin_patterns) { room.has(world) }
      }
    }

    if not room.may_match(twin_patterns[lower]) { continue }
    if rules.outcomes[lower] != rules.outcomes[upper]
        and can_be_first_too(lower, twin_patterns, room, above) {
      return true
    }

    if search.propagate(edit room, twin_patterns[lower..lower + 1]) is not none { return false }
  }

  false
}

// Whether a row is the first to match in some world here that also gets past the patterns above.
fn can_be_first_too(row: Size, patterns: [Pattern], region: Region, above: [Pattern]) -> Bool {
  proved require row < patterns.size and region.fits(patterns) and region.fits(above)
  claim result == any world: World {
    search.is_wanted(world, region, above) and is_first(row, world, patterns)
  }

  claim never panics

  inside = region.matching(patterns[row]) else return false
  var rivals = live.rivals(inside, patterns[..row])
  rivals.extend(above)

  found = search.find_unmatched(inside, rivals) else return false
  prove search.is_wanted(found.sample(), region, above) and is_first(row, found.sample(), patterns)
  true
}

fn with_twin(pattern: Pattern, fact: Size, twin: Size) -> Pattern {
  proved require pattern.fits(twin) and fact < twin
  claim is_twin_of(result, pattern, fact, twin)

  if not pattern.has_test_of(fact) { return pattern }
  Pattern.new(pattern.tests.value.map(it => if it.fact == fact {
    Test.new(twin, it.choices)
  } else {
    it
  }))
}

// The claims are written in terms of these definitions, which are never compiled.

pub spec fn could_change_outcome(fact: Int, known: Region, rules: RuleTable) -> Bool {
  opaque

  any one: World {
    any other: World { is_change(one, other, fact, known, rules) }
  }
}

// Whether these worlds differ only in this fact, and have different outcomes.
pub spec fn is_change(
  one: [Size],
  other: [Size],
  fact: Int,
  known: Region,
  rules: RuleTable,
) -> Bool {
  known.has(one)
    and known.has(other)
    and differ_only_in(fact, one, other)
    and rules.outcome_in(one) != rules.outcome_in(other)
}

pub spec fn differ_only_in(fact: Int, one: [Size], other: [Size]) -> Bool {
  one.size == other.size and every at in 0..one.size { at == fact or one[at] == other[at] }
}

pub spec fn is_tested(fact: Int, rules: RuleTable, rows: [Size]) -> Bool {
  any row in rows {
    row < rules.rows.size
      and 0 <= fact < rules.facts.size
      and any condition in rules.rows[row].when { condition.0 == rules.facts[fact].name }
  }
}
