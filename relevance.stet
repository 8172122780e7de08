// Finds out whether a fact could change the outcome. A live row may test one that can't, as when a
// later row gives the same outcome without that test, and asking it would be a waste.

import bitset { BitSet }

import ./live { is_first }
import ./parts
import ./region { Pattern, Region, World }
import ./rule_table { RuleTable }
import ./search

part proofs/relevance

// Whether two worlds that differ only in this fact have different outcomes.
pub fn matters(fact: Size, rules: RuleTable, known: Region, live_rows: [Size]) -> Bool {
  proved require live.are_live_rows(live_rows, known, rules) and fact < rules.facts.size
  claim result == could_change_outcome(fact, known, rules)
  claim if result { is_tested(fact, rules, live_rows) }
  claim never panics

  // One search finds both worlds. They share the other facts, and the second has a twin of this
  // one. The patterns are listed as the second world sees them, and then as the first does.
  twin = known.choices.size
  both = Region.new(known.choices + [known.choices[fact]])
  twin_patterns = rules.patterns.map(pattern => with_twin(pattern, fact, twin)) + rules.patterns
  prove is_twinned(both, twin_patterns, fact, known, rules)
  proof splits_are_changes(both, twin_patterns, fact, known, rules)

  // The first world is decided by the upper row. The second gets past that row, which therefore has
  // to test the fact, and is decided by the lower one.
  lowers = BitSet.of(live_rows)
  for at, upper in live_rows {
    invariant every i in 0..at {
      every lower in live_rows[i + 1..] {
        not splits(live_rows[i], lower, both, twin_patterns, rules)
      }
    }

    if not rules.patterns[upper].has_test_of(fact) { continue }
    proof tested_by_name(upper, fact, rules, live_rows)
    proof live_row_matches(upper, both, twin_patterns, fact, known, rules)
    if splits_from_any(upper, lowers, fact, both, twin_patterns, rules) { return true }
  }

  // Only live rows can be first, so every pair that could split has been tried.
  prove not has_split(both, twin_patterns, known, rules) by {
    no_pair_splits(live_rows, both, twin_patterns, known, rules)
  }

  false
}

fn splits_from_any(
  upper: Size,
  lowers: BitSet,
  fact: Size,
  both: Region,
  twin_patterns: [Pattern],
  rules: RuleTable,
) -> Bool {
  proved require are_twins(both, twin_patterns, fact, rules) and upper < rules.patterns.size
  proved require any world: World { both.has(world) and rules.patterns[upper].matches(world) }
  claim result == any lower: Size {
    lowers.has(lower) and splits(upper, lower, both, twin_patterns, rules)
  }

  claim never panics

  first = both.matching(rules.patterns[upper]) else never
  near = near_rows(upper, fact, first, twin_patterns, rules)

  // The second world has to be clear of the upper row, and both of those above it.
  above = search.rows_that_may_match(first, rules.patterns, near.filter(row => row < upper))
  var passed = near.filter(row => row <= upper) + above.map(row => Size(rules.patterns.size + row))

  // Each row that they are clear of leaves them less room, which spares most of the searches.
  var room = copy first
  if search.propagate(edit room, twin_patterns, passed) is not none { return false }

  below = near.filter(row => row > upper)
  spec var reached = upper + 1
  for at, lower in below {
    invariant room.choices.size == both.choices.size and room.fits_rows(twin_patterns, passed)
    invariant upper < reached <= twin_patterns.size
      and every i, row in below { (row < reached) == (i < at) }
    invariant every world: World {
      search.is_clear(world, room, twin_patterns, passed)
        == gets_to(reached, world, upper, both, twin_patterns, rules)
    }

    invariant every row in 0..reached {
      not (lowers.has(row) and splits(upper, row, both, twin_patterns, rules))
    }

    prove every row in reached..lower { not near.has(row) }
    proof rows_are_skipped(reached, lower, near, upper, first, both, twin_patterns, rules)
    proof splits_get_there(lower, upper, both, twin_patterns, rules)
    spec reached = lower + 1
    if not room.may_match(twin_patterns[lower]) { continue }
    if lowers.has(lower) and rules.outcomes[lower] != rules.outcomes[upper] {
      if room.matching(twin_patterns[lower]) is some(inside)
          and search.any_clear(inside, twin_patterns, passed) {
        return true
      }

      // It may be that no world gets this far, and then the rows below needn't each find that out.
      if not search.any_clear(room, twin_patterns, passed) { return false }
    }

    if search.propagate(edit room, twin_patterns, [lower]) is not none { return false }
    passed.push(lower)
  }

  prove every row in reached..twin_patterns.size { not near.has(row) }
  proof rows_are_skipped(
    reached, twin_patterns.size, near, upper, first, both, twin_patterns, rules,
  )
  false
}

// The rows that might match either world. Both pass the upper row's tests of the other facts, which
// rules out most rows at once.
fn near_rows(
  upper: Size,
  fact: Size,
  first: Region,
  twin_patterns: [Pattern],
  rules: RuleTable,
) -> List<Size> {
  proved require are_twins(first, twin_patterns, fact, rules) and upper < rules.patterns.size
  claim live.is_ascending(result) and has_all_near(result, first, twin_patterns)
  claim has_all_near(result, first, rules.patterns)
  claim never panics

  shared_facts = rules.patterns[upper].facts().filter(other => other != fact)
  proof rules.index.ruled_out_fails(first, rules.patterns, rules.facts.size)
  prove every row, pattern in rules.patterns {
    every other in shared_facts {
      every world: World {
        if first.has(world) and pattern.rejects(other, world[other]) {
          not twin_patterns[row].matches(world)
        }
      }
    }
  }

  rules.index.candidates(rules.patterns.size, first, shared_facts)
}

fn with_twin(pattern: Pattern, fact: Size, twin: Size) -> Pattern {
  proved require pattern.fits(twin) and fact < twin
  claim is_twin_of(result, pattern, fact, twin)

  if not pattern.has_test_of(fact) { return pattern }
  Pattern.new(
    pattern.tests.value.map(it => it.moved_to(if it.fact == fact { twin } else { it.fact }))
  )
}

// The claims are written in terms of these definitions, which are never compiled.

pub spec fn could_change_outcome(fact: Int, known: Region, rules: RuleTable) -> Bool {
  opaque

  any one: World {
    any other: World { is_change(one, other, fact, known, rules) }
  }
}

// Whether these worlds differ only in this fact, and have different outcomes.
pub spec fn is_change(
  one: [Size],
  other: [Size],
  fact: Int,
  known: Region,
  rules: RuleTable,
) -> Bool {
  known.has(one)
    and known.has(other)
    and differ_only_in(fact, one, other)
    and rules.outcome_in(one) != rules.outcome_in(other)
}

pub spec fn differ_only_in(fact: Int, one: [Size], other: [Size]) -> Bool {
  one.size == other.size and every at in 0..one.size { at == fact or one[at] == other[at] }
}

pub spec fn is_tested(fact: Int, rules: RuleTable, rows: [Size]) -> Bool {
  any row in rows {
    row < rules.rows.size
      and 0 <= fact < rules.facts.size
      and any condition in rules.rows[row].when { condition.0 == rules.facts[fact].name }
  }
}
