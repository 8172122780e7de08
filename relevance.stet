// Finds out whether a fact could change the outcome. A live row may test one that can't, as when a
// later row gives the same outcome without that test, and asking it would be a waste.

import bitset { BitSet }

import ./live { is_first }
import ./parts
import ./region { Pattern, Region, World }
import ./rule_table { RuleTable }
import ./search

part proofs/relevance

// Two worlds that differ only in one fact, held as one so that a single search finds both. They
// share the other facts, and the second world has a *twin* of that one, after the table's own.
data Twins {
  fact: Size,
  region: Region,

  // Each row's pattern as the second world sees it, and then each again as the first world does.
  patterns: List<Pattern>,
}

fn Twins.new(fact: Size, known: Region, rules: RuleTable) -> Twins {
  proved require known.choices.size == rules.facts.size and fact < rules.facts.size
  claim result.fact == fact and result.are_of(known, rules)
  claim never panics

  twin = known.choices.size
  Twins {
    fact,
    region: Region.new(known.choices + [known.choices[fact]]),
    patterns: rules.patterns.map(pattern => with_twin(pattern, fact, twin)) + rules.patterns,
  }
}

// Whether two worlds that differ only in this fact have different outcomes. The fact then *decides
// between* their rows: an upper one that's first to match in the first world, and a lower one
// that's first to match in the second.
pub fn matters(fact: Size, rules: RuleTable, known: Region, live_rows: [Size]) -> Bool {
  proved require live.are_live_rows(live_rows, known, rules) and fact < rules.facts.size
  claim result == could_change_outcome(fact, known, rules)
  claim if result { is_tested(fact, rules, live_rows) }
  claim never panics

  twins = Twins.new(fact, known, rules)
  proof deciding_is_changing(twins, known, rules)

  lowers = BitSet.of(live_rows)
  for at, upper in live_rows {
    invariant every i in 0..at {
      every lower in live_rows[i + 1..] { not decides_between(live_rows[i], lower, twins, rules) }
    }

    // The upper row matches only the first world, so it has to test the fact.
    if not rules.patterns[upper].has_test_of(fact) { continue }
    proof tested_by_name(upper, fact, rules, live_rows)
    proof live_row_matches(upper, twins, known, rules)
    if decides_against_any(upper, lowers, twins, rules) { return true }
  }

  // Only live rows can be first, so every pair has been tried.
  prove not decides_some_pair(twins, known, rules)

  false
}

// Whether the fact decides between the upper row and any of these lower ones.
fn decides_against_any(upper: Size, lowers: BitSet, twins: Twins, rules: RuleTable) -> Bool {
  proved require twins.fit(rules) and upper < rules.patterns.size
  proved require any world: World {
    twins.region.has(world) and rules.patterns[upper].matches(world)
  }

  claim result == any lower: Size {
    lowers.has(lower) and decides_between(upper, lower, twins, rules)
  }

  claim never panics

  inside = twins.region.matching(rules.patterns[upper]) else never
  near = near_rows(upper, inside, twins, rules)
  above = rows_to_clear(upper, near, inside, twins, rules)
  below = near.filter(row => row > upper)
  proof deciding_is_stopping(upper, near, above, below, inside, twins, rules)
  any_stops_at(inside, twins.patterns, above, below, lower => {
    lowers.has(lower) and rules.outcomes.get(lower) != rules.outcomes.get(upper)
  })
}

// The rows that might match either world, in a region where the upper row matches the first. Both
// worlds pass that row's tests of the other facts, which rules out most rows at once.
fn near_rows(upper: Size, inside: Region, twins: Twins, rules: RuleTable) -> List<Size> {
  proved require twins.fit(rules) and upper < rules.patterns.size
  proved require inside.choices.size == twins.region.choices.size
  claim live.is_ascending(result) and has_all_near(result, inside, twins, rules)
  claim never panics

  shared_facts = rules.patterns[upper].facts().filter(other => other != twins.fact)
  proof rules.index.ruled_out_fails(inside, rules.patterns, rules.facts.size)
  prove every row, pattern in rules.patterns {
    every other in shared_facts {
      every world: World {
        if inside.has(world) and pattern.rejects(other, world[other]) {
          not twins.patterns[row].matches(world)
        }
      }
    }
  }

  rules.index.candidates(rules.patterns.size, inside, shared_facts)
}

// The positions in `twins.patterns` that mustn't match: the rows above the upper one for both
// worlds, and that row itself for the second.
fn rows_to_clear(
  upper: Size,
  near: [Size],
  inside: Region,
  twins: Twins,
  rules: RuleTable,
) -> List<Size> {
  proved require twins.fit(rules) and upper < rules.patterns.size
  proved require inside.choices.size == twins.region.choices.size
  proved require has_all_near(near, inside, twins, rules)
  claim inside.fits_rows(twins.patterns, result)
  claim every world: World {
    search.is_clear(world, inside, twins.patterns, result)
      == (inside.has(world) and is_clear_to(upper, world, twins, rules))
  }

  claim never panics

  var positions = near.filter(row => row <= upper)
  spec for_second = positions
  for_first = search.rows_that_may_match(inside, rules.patterns, near.filter(row => row < upper))
  positions += for_first.map(row => Size(rules.patterns.size + row))
  proof clear_for_both(positions, for_first, for_second, inside, twins, rules)
  prove every world: World {
    search.is_clear(world, inside, rules.patterns, for_first)
      == (inside.has(world) and every row in 0..upper { not rules.patterns[row].matches(world) })
  }

  prove every world: World {
    search.is_clear(world, inside, twins.patterns, for_second)
      == (inside.has(world) and every row in 0..=upper { not twins.patterns[row].matches(world) })
  }

  positions
}

// Takes the worlds that are clear of the rows `above` down the rows `below`, where each world
// *stops at* the first that it matches. Returns whether any stops at a row that's sought.
fn any_stops_at(
  take region: Region,
  patterns: [Pattern],
  take above: List<Size>,
  below: [Size],
  is_sought: pure fn(Size) -> Bool,
) -> Bool {
  proved require region.fits_rows(patterns, above) and region.fits_rows(patterns, below)
  claim result == any at, row in below {
    is_sought(row) and can_stop_at(at, old region, patterns, old above, below)
  }

  claim never panics

  // Each row that the worlds have to be clear of narrows them, which spares most of the searches.
  if search.propagate(edit region, patterns, above) is not none { return false }
  for at, row in below {
    invariant every world: World {
      search.is_clear(world, region, patterns, above)
        == gets_to(at, world, old region, patterns, old above, below)
    }

    invariant every done in 0..at {
      not (is_sought(below[done]) and can_stop_at(done, old region, patterns, old above, below))
    }

    proof one_row_down(at, old region, patterns, old above, below)
    if not region.may_match(patterns[row]) { continue }
    if is_sought(row) {
      matching = region.matching(patterns[row])
      if matching is some(inside) and search.any_clear(inside, patterns, above) { return true }

      // It may be that no world gets this far, and then the rows below needn't each find that out.
      if not search.any_clear(region, patterns, above) { return false }
    }

    if search.propagate(edit region, patterns, [row]) is not none { return false }
    above.push(row)
  }

  false
}

fn with_twin(pattern: Pattern, fact: Size, twin: Size) -> Pattern {
  proved require pattern.fits(twin) and fact < twin
  claim is_twin_of(result, pattern, fact, twin)

  if not pattern.has_test_of(fact) { return pattern }
  Pattern.new(
    pattern.tests.value.map(it => it.moved_to(if it.fact == fact { twin } else { it.fact }))
  )
}

// The claims are written in terms of these definitions, which are never compiled.

pub spec fn could_change_outcome(fact: Int, known: Region, rules: RuleTable) -> Bool {
  opaque

  any one: World {
    any other: World { is_change(one, other, fact, known, rules) }
  }
}

// Whether these worlds differ only in this fact, and have different outcomes.
pub spec fn is_change(
  one: [Size],
  other: [Size],
  fact: Int,
  known: Region,
  rules: RuleTable,
) -> Bool {
  known.has(one)
    and known.has(other)
    and differ_only_in(fact, one, other)
    and rules.outcome_in(one) != rules.outcome_in(other)
}

pub spec fn differ_only_in(fact: Int, one: [Size], other: [Size]) -> Bool {
  one.size == other.size and every at in 0..one.size { at == fact or one[at] == other[at] }
}

pub spec fn is_tested(fact: Int, rules: RuleTable, rows: [Size]) -> Bool {
  any row in rows {
    row < rules.rows.size
      and 0 <= fact < rules.facts.size
      and any condition in rules.rows[row].when { condition.0 == rules.facts[fact].name }
  }
}
