// A row is *live* if it's the first to match in some world that agrees with the answers so far.

import ./parts { Memo }
import ./region { Pattern, Region, World }
import ./rule_table { RuleTable }
import ./search

// The positions of the live patterns, in order.
pub fn live_rows(known: Region, rules: RuleTable) -> List<Size> {
  proved require known.choices.size == rules.facts.size
  claim every row: Size {
    result.has(row) == (row < rules.patterns.size and is_live(row, known, rules.patterns))
  }

  claim is_ascending(result)

  var live = List<Size>(), memo = Memo<Bool>.new()
  for at in 0..rules.patterns.size {
    if can_be_first(at, known, rules, edit memo) { live.push(at) }
  }

  live
}

fn can_be_first(row: Size, known: Region, rules: RuleTable, edit memo: Memo<Bool>) -> Bool {
  require row < rules.patterns.size
  proved require known.choices.size == rules.facts.size and search.knows_ways(memo, rules.patterns)
  claim result == is_live(row, known, rules.patterns)
  claim search.knows_ways(memo, rules.patterns)

  inside = known.matching(rules.patterns[row]) else return false
  search.any_clear_with_memo(inside, rules.patterns, rivals_above(row, inside, rules), edit memo)
}

// The rows above this one that a search has to consider, in a region where this one matches.
pub fn rivals_above(row: Size, region: Region, rules: RuleTable) -> List<Size> {
  proved require row < rules.patterns.size and region.choices.size >= rules.facts.size
  claim region.fits_rows(rules.patterns, result)
  claim every world: World {
    search.is_clear(world, region, rules.patterns, result)
      == (region.has(world) and every above in 0..row { not rules.patterns[above].matches(world) })
  }

  claim never panics

  proof rules.index.ruled_out_fails(region, rules.patterns, rules.facts.size)
  near = rules.index.candidates(row, region, rules.patterns[row].facts())
  search.rows_that_may_match(region, rules.patterns, near)
}

// The patterns give the same row and outcome as the table that they were made from.
pub proof fn first_match_decides(world: World, rules: RuleTable) {
  // The table's own claims are only about lists that code could hold.
  require world.size <= 1 << 48
  claim is_first(rules.first_match(world), world, rules.patterns)
  claim every row in 0..rules.patterns.size {
    if is_first(row, world, rules.patterns) { row == rules.first_match(world) }
  }

  claim rules.outcomes[rules.first_match(world)] == rules.outcome_in(world)
}

// The claims are written in terms of these definitions, which are never compiled.

pub spec fn is_first(row: Int, world: [Size], patterns: [Pattern]) -> Bool {
  0 <= row < patterns.size
    and patterns[row].matches(world)
    and every above in 0..row { not patterns[above].matches(world) }
}

pub spec fn is_live(row: Int, known: Region, patterns: [Pattern]) -> Bool {
  any world: World { known.has(world) and is_first(row, world, patterns) }
}

pub spec fn is_ascending(rows: [Size]) -> Bool {
  every j in 0..rows.size {
    every i in 0..j { rows[i] < rows[j] }
  }
}

// Whether the region is made of the table's own facts and choices.
pub spec fn is_region_of(known: Region, rules: RuleTable) -> Bool {
  known.choices.size == rules.facts.size and every fact in 0..known.choices.size {
    every choice: Size {
      if known.choices[fact].has(choice) { choice < rules.facts[fact].choices.size }
    }
  }
}

pub spec fn are_live_rows(rows: [Size], known: Region, rules: RuleTable) -> Bool {
  is_region_of(known, rules)
    and is_ascending(rows)
    and every row: Size { rows.has(row) == is_live(row, known, rules.patterns) }
}
