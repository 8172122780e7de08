// A row is *live* if it's the first to match in some world that agrees with the answers so far.

import ./region { Pattern, Region, World }
import ./rule_table { RuleTable }
import ./search

// The positions of the live patterns, in order.
pub fn live_rows(known: Region, rules: RuleTable) -> List<Size> {
  proved require known.choices.size == rules.facts.size
  claim every row: Size {
    result.has(row) == (row < rules.patterns.size and is_live(row, known, rules.patterns))
  }

  claim is_ascending(result)

  var live = List<Size>()
  for at in 0..rules.patterns.size {
    if can_be_first(at, known, rules) { live.push(at) }
  }

  live
}

fn can_be_first(row: Size, known: Region, rules: RuleTable) -> Bool {
  require row < rules.patterns.size
  proved require known.choices.size == rules.facts.size
  claim result == is_live(row, known, rules.patterns)

  inside = known.matching(rules.patterns[row]) else return false
  found = search.find_unmatched(inside, rivals_above(row, inside, rules)) else return false

  // Any world that was found shows that the row is live.
  prove known.has(found.sample()) and is_first(row, found.sample(), rules.patterns)
  true
}

// The patterns above a row that a search has to consider, in a region where that row matches.
pub fn rivals_above(row: Size, region: Region, rules: RuleTable) -> List<Pattern> {
  proved require row < rules.patterns.size and region.choices.size >= rules.facts.size
  claim region.fits(result)
  claim every world: World {
    search.is_wanted(world, region, result)
      == search.is_wanted(world, region, rules.patterns[..row])
  }

  rules.index.candidates(row, region, rules.patterns[row].facts())
    .filter(above => region.may_match(rules.patterns[above]))
    .map(above => rules.patterns[above])
}

// The patterns that a search of this region has to consider.
pub fn rivals(region: Region, patterns: [Pattern]) -> List<Pattern> {
  proved require region.fits(patterns)
  claim region.fits(result)
  claim every world: World {
    search.is_wanted(world, region, result) == search.is_wanted(world, region, patterns)
  }

  patterns.filter(pattern => region.may_match(pattern))
}

// The patterns give the same row and outcome as the table that they were made from.
pub proof fn first_match_decides(world: World, rules: RuleTable) {
  // The table's own claims are only about lists that code could hold.
  require world.size <= 1 << 48
  claim is_first(rules.first_match(world), world, rules.patterns)
  claim every row in 0..rules.patterns.size {
    if is_first(row, world, rules.patterns) { row == rules.first_match(world) }
  }

  claim rules.outcomes[rules.first_match(world)] == rules.outcome_in(world)
}

// The claims are written in terms of these definitions, which are never compiled.

pub spec fn is_first(row: Int, world: [Size], patterns: [Pattern]) -> Bool {
  0 <= row < patterns.size
    and patterns[row].matches(world)
    and every above in 0..row { not patterns[above].matches(world) }
}

pub spec fn is_live(row: Int, known: Region, patterns: [Pattern]) -> Bool {
  any world: World { known.has(world) and is_first(row, world, patterns) }
}

pub spec fn is_ascending(rows: [Size]) -> Bool {
  every j in 0..rows.size {
    every i in 0..j { rows[i] < rows[j] }
  }
}

// Whether the region is made of the table's own facts and choices.
pub spec fn is_region_of(known: Region, rules: RuleTable) -> Bool {
  known.choices.size == rules.facts.size and every fact in 0..known.choices.size {
    every choice: Size {
      if known.choices[fact].has(choice) { choice < rules.facts[fact].choices.size }
    }
  }
}

pub spec fn are_live_rows(rows: [Size], known: Region, rules: RuleTable) -> Bool {
  is_region_of(known, rules)
    and is_ascending(rows)
    and every row: Size { rows.has(row) == is_live(row, known, rules.patterns) }
}
