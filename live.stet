// A row is *live* if it's the first to match in some world that agrees with the answers so far.

import ./region { Pattern, Region, World }
import ./search

// The positions of the live patterns, in order.
pub fn live_rows(known: Region, patterns: [Pattern]) -> List<Size> {
  claim every row: Size {
    result.has(row) == (row < patterns.size and is_live(row, known, patterns))
  }

  claim is_ascending(result)

  var live = List<Size>()
  for at in 0..patterns.size {
    if can_be_first(at, known, patterns) { live.push(at) }
  }

  live
}

fn can_be_first(row: Size, known: Region, patterns: [Pattern]) -> Bool {
  require row < patterns.size
  claim result == is_live(row, known, patterns)

  inside = known.matching(patterns[row]) else return false
  found = search.find_unmatched(inside, rivals(inside, patterns[..row])) else return false

  // Any world that was found shows that the row is live.
  prove known.has(found.sample()) and is_first(row, found.sample(), patterns)
  true
}

// The patterns that a search of this region has to consider.
pub fn rivals(region: Region, patterns: [Pattern]) -> List<Pattern> {
  claim every world: World {
    search.is_wanted(world, region, result) == search.is_wanted(world, region, patterns)
  }

  patterns.filter(pattern => region.may_match(pattern))
}

// The claims are written in terms of these definitions, which are never compiled.

pub spec fn is_first(row: Int, world: [Size], patterns: [Pattern]) -> Bool {
  0 <= row < patterns.size
    and patterns[row].matches(world)
    and every above in 0..row { not patterns[above].matches(world) }
}

pub spec fn is_live(row: Int, known: Region, patterns: [Pattern]) -> Bool {
  any world: World { known.has(world) and is_first(row, world, patterns) }
}

pub spec fn is_ascending(rows: [Size]) -> Bool {
  every j in 0..rows.size {
    every i in 0..j { rows[i] < rows[j] }
  }
}
