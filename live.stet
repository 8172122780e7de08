// A row is *live* if it's the first to match in some world that agrees with the answers so far.

import ./region { Pattern, Region }
import ./search

// The positions of the live patterns, in order.
pub fn live_rows(known: Region, patterns: [Pattern]) -> List<Size> {
  var live = List<Size>()
  for at, pattern in patterns {
    inside = known.matching(pattern) else continue
    if search.find_unmatched(inside, rivals(inside, patterns[..at])) is not none { live.push(at) }
  }

  live
}

// The patterns that a search of this region has to consider.
pub fn rivals(region: Region, patterns: [Pattern]) -> List<Pattern> {
  patterns.filter(pattern => region.may_match(pattern))
}
