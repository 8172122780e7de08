// Why one world with a twin of a fact can stand for two worlds that differ only in that fact.

part of relevance

spec fn is_twin_of(twinned: Pattern, pattern: Pattern, fact: Size, twin: Size) -> Bool {
  pattern.fits(twin)
    and twinned.tests.size == pattern.tests.size
    and every at, it in pattern.tests.value {
      identical(twinned.tests[at].choices, it.choices)
        and twinned.tests[at].fact == if it.fact == fact { twin } else { it.fact }
    }
}

spec fn Twins.fit(self, rules: RuleTable) -> Bool {
  @fact < rules.facts.size
    and @region.choices.size == rules.facts.size + 1
    and @region.fits(@patterns)
    and @patterns.size == 2 * rules.patterns.size
    and every at, pattern in rules.patterns {
      is_twin_of(@patterns[at], pattern, @fact, rules.facts.size)
        and identical(@patterns[rules.patterns.size + at], pattern)
    }
}

spec fn Twins.are_of(self, known: Region, rules: RuleTable) -> Bool {
  @fit(rules)
    and known.choices.size == rules.facts.size
    and identical(@region.choices, known.choices + [known.choices[@fact]])
}

// Whether these rows have different outcomes, and one is first in a world while the other is first
// in its twin.
spec fn decides_between(upper: Int, lower: Int, twins: Twins, rules: RuleTable) -> Bool {
  opaque

  0 <= upper < lower < rules.outcomes.size
    and rules.outcomes[upper] != rules.outcomes[lower]
    and any joined: World {
      twins.region.has(joined)
        and is_first(upper, joined, rules.patterns)
        and is_first(lower, joined, twins.patterns)
    }
}

// Whether these rows include each that matches either world somewhere in the region.
spec fn has_all_near(rows: [Size], region: Region, twins: Twins, rules: RuleTable) -> Bool {
  rules.patterns.size <= twins.patterns.size
    and (every row in rows { row < rules.patterns.size })
    and every world: World {
      every row, pattern in rules.patterns {
        if region.has(world) and (pattern.matches(world) or twins.patterns[row].matches(world)) {
          rows.has(row)
        }
      }
    }
}

// Whether both worlds are clear of the rows above this one, and the second is clear of it too.
spec fn is_clear_to(upper: Int, joined: [Size], twins: Twins, rules: RuleTable) -> Bool {
  (every row, pattern in rules.patterns { row >= upper or not pattern.matches(joined) })
    and every row, pattern in twins.patterns { row > upper or not pattern.matches(joined) }
}

// The first world's rows mean the same in the second half of the twins' patterns.
proof fn clear_for_both(
  positions: [Size],
  for_first: [Size],
  for_second: [Size],
  region: Region,
  twins: Twins,
  rules: RuleTable,
) {
  require twins.fit(rules), every row in for_first { row < rules.patterns.size }
  require positions.size == for_second.size + for_first.size
  require every at, row in for_second { positions[at] == row }
  require every at, row in for_first {
    positions[for_second.size + at] == rules.patterns.size + row
  }

  claim every world: World {
    search.is_clear(world, region, twins.patterns, positions)
      == (search.is_clear(world, region, twins.patterns, for_second)
        and search.is_clear(world, region, rules.patterns, for_first))
  }
}

// Whether the world is clear of the rows above, and of the first so many of those below.
spec fn gets_to(
  at: Int,
  world: [Size],
  region: Region,
  patterns: [Pattern],
  above: [Size],
  below: [Size],
) -> Bool {
  search.is_clear(world, region, patterns, above) and every i, row in below {
    i >= at or (row < patterns.size and not patterns[row].matches(world))
  }
}

spec fn can_stop_at(
  at: Int,
  region: Region,
  patterns: [Pattern],
  above: [Size],
  below: [Size],
) -> Bool {
  opaque

  0 <= at < below.size and below[at] < patterns.size and any world: World {
    gets_to(at, world, region, patterns, above, below) and patterns[below[at]].matches(world)
  }
}

// A world that gets to a row either stops there or goes on, and the later rows need one that does.
proof fn one_row_down(at: Int, region: Region, patterns: [Pattern], above: [Size], below: [Size]) {
  require 0 <= at < below.size, below[at] < patterns.size
  claim can_stop_at(at, region, patterns, above, below) == any world: World {
    gets_to(at, world, region, patterns, above, below) and patterns[below[at]].matches(world)
  }

  claim every world: World {
    gets_to(at + 1, world, region, patterns, above, below)
      == (gets_to(at, world, region, patterns, above, below)
        and not patterns[below[at]].matches(world))
  }

  claim every later in at + 1..below.size {
    if can_stop_at(later, region, patterns, above, below) {
      any world: World { gets_to(at + 1, world, region, patterns, above, below) }
    }
  }
}

// The rows that aren't near stop no world, so it's enough to go down those that are.
proof fn deciding_is_stopping(
  upper: Size,
  near: [Size],
  above: [Size],
  below: [Size],
  inside: Region,
  twins: Twins,
  rules: RuleTable,
) {
  require upper < rules.patterns.size, has_all_near(near, inside, twins, rules)
  require live.is_ascending(below)
  require every row: Size { below.has(row) == (row > upper and near.has(row)) }
  require every world: World {
    inside.has(world) == (twins.region.has(world) and rules.patterns[upper].matches(world))
  }

  require every world: World {
    search.is_clear(world, inside, twins.patterns, above)
      == (inside.has(world) and is_clear_to(upper, world, twins, rules))
  }

  claim every lower: Size {
    if decides_between(upper, lower, twins, rules) { below.has(lower) }
  }

  claim every at, lower in below {
    decides_between(upper, lower, twins, rules)
      == (rules.outcomes[upper] != rules.outcomes[lower]
        and can_stop_at(at, inside, twins.patterns, above, below))
  }

  prove every at, lower in below {
    every world: World {
      (gets_to(at, world, inside, twins.patterns, above, below)
          and twins.patterns[lower].matches(world))
        == (twins.region.has(world)
          and is_first(upper, world, rules.patterns)
          and is_first(lower, world, twins.patterns))
    }
  }
}

spec fn is_joined(joined: [Size], one: [Size], other: [Size], fact: Size) -> Bool {
  fact < one.size and differ_only_in(fact, one, other) and joined == one + [other[fact]]
}

proof fn joined_stands_for_both(
  joined: [Size],
  one: [Size],
  other: [Size],
  twins: Twins,
  known: Region,
  rules: RuleTable,
) {
  require twins.are_of(known, rules),
    is_joined(joined, one, other, twins.fact),
    one.size == rules.facts.size
  claim twins.region.has(joined) == (known.has(one) and known.has(other))
  claim every row in 0..rules.patterns.size {
    is_first(row, joined, rules.patterns) == is_first(row, one, rules.patterns)
  }

  claim every row in 0..rules.patterns.size {
    is_first(row, joined, twins.patterns) == is_first(row, other, rules.patterns)
  }

  prove every at, pattern in rules.patterns {
    pattern.matches(joined) == pattern.matches(one)
      and twins.patterns[at].matches(joined) == pattern.matches(other)
  }
}

proof fn live_row_matches(row: Size, twins: Twins, known: Region, rules: RuleTable) {
  require twins.are_of(known, rules), live.is_live(row, known, rules.patterns)
  claim any joined: World {
    twins.region.has(joined) and rules.patterns[row].matches(joined)
  }

  prove every world: World {
    if known.has(world) and is_first(row, world, rules.patterns) {
      twins.region.has(world + [world[twins.fact]])
        and rules.patterns[row].matches(world + [world[twins.fact]])
    }
  }
}

spec fn decides_some_pair(twins: Twins, known: Region, rules: RuleTable) -> Bool {
  any upper in 0..rules.patterns.size {
    any lower in 0..rules.patterns.size {
      decides_between(upper, lower, twins, rules)
        and upper < lower
        and live.is_live(upper, known, rules.patterns)
        and live.is_live(lower, known, rules.patterns)
    }
  }
}

proof fn deciding_is_changing(twins: Twins, known: Region, rules: RuleTable) {
  require twins.are_of(known, rules)
  claim every upper in 0..rules.patterns.size {
    every lower in 0..rules.patterns.size {
      if decides_between(upper, lower, twins, rules) {
        could_change_outcome(twins.fact, known, rules)
          and rules.patterns[upper].has_test_of(twins.fact)
      }
    }
  } by {
    prove every joined: World {
      if twins.region.has(joined)
          and is_first(upper, joined, rules.patterns)
          and is_first(lower, joined, twins.patterns) {
        could_change_outcome(twins.fact, known, rules)
          and rules.patterns[upper].has_test_of(twins.fact)
      }
    } by {
      one = joined[..joined.size - 1]
      other = one.with_item_at(twins.fact, joined[joined.size - 1])
      joined_stands_for_both(joined, one, other, twins, known, rules)
      live.first_match_decides(one, rules)
      live.first_match_decides(other, rules)
    }
  }

  claim if could_change_outcome(twins.fact, known, rules) {
    decides_some_pair(twins, known, rules)
  } by {
    prove every one: World {
      every other: World {
        if is_change(one, other, twins.fact, known, rules) {
          decides_some_pair(twins, known, rules)
        }
      }
    } by {
      if rules.first_match(one) < rules.first_match(other) {
        // Whichever world has the higher row is taken as the first.
        change_decides_a_pair(one, other, twins, known, rules)
      } else {
        change_decides_a_pair(other, one, twins, known, rules)
      }
    }
  }
}

proof fn change_decides_a_pair(
  one: World,
  other: World,
  twins: Twins,
  known: Region,
  rules: RuleTable,
) {
  require twins.are_of(known, rules), is_change(one, other, twins.fact, known, rules)
  require rules.first_match(one) <= rules.first_match(other)
  claim decides_some_pair(twins, known, rules)

  joined = one + [other[twins.fact]]
  joined_stands_for_both(joined, one, other, twins, known, rules)
  live.first_match_decides(one, rules)
  live.first_match_decides(other, rules)
}

proof fn tested_by_name(row: Size, fact: Size, rules: RuleTable, rows: [Size]) {
  require rows.has(row), row < rules.patterns.size
  require any it in rules.patterns[row].tests.value { it.fact == fact }
  claim is_tested(fact, rules, rows)
}
