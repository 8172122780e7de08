// Why one world with a twin of a fact can stand for two worlds that differ only in that fact.

part of relevance

spec fn is_twin_of(twinned: Pattern, pattern: Pattern, fact: Size, twin: Size) -> Bool {
  pattern.fits(twin)
    and twinned.tests.size == pattern.tests.size
    and every at, it in pattern.tests.value {
      identical(twinned.tests[at].choices, it.choices)
        and twinned.tests[at].fact == if it.fact == fact { twin } else { it.fact }
    }
}

spec fn are_twins(region: Region, twins: [Pattern], fact: Size, rules: RuleTable) -> Bool {
  region.choices.size == rules.facts.size + 1
    and region.fits(twins)
    and twins.size == rules.patterns.size
    and every at, pattern in rules.patterns {
      is_twin_of(twins[at], pattern, fact, rules.facts.size)
    }
}

spec fn is_twinned(
  both: Region,
  twins: [Pattern],
  fact: Size,
  known: Region,
  rules: RuleTable,
) -> Bool {
  fact < known.choices.size
    and known.choices.size == rules.facts.size
    and identical(both.choices, known.choices + [known.choices[fact]])
    and twins.size == rules.patterns.size
    and every at, pattern in rules.patterns {
      is_twin_of(twins[at], pattern, fact, rules.facts.size)
    }
}

// Whether these rows have different outcomes, and one decides a world while the other decides its
// twin.
spec fn splits(upper: Int, lower: Int, both: Region, twins: [Pattern], rules: RuleTable) -> Bool {
  opaque

  0 <= upper < lower < rules.outcomes.size
    and rules.outcomes[upper] != rules.outcomes[lower]
    and any joined: World {
      both.has(joined)
        and is_first(upper, joined, rules.patterns)
        and is_first(lower, joined, twins)
    }
}

// Whether these rows include each that matches somewhere in the region.
spec fn has_all_near(rows: [Size], region: Region, twins: [Pattern]) -> Bool {
  (every row in rows { row < twins.size }) and every world: World {
    every row, twin in twins {
      if region.has(world) and twin.matches(world) { rows.has(row) }
    }
  }
}

// Whether the upper row decides the first world, while the second gets past every row above this.
spec fn gets_to(
  row: Int,
  joined: [Size],
  upper: Int,
  both: Region,
  twins: [Pattern],
  rules: RuleTable,
) -> Bool {
  both.has(joined)
    and is_first(upper, joined, rules.patterns)
    and every above, twin in twins { above >= row or not twin.matches(joined) }
}

// The rows that aren't near stop no world, and so split from none.
proof fn rows_are_skipped(
  from: Int,
  to: Int,
  near: [Size],
  upper: Size,
  first: Region,
  both: Region,
  twins: [Pattern],
  rules: RuleTable,
) {
  require upper < rules.patterns.size,
    0 <= from <= to <= twins.size,
    has_all_near(near, first, twins)
  require every row in from..to { not near.has(row) }
  require every world: World {
    first.has(world) == (both.has(world) and rules.patterns[upper].matches(world))
  }

  claim every world: World {
    gets_to(from, world, upper, both, twins, rules) == gets_to(to, world, upper, both, twins, rules)
  }

  claim every row in from..to { not splits(upper, row, both, twins, rules) }
}

// A row splits just when a world gets to it and matches it. The rows below need one that gets past.
proof fn splits_get_there(
  lower: Int,
  upper: Size,
  both: Region,
  twins: [Pattern],
  rules: RuleTable,
) {
  require upper < lower < twins.size, twins.size == rules.patterns.size
  claim splits(upper, lower, both, twins, rules)
    == (rules.outcomes[upper] != rules.outcomes[lower] and any world: World {
      gets_to(lower, world, upper, both, twins, rules) and twins[lower].matches(world)
    })

  claim every world: World {
    gets_to(lower + 1, world, upper, both, twins, rules)
      == (gets_to(lower, world, upper, both, twins, rules) and not twins[lower].matches(world))
  }

  claim every later: Size {
    if later > lower and splits(upper, later, both, twins, rules) {
      any world: World { gets_to(lower + 1, world, upper, both, twins, rules) }
    }
  }
}

spec fn is_joined(joined: [Size], one: [Size], other: [Size], fact: Size) -> Bool {
  fact < one.size and differ_only_in(fact, one, other) and joined == one + [other[fact]]
}

proof fn joined_stands_for_both(
  joined: [Size],
  one: [Size],
  other: [Size],
  both: Region,
  twins: [Pattern],
  fact: Size,
  known: Region,
  rules: RuleTable,
) {
  require is_twinned(both, twins, fact, known, rules),
    is_joined(joined, one, other, fact),
    one.size == rules.facts.size
  claim both.has(joined) == (known.has(one) and known.has(other))
  claim every row in 0..twins.size {
    is_first(row, joined, rules.patterns) == is_first(row, one, rules.patterns)
  }

  claim every row in 0..twins.size {
    is_first(row, joined, twins) == is_first(row, other, rules.patterns)
  }

  prove every at, pattern in rules.patterns {
    pattern.matches(joined) == pattern.matches(one)
      and twins[at].matches(joined) == pattern.matches(other)
  }
}

proof fn live_row_matches(
  row: Size,
  both: Region,
  twins: [Pattern],
  fact: Size,
  known: Region,
  rules: RuleTable,
) {
  require is_twinned(both, twins, fact, known, rules), live.is_live(row, known, rules.patterns)
  claim any joined: World { both.has(joined) and rules.patterns[row].matches(joined) }

  prove every world: World {
    if known.has(world) and is_first(row, world, rules.patterns) {
      both.has(world + [world[fact]]) and rules.patterns[row].matches(world + [world[fact]])
    }
  }
}

spec fn has_split(both: Region, twins: [Pattern], known: Region, rules: RuleTable) -> Bool {
  any upper in 0..rules.patterns.size {
    any lower in 0..rules.patterns.size {
      splits(upper, lower, both, twins, rules)
        and upper < lower
        and live.is_live(upper, known, rules.patterns)
        and live.is_live(lower, known, rules.patterns)
    }
  }
}

proof fn splits_are_changes(
  both: Region,
  twins: [Pattern],
  fact: Size,
  known: Region,
  rules: RuleTable,
) {
  require is_twinned(both, twins, fact, known, rules)
  claim every upper in 0..twins.size {
    every lower in 0..twins.size {
      if splits(upper, lower, both, twins, rules) {
        could_change_outcome(fact, known, rules) and rules.patterns[upper].has_test_of(fact)
      }
    }
  } by {
    prove every joined: World {
      if both.has(joined)
          and is_first(upper, joined, rules.patterns)
          and is_first(lower, joined, twins) {
        could_change_outcome(fact, known, rules) and rules.patterns[upper].has_test_of(fact)
      }
    } by {
      one = joined[..joined.size - 1]
      other = one.with_item_at(fact, joined[joined.size - 1])
      joined_stands_for_both(joined, one, other, both, twins, fact, known, rules)
      live.first_match_decides(one, rules)
      live.first_match_decides(other, rules)
    }
  }

  claim if could_change_outcome(fact, known, rules) { has_split(both, twins, known, rules) } by {
    prove every one: World {
      every other: World {
        if is_change(one, other, fact, known, rules) { has_split(both, twins, known, rules) }
      }
    } by {
      if rules.first_match(one) < rules.first_match(other) {
        change_is_a_split(one, other, both, twins, fact, known, rules)
      } else {
        change_is_a_split(other, one, both, twins, fact, known, rules)
      }
    }
  }
}

proof fn change_is_a_split(
  one: World,
  other: World,
  both: Region,
  twins: [Pattern],
  fact: Size,
  known: Region,
  rules: RuleTable,
) {
  require is_twinned(both, twins, fact, known, rules), is_change(one, other, fact, known, rules)
  require rules.first_match(one) <= rules.first_match(other)
  claim has_split(both, twins, known, rules)

  joined = one + [other[fact]]
  joined_stands_for_both(joined, one, other, both, twins, fact, known, rules)
  live.first_match_decides(one, rules)
  live.first_match_decides(other, rules)
}

proof fn no_pair_splits(
  rows: [Size],
  both: Region,
  twins: [Pattern],
  known: Region,
  rules: RuleTable,
) {
  require live.are_live_rows(rows, known, rules)
  require every i in 0..rows.size {
    every lower in rows[i + 1..] { not splits(rows[i], lower, both, twins, rules) }
  }

  claim not has_split(both, twins, known, rules)
}

proof fn tested_by_name(row: Size, fact: Size, rules: RuleTable, rows: [Size]) {
  require rows.has(row), row < rules.patterns.size
  require any it in rules.patterns[row].tests.value { it.fact == fact }
  claim is_tested(fact, rules, rows)
}
