// Works out which live rows would still be live after each answer that could be given.

import bitset { BitSet }

import ./live
import ./parts { Memo }
import ./region { Pattern, Region, World }
import ./rule_table { RuleTable }
import ./search

// For each choice of each fact, how many of these live rows would still be live after that answer.
pub fn count_survivors(
  rules: RuleTable,
  known: Region,
  rows: [Size],
  edit memo: Memo<List<BitSet>>,
) -> List<List<Int>> {
  proved require live.is_region_of(known, rules) and search.knows_choices(memo, rules.patterns)
  proved require every row in rows { live.is_live(row, known, rules.patterns) }
  claim is_by_choice(result, rules) and search.knows_choices(memo, rules.patterns)
  claim every fact, by_choice in result {
    every choice, count in by_choice { count == survivors(rows, fact, choice, known, rules).size }
  }

  claim never panics

  var counts = rules.facts.map(fact => List.filled(fact.choices.size, 0))
  for at, row in rows {
    invariant every fact, by_choice in counts {
      every choice, count in by_choice {
        count == survivors(rows[..at], fact, choice, known, rules).size and 0 <= count <= at
      }
    }

    count_each(edit counts, answers_survived(known, rules, row, edit memo))
  }

  counts
}

fn count_each(edit counts: List<List<Int>>, answers: [BitSet]) {
  proved require counts.size == answers.size
  proved require every fact, choices in answers {
    every choice: Size {
      if choices.has(choice) { choice < counts[fact].size }
    }
  }

  proved require every by_choice in counts {
    every count in by_choice { count <= 1 << 56 }
  }

  claim counts.size == old counts.size
  claim every fact, by_choice in old counts {
    counts[fact].size == by_choice.size and every choice, count in by_choice {
      counts[fact][choice] == count + Int(answers[fact].has(choice))
    }
  }

  claim never panics

  for fact, choices in answers { count_members(edit counts[fact], choices) }
}

fn count_members(edit counts: List<Int>, choices: BitSet) {
  proved require every choice: Size {
    if choices.has(choice) { choice < counts.size }
  }

  proved require every count in counts { count <= 1 << 56 }
  claim counts.size == old counts.size
  claim every choice, count in old counts { counts[choice] == count + Int(choices.has(choice)) }
  claim never panics

  listed = choices.list()
  for at, choice in listed {
    invariant every other, count in old counts {
      counts[other] == count + Int(listed[..at].has(other))
    }

    prove every earlier in 0..at { listed[earlier] < choice }
    counts[choice] += 1
  }
}

// For each fact, the answers after which this live row would still be live.
fn answers_survived(
  known: Region,
  rules: RuleTable,
  row: Size,
  edit memo: Memo<List<BitSet>>,
) -> List<BitSet> {
  proved require known.choices.size == rules.facts.size and live.is_live(row, known, rules.patterns)
  proved require search.knows_choices(memo, rules.patterns)
  claim result.size == known.choices.size and search.knows_choices(memo, rules.patterns)
  claim every fact, choices in result { known.choices[fact].has_all(choices) }
  claim every fact, choices in result {
    every choice: Size {
      choices.has(choice) == survives(row, fact, choice, known, rules.patterns)
    }
  }

  claim never panics

  var inside = known.matching(rules.patterns[row]) else never
  above = live.rivals_above(row, inside, rules)
  _ = search.propagate(edit inside, rules.patterns, above)
  prove every world: World {
    search.is_clear(world, inside, rules.patterns, above)
      == (known.has(world) and live.is_first(row, world, rules.patterns))
  }

  search.clear_choices(inside, rules.patterns, above, edit memo)
}

// The claims are written in terms of these definitions, which are never compiled.

// Those of these rows that would be live after this answer.
pub spec fn survivors(
  rows: [Size],
  fact: Int,
  choice: Int,
  known: Region,
  rules: RuleTable,
) -> [Size] {
  rows.filter(row => survives(row, fact, choice, known, rules.patterns))
}

pub spec fn survives(row: Int, fact: Int, choice: Int, known: Region, patterns: [Pattern]) -> Bool {
  opaque

  any world: World {
    known.has(world)
      and live.is_first(row, world, patterns)
      and 0 <= fact < world.size
      and world[fact] == choice
  }
}

// Whether there's an item for each choice of each fact.
pub spec fn is_by_choice<T: Exact>(items: [List<T>], rules: RuleTable) -> Bool {
  items.size == rules.facts.size
    and every fact in 0..items.size { items[fact].size == rules.facts[fact].choices.size }
}
