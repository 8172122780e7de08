// Finds every choice that's in some clear world, with far fewer searches than one for each.

part of search

// For each fact, the choices that it has in the clear worlds here.
pub fn clear_choices(
  region: Region,
  patterns: [Pattern],
  rows: [Size],
  edit memo: Memo<List<BitSet>>,
) -> List<BitSet> {
  proved require are_open(rows, region, patterns) and has_clear(region, patterns, rows)
  proved require knows_choices(memo, patterns)
  claim result.size == region.choices.size and knows_choices(memo, patterns)
  claim every fact, choices in result {
    every choice: Size {
      choices.has(choice) == has_clear_with(fact, choice, region, patterns, rows)
    }
  }

  claim never panics

  // Every part has a way, so each fact is only limited by its own.
  var left = copy region.choices
  split = parts.split(region, patterns, rows)
  for at, each in split {
    invariant every fact, choices in left {
      every choice: Size {
        choices.has(choice)
          == (region.choices[fact].has(choice)
            and every done in 0..at { split[done].allows(fact, choice, patterns) })
      }
    }

    keep_allowed(edit left, each, patterns, edit memo)
  }

  prove every fact, choices in left {
    every choice: Size {
      choices.has(choice) == has_clear_with(fact, choice, region, patterns, rows)
    }
  } by {
    parts.parts_give_choices(split, fact, choice, region, patterns, rows)
  }

  left
}

// Drops the choices of a part's facts that are in none of its ways.
fn keep_allowed(
  edit sets: List<BitSet>,
  each: Part,
  patterns: [Pattern],
  edit memo: Memo<List<BitSet>>,
) {
  proved require knows_choices(memo, patterns) and every row in each.rows { row < patterns.size }
  proved require every fact in each.facts { fact < sets.size }
  claim sets.size == old sets.size and knows_choices(memo, patterns)
  claim every fact, set in sets {
    every choice: Size {
      set.has(choice) == ((old sets)[fact].has(choice) and each.allows(fact, choice, patterns))
    }
  }

  claim never panics

  found = memo.finding_for(each, () => choices_in_ways(each, patterns))
  prove are_choices_of(found, each, patterns)
  for at, fact in each.facts {
    invariant sets.size == old sets.size and every other, set in sets {
      every choice: Size {
        set.has(choice)
          == ((old sets)[other].has(choice)
            and every done in 0..at { each.facts[done] != other or found[done].has(choice) })
      }
    }

    sets[fact].retain_all(found[at])
  }
}

fn choices_in_ways(each: Part, patterns: [Pattern]) -> List<BitSet> {
  proved require every row in each.rows { row < patterns.size }
  claim are_choices_of(result, each, patterns)
  claim never panics

  (region, own) = each.alone(patterns)
  search_each_choice(region, own, every_row(own))
}

// The same as `clear_choices`, for rows that are already one part.
fn search_each_choice(region: Region, patterns: [Pattern], rows: [Size]) -> List<BitSet> {
  proved require region.fits(patterns) and region.fits_rows(patterns, rows)
  claim result.size == region.choices.size
  claim every fact, choices in result {
    every choice: Size {
      choices.has(choice) == has_clear_with(fact, choice, region, patterns, rows)
    }
  }

  claim never panics

  // What one search finds, and what's one swap away from it, usually shows most other choices too.
  var shown = List.filled(region.choices.size, BitSet.new())
  for fact, choices in region.choices {
    invariant are_clear(shown, region, patterns, rows)
    invariant every done in 0..fact { has_all_clear(shown[done], done, region, patterns, rows) }

    // Thousands of choices may be impossible, so the batches grow while they find nothing. They
    // start small, since a search for one choice can be much easier than a search among many.
    var untried = choices.list(), batch_size = 1
    untried.retain(choice => not shown[fact].has(choice))
    while not untried.is_empty() {
      decreases untried.size
      invariant are_clear(shown, region, patterns, rows) and batch_size >= 1
      invariant every done in 0..fact { has_all_clear(shown[done], done, region, patterns, rows) }
      invariant every choice in untried { choices.has(choice) }
      invariant every choice: Size {
        if has_clear_with(fact, choice, region, patterns, rows) {
          shown[fact].has(choice) or untried.has(choice)
        }
      }

      batch = untried.last_items(batch_size)
      if find_with(fact, batch, region, patterns, rows) is some(found) {
        world = roomy_world(found, patterns)
        prove is_clear(world, region, patterns, rows)  // The proof is slow without this.
        add_choices(edit shown, found.choices)
        add_choices(edit shown, safe_swaps(world, region, patterns, rows))
        prove any choice in untried { shown[fact].has(choice) }
        untried.retain(choice => not shown[fact].has(choice))
        batch_size = 1
      } else {
        batch_size = 16 * batch.size
        untried.truncate(untried.size - batch.size)
      }
    }
  }

  shown
}

// Some clear worlds in which the fact has one of these choices.
fn find_with(
  fact: Size,
  choices: [Size],
  region: Region,
  patterns: [Pattern],
  rows: [Size],
) -> Region? {
  proved require region.fits_rows(patterns, rows) and fact < region.choices.size
  proved require choices.size > 0 and every choice in choices { region.choices[fact].has(choice) }
  claim match result {
    some(found) => are_clear(found.choices, region, patterns, rows)
      and any choice in choices { found.choices[fact].has(choice) }
    none => every choice in choices { not has_clear_with(fact, choice, region, patterns, rows) }
  }

  claim every world: World {
    if result is some(found) and found.has(world) { is_clear(world, region, patterns, rows) }
  }

  claim never panics

  var answered = copy region
  prove region.choices[fact].has(choices[0])
  answered.keep_passing(Test.new(fact, BitSet.of(choices)))
  spec searched = answered
  found = try find_clear(answered, patterns, rows)
  prove searched.has(found.sample())
  proof each_choice_is_clear(found, region, patterns, rows)
  found
}

// One of the region's worlds, picked to fail many tests, so that few patterns come near matching.
fn roomy_world(region: Region, patterns: [Pattern]) -> World {
  proved require region.fits(patterns)
  claim region.has(result)
  claim never panics

  var narrowed = copy region
  for pattern in patterns {
    invariant is_within(narrowed, region)

    for condition in pattern.tests.value {
      if narrowed.may_fail(condition) { narrowed.keep_failing(condition) }
    }
  }

  narrowed.choices.map(choices => choices.first_from(0) else never)
}

// For each fact, choices that could take the place of this world's own with no row matching.
fn safe_swaps(world: [Size], region: Region, patterns: [Pattern], rows: [Size]) -> List<BitSet> {
  proved require region.fits_rows(patterns, rows) and is_clear(world, region, patterns, rows)
  claim are_clear(result, region, patterns, rows)
  claim never panics

  var swaps = copy region.choices
  for at, row in rows {
    invariant swaps.size == world.size and every fact, choices in swaps {
      every choice: Size {
        if choices.has(choice) {
          region.choices[fact].has(choice)
            and every done in 0..at { fails_after_swap(patterns[rows[done]], world, fact, choice) }
        }
      }
    }

    tests = patterns[row].tests.value
    failed = tests.first_where(it => not it.choices.has(world[it.fact])) else never

    // If it fails on another fact too, no one swap can make it match.
    if tests.all(it => it.fact == failed.fact or it.choices.has(world[it.fact])) {
      swaps[failed.fact].remove_all(failed.choices)
    }
  }

  prove every fact, choices in swaps {
    every choice: Size {
      if choices.has(choice) { has_clear_with(fact, choice, region, patterns, rows) }
    }
  } by {
    swap_is_clear(world, fact, choice, region, patterns, rows)
  }

  swaps
}

fn add_choices(edit sets: List<BitSet>, more: [BitSet]) {
  proved require sets.size == more.size
  claim sets.size == old sets.size
  claim every fact, set in sets {
    every choice: Size {
      set.has(choice) == ((old sets)[fact].has(choice) or more[fact].has(choice))
    }
  }

  claim never panics

  for fact, choices in more { sets[fact].add_all(choices) }
}

// A region holds every combination of its choices, so each of them is in one of its worlds.
proof fn each_choice_is_clear(found: Region, region: Region, patterns: [Pattern], rows: [Size]) {
  require found.choices.size == region.choices.size
  require every world: World {
    if found.has(world) { is_clear(world, region, patterns, rows) }
  }

  claim every fact, set in found.choices {
    every choice: Size {
      if set.has(choice) { has_clear_with(fact, choice, region, patterns, rows) }
    }
  } by {
    prove found.has(found.sample().with_item_at(fact, choice))
  }
}

proof fn swap_is_clear(
  world: [Size],
  fact: Int,
  choice: Size,
  region: Region,
  patterns: [Pattern],
  rows: [Size],
) {
  require region.has(world),
    world.size <= 1 << 48,
    0 <= fact < world.size,
    region.choices[fact].has(choice)
  require every row in rows {
    row < patterns.size and fails_after_swap(patterns[row], world, fact, choice)
  }

  claim has_clear_with(fact, choice, region, patterns, rows)

  prove is_clear(world.with_item_at(fact, choice), region, patterns, rows)
}

// The claims are written in terms of these definitions, which are never compiled.

// Whether the memo is right about the choices in each part's ways.
pub spec fn knows_choices(memo: Memo<List<BitSet>>, patterns: [Pattern]) -> Bool {
  opaque

  every _, kept in memo.latest { are_choices_of(kept.1, kept.0, patterns) }
}

spec fn are_choices_of(sets: [BitSet], each: Part, patterns: [Pattern]) -> Bool {
  sets.size == each.facts.size and every at, set in sets {
    every choice: Size { set.has(choice) == each.has_way_with(at, choice, patterns) }
  }
}

spec fn are_clear(sets: [BitSet], region: Region, patterns: [Pattern], rows: [Size]) -> Bool {
  sets.size == region.choices.size and every fact, set in sets {
    every choice: Size {
      if set.has(choice) { has_clear_with(fact, choice, region, patterns, rows) }
    }
  }
}

spec fn has_all_clear(
  set: BitSet,
  fact: Int,
  region: Region,
  patterns: [Pattern],
  rows: [Size],
) -> Bool {
  every choice: Size {
    if has_clear_with(fact, choice, region, patterns, rows) { set.has(choice) }
  }
}

spec fn is_within(part: Region, whole: Region) -> Bool {
  part.choices.size == whole.choices.size and every world: World {
    if part.has(world) { whole.has(world) }
  }
}

// Whether the pattern wouldn't match if this fact had this choice in place of the world's own.
spec fn fails_after_swap(pattern: Pattern, world: [Size], fact: Int, choice: Size) -> Bool {
  any condition in pattern.tests.value {
    if condition.fact == fact {
      not condition.choices.has(choice)
    } else {
      not condition.passes(world)
    }
  }
}
