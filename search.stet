// Looks for worlds that match none of some rows. Trying the rows one at a time isn't enough, since
// several can cover between them what none covers alone.
//
// This is the satisfiability problem, so no method is quick on every input. We use backtracking
// with unit propagation (DPLL), and try a greedy guess before each split, which is enough for most
// rule tables.

import ./region { Pattern, Region, Test, World }

// A region that's still to be searched, and the positions of the patterns that may match in it.
type Branch { region: Region, rows: List<Size> }

// Returns some of the worlds in `start` that match no pattern, or none if there aren't any.
pub fn find_unmatched(start: Region, patterns: [Pattern]) -> Region? {
  proved require start.fits(patterns)
  claim never panics
  claim terminates
  claim is_answer(result, start, patterns)

  // Most searches end at their first guess, and needn't keep track of branches.
  var region = copy start
  if propagate(edit region, patterns) is not none { return none }

  var guess = copy region
  if dodge(edit guess, patterns) is none { guess } else { backtrack(region, patterns) }
}

fn backtrack(start: Region, patterns: [Pattern]) -> Region? {
  proved require start.fits(patterns)
  claim never panics
  claim terminates
  claim is_answer(result, start, patterns)

  var pending: List<Branch> = [
    Branch { region: start, rows: List.filled_by(patterns.size, row => row) },
  ]

  // How often each pattern has been in the way. Splitting on those first keeps the search from
  // meeting the same dead end under every combination of facts that have nothing to do with it.
  var trouble = List.filled(patterns.size, 1.0)

  while pending.pop() is some(popped) {
    decreases pending.sum(branch => most_steps(branch.region.choice_count()))
    invariant every branch in pending { branch.is_of(start, patterns) }
    invariant every world: World {
      if is_wanted(world, start, patterns) {
        any branch in pending { branch.region.has(world) }
      }
    }

    spec popped_count = popped.region.choice_count()
    rows = rows_that_may_match(popped.region, patterns, popped.rows)
    left = pick(patterns, rows)
    proof branch_has_all(popped, rows, left, start, patterns)

    var region = popped.region
    if propagate(edit region, left) is some(covering) {
      trouble[rows[covering]] += 1.0
      continue
    }

    var guess = copy region
    blocking = dodge(edit guess, left) else return guess
    trouble[rows[blocking]] += 1.0

    split = choose_split(region, left, rows.map(row => trouble[row]))
    var passing = copy region
    passing.keep_passing(split)
    region.keep_failing(split)
    proof split_takes_fewer_steps(passing.choice_count(), region.choice_count(), popped_count)
    prove Branch { region: passing, rows }.is_of(start, patterns)
    prove Branch { region, rows }.is_of(start, patterns)
    pending.push(Branch { region: passing, rows })
    pending.push(Branch { region, rows })
  }

  none
}

// Leaves out the rows that can't match here, which a search needn't consider.
pub fn rows_that_may_match(region: Region, patterns: [Pattern], rows: [Size]) -> List<Size> {
  proved require region.fits_rows(patterns, rows)
  claim every row in result { rows.has(row) }
  claim every row in rows {
    if region.may_match(patterns[row]) { result.has(row) }
  }

  claim every world: World {
    every row in rows {
      if region.has(world) and patterns[row].matches(world) { result.has(row) }
    }
  }

  claim never panics
  claim terminates

  rows.filter(row => region.may_match(patterns[row]))
}

// The patterns of these rows.
pub fn pick(patterns: [Pattern], rows: [Size]) -> List<Pattern> {
  proved require every row in rows { row < patterns.size }
  claim result.size == rows.size and every at, row in rows { identical(result[at], patterns[row]) }
  claim never panics
  claim terminates

  rows.map(row => patterns[row])
}

// Where a pattern has only one test that can still fail, drops the worlds that pass it, until there
// are no more such patterns. If it comes to a pattern that matches all that's left, it returns that
// pattern's position.
pub fn propagate(edit region: Region, patterns: [Pattern]) -> Size? {
  proved require region.fits(patterns)
  claim region.choices.size == old region.choices.size
  claim if result is some(at) { at < patterns.size }
  claim region.choice_count() <= (old region).choice_count()
  claim keeps_unmatched(old region, region, patterns)
  claim if result is not none {
    every world: World { not is_wanted(world, old region, patterns) }
  }

  claim if result is none {
    every pattern in patterns {
      if region.may_match(pattern) { has_open_test(pattern, region) }
    }
  }

  // The passes go down and up in turn, so that a chain of patterns is soon followed either way.
  var has_narrowed = true, is_upward = false
  while has_narrowed {
    decreases region.choice_count() + Int(has_narrowed)
    invariant region.choice_count() <= (old region).choice_count()

    // Only worlds that match some pattern are ever dropped.
    invariant keeps_unmatched(old region, region, patterns)
    invariant region.choices.size == old region.choices.size
    invariant has_narrowed or every pattern in patterns {
      if region.may_match(pattern) { has_open_test(pattern, region) }
    }

    spec count_before = region.choice_count()
    has_narrowed = false
    for step in 0..patterns.size {
      invariant region.choice_count() + Int(has_narrowed) <= count_before
      invariant has_narrowed or every done, pattern in patterns {
        is_done = if is_upward { done >= patterns.size - step } else { done < step }
        if is_done and region.may_match(pattern) { has_open_test(pattern, region) }
      }

      at = if is_upward { patterns.size - 1 - step } else { step }
      pattern = patterns[at]
      if not region.may_match(pattern) { continue }
      tests = pattern.tests.value
      open = tests.find_where(condition => region.may_fail(condition)) else return at
      if tests[open + 1..].any(condition => region.may_fail(condition)) { continue }
      prove region.may_pass(tests[open])
      region.keep_failing(tests[open])
      has_narrowed = true
    }

    is_upward = not is_upward
  }

  none
}

// Makes each pattern fail at the first test that can, with no thought for those that follow. It
// returns the position of one that can no longer fail, or none if it has dodged them all.
pub fn dodge(edit region: Region, patterns: [Pattern]) -> Size? {
  proved require region.fits(patterns)
  claim region.choices.size == old region.choices.size
  claim if result is some(at) { at < patterns.size }
  claim every world: World {
    if result is none and region.has(world) { is_wanted(world, old region, patterns) }
  }

  claim if result is not none {
    any pattern in patterns { (old region).may_match(pattern) }
  }

  for at, pattern in patterns {
    if not region.may_match(pattern) { continue }
    open = pattern.tests.value.first_where(condition => region.may_fail(condition)) else return at
    region.keep_failing(open)
  }

  none
}

// Returns a test that may pass and may fail, from the pattern that has given the most trouble for
// the number of such tests that it has.
fn choose_split(region: Region, patterns: [Pattern], trouble: [F64]) -> Test {
  proved require region.fits(patterns) and trouble.size == patterns.size
  proved require any pattern in patterns {
    region.may_match(pattern) and has_open_test(pattern, region)
  }

  claim result.fact < region.choices.size and region.may_pass(result) and region.may_fail(result)

  var best: Size? = none, best_urgency = 0.0
  for at, pattern in patterns {
    invariant if best is some(row) {
      row < patterns.size
        and region.may_match(patterns[row])
        and has_open_test(patterns[row], region)
    }

    invariant best is not none or every earlier in patterns[..at] {
      not (region.may_match(earlier) and has_open_test(earlier, region))
    }

    if not region.may_match(pattern) { continue }
    tests = pattern.tests.value
    if not tests.any(condition => region.may_fail(condition)) { continue }
    urgency = trouble[at] / F64(tests.count(condition => region.may_fail(condition)))
    if best is none or urgency > best_urgency { (best, best_urgency) = (at, urgency) }
  }

  narrowest_open_test(patterns[best else never], region)
}

// Of the tests that may fail, the one whose fact has the fewest choices left. Going through two
// services is quicker than going through thousands of postcodes.
fn narrowest_open_test(pattern: Pattern, region: Region) -> Test {
  proved require has_open_test(pattern, region) and region.may_match(pattern)
  claim result.fact < region.choices.size and region.may_pass(result) and region.may_fail(result)

  open = pattern.tests.value.filter(condition => region.may_fail(condition))
  prove open.size > 0
  prove every condition in open {
    condition.fact < region.choices.size
      and region.may_pass(condition)
      and region.may_fail(condition)
  }

  open[open.find_min_by(condition => region.choices[condition.fact].count()) else never]
}

proof fn branch_has_all(
  branch: Branch,
  rows: [Size],
  left: [Pattern],
  start: Region,
  patterns: [Pattern],
) {
  require start.fits(patterns), branch.is_of(start, patterns), left.size == rows.size
  require every at, row in rows { row < patterns.size and identical(left[at], patterns[row]) }
  require every row in branch.rows {
    if branch.region.may_match(patterns[row]) { rows.has(row) }
  }

  claim branch.region.fits(left)
  claim every world: World {
    every row, pattern in patterns {
      if branch.region.has(world) and pattern.matches(world) { rows.has(row) }
    }
  }

  claim every world: World {
    is_wanted(world, branch.region, left)
      == (branch.region.has(world) and is_wanted(world, start, patterns))
  }
}

pub proof fn wanted_is_clear(picked: [Pattern], patterns: [Pattern], rows: [Size]) {
  require picked.size == rows.size
  require every at, row in rows { row < patterns.size and identical(picked[at], patterns[row]) }
  claim every region: Region {
    every world: World {
      is_wanted(world, region, picked) == is_clear(world, region, patterns, rows)
    }
  }
}

proof fn split_takes_fewer_steps(one: Int, other: Int, whole: Int) {
  require 0 <= one < whole, 0 <= other < whole
  claim most_steps(one) + most_steps(other) < most_steps(whole)
  decreases whole

  if one > 0 and other > 0 { split_takes_fewer_steps(one - 1, other - 1, whole - 1) }
}

// The claims are written in terms of these definitions, which are never compiled.

pub spec fn is_wanted(world: [Size], region: Region, patterns: [Pattern]) -> Bool {
  region.has(world) and every pattern in patterns { not pattern.matches(world) }
}

// The same as `is_wanted`, for just some of the patterns.
pub spec fn is_clear(world: [Size], region: Region, patterns: [Pattern], rows: [Size]) -> Bool {
  region.has(world)
    and every row in rows { row < patterns.size and not patterns[row].matches(world) }
}

pub spec fn has_clear(region: Region, patterns: [Pattern], rows: [Size]) -> Bool {
  any world: World { is_clear(world, region, patterns, rows) }
}

pub spec fn has_clear_with(
  fact: Int,
  choice: Int,
  region: Region,
  patterns: [Pattern],
  rows: [Size],
) -> Bool {
  any world: World {
    is_clear(world, region, patterns, rows) and 0 <= fact < world.size and world[fact] == choice
  }
}

// Whether these are some of the wanted worlds, or none just when there aren't any.
pub spec fn is_answer(answer: Region?, start: Region, patterns: [Pattern]) -> Bool {
  match answer {
    some(found) => found.choices.size == start.choices.size and every world: World {
      if found.has(world) { is_wanted(world, start, patterns) }
    }
    none => every world: World { not is_wanted(world, start, patterns) }
  }
}

// Whether the branch is within the start, and has left out no pattern that matches in it.
spec fn Branch.is_of(self, start: Region, patterns: [Pattern]) -> Bool {
  @region.choices.size == start.choices.size
    and (every row in @rows { row < patterns.size })
    and every world: World {
      if @region.has(world) {
        start.has(world) and every row, pattern in patterns {
          if pattern.matches(world) { @rows.has(row) }
        }
      }
    }
}

pub spec fn has_open_test(pattern: Pattern, region: Region) -> Bool {
  pattern.fits(region.choices.size)
    and any condition in pattern.tests.value { region.may_fail(condition) }
}

// Whether a region has only lost worlds, and none of those that a search is looking for.
spec fn keeps_unmatched(before: Region, after: Region, patterns: [Pattern]) -> Bool {
  every world: World {
    if after.has(world) { before.has(world) } else { not is_wanted(world, before, patterns) }
  }
}

// The most regions that a search could look at, starting from one that has this many choices.
spec fn most_steps(choice_count: Int) -> Int {
  claim result >= 1

  if choice_count <= 0 { 1 } else { 1 + 2 * most_steps(choice_count - 1) }
}
