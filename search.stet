// A world is *clear* of some rows if it matches none of them. A search looks for the clear worlds
// in a region, and is given its rows as positions in a list of patterns. Trying the rows one at a
// time isn't enough, since several can cover between them what none covers alone.
//
// This is the satisfiability problem, so no method is quick on every input. We use backtracking
// with unit propagation (DPLL), and try a greedy guess before each branch, which is enough for most
// rule tables.

import ./region { Pattern, Region, Test, World }

// A region that's still to be searched, and the rows that may match in it.
type Branch { region: Region, rows: List<Size> }

// Returns some of the clear worlds, or none if there aren't any.
pub fn find_clear(start: Region, patterns: [Pattern], rows: [Size]) -> Region? {
  proved require start.fits_rows(patterns, rows)
  claim never panics
  claim terminates
  claim is_answer(result, start, patterns, rows)

  // Most searches end at their first guess, and needn't keep track of branches.
  var region = copy start
  if propagate(edit region, patterns, rows) is not none { return none }

  var guess = copy region
  if dodge(edit guess, patterns, rows) is none { guess } else { backtrack(region, patterns, rows) }
}

fn backtrack(start: Region, patterns: [Pattern], rows: [Size]) -> Region? {
  proved require start.fits_rows(patterns, rows)
  claim never panics
  claim terminates
  claim is_answer(result, start, patterns, rows)

  var pending: List<Branch> = [Branch { region: start, rows }]

  // How often each row has been in the way. Branching on those first keeps the search from meeting
  // the same dead end under every combination of facts that have nothing to do with it.
  var trouble = List.filled(patterns.size, 1.0)

  while pending.pop() is some(popped) {
    decreases pending.sum(branch => most_steps(branch.region.choice_count()))
    invariant every branch in pending { branch.is_of(start, patterns, rows) }
    invariant every world: World {
      if is_clear(world, start, patterns, rows) {
        any branch in pending { branch.region.has(world) }
      }
    }

    spec popped_count = popped.region.choice_count()
    left = rows_that_may_match(popped.region, patterns, popped.rows)
    proof branch_has_all(popped, left, start, patterns, rows)

    var region = popped.region
    if propagate(edit region, patterns, left) is some(covering) {
      trouble[covering] += 1.0
      continue
    }

    var guess = copy region
    blocking = dodge(edit guess, patterns, left) else return guess
    trouble[blocking] += 1.0

    condition = test_to_branch_on(region, patterns, left, trouble)
    var passing = copy region
    passing.keep_passing(condition)
    region.keep_failing(condition)
    proof branches_take_fewer_steps(passing.choice_count(), region.choice_count(), popped_count)
    prove Branch { region: passing, rows: left }.is_of(start, patterns, rows)
    prove Branch { region, rows: left }.is_of(start, patterns, rows)
    pending.push(Branch { region: passing, rows: left })
    pending.push(Branch { region, rows: left })
  }

  none
}

// Leaves out the rows that can't match here, which a search needn't consider.
pub fn rows_that_may_match(region: Region, patterns: [Pattern], rows: [Size]) -> List<Size> {
  proved require region.fits_rows(patterns, rows)
  claim every row in result { rows.has(row) }
  claim every row in rows {
    if region.may_match(patterns[row]) { result.has(row) }
  }

  claim every world: World {
    every row in rows {
      if region.has(world) and patterns[row].matches(world) { result.has(row) }
    }
  }

  claim never panics
  claim terminates

  rows.filter(row => region.may_match(patterns[row]))
}

// For a search of a whole list of patterns.
pub fn every_row(patterns: [Pattern]) -> List<Size> {
  claim every row: Size { result.has(row) == (row < patterns.size) }
  claim never panics
  claim terminates

  List.filled_by(patterns.size, row => row)
}

// Where a row has only one test that can still fail, drops the worlds that pass it, until there are
// no more such rows. If it comes to a row that matches all that's left, it returns that row.
pub fn propagate(edit region: Region, patterns: [Pattern], rows: [Size]) -> Size? {
  proved require region.fits_rows(patterns, rows)
  claim region.choices.size == old region.choices.size
  claim if result is some(row) { row < patterns.size }
  claim region.choice_count() <= (old region).choice_count()
  claim keeps_clear(old region, region, patterns, rows)
  claim if result is not none {
    every world: World { not is_clear(world, old region, patterns, rows) }
  }

  claim if result is none { are_open(rows, region, patterns) }

  // The passes go down and up in turn, so that a chain of rows is soon followed either way.
  var has_narrowed = true, is_upward = false
  while has_narrowed {
    decreases region.choice_count() + Int(has_narrowed)
    invariant region.choice_count() <= (old region).choice_count()

    // Only worlds that match some row are ever dropped.
    invariant keeps_clear(old region, region, patterns, rows)
    invariant region.choices.size == old region.choices.size
    invariant has_narrowed or are_open(rows, region, patterns)

    spec count_before = region.choice_count()
    has_narrowed = false
    for step in 0..rows.size {
      invariant region.choice_count() + Int(has_narrowed) <= count_before
      invariant has_narrowed or every done, row in rows {
        is_done = if is_upward { done >= rows.size - step } else { done < step }
        if is_done and region.may_match(patterns[row]) { has_open_test(patterns[row], region) }
      }

      row = rows[if is_upward { rows.size - 1 - step } else { step }]
      pattern = patterns[row]
      if not region.may_match(pattern) { continue }
      tests = pattern.tests.value
      open = tests.find_where(condition => region.may_fail(condition)) else return row
      if tests[open + 1..].any(condition => region.may_fail(condition)) { continue }
      prove region.may_pass(tests[open])
      region.keep_failing(tests[open])
      has_narrowed = true
    }

    is_upward = not is_upward
  }

  none
}

// Makes each row fail at the first test that can, with no thought for those that follow. It returns
// one that can no longer fail, or none if it has dodged them all.
pub fn dodge(edit region: Region, patterns: [Pattern], rows: [Size]) -> Size? {
  proved require region.fits_rows(patterns, rows)
  claim region.choices.size == old region.choices.size
  claim if result is some(row) { row < patterns.size }
  claim every world: World {
    if result is none and region.has(world) { is_clear(world, old region, patterns, rows) }
  }

  claim if result is not none {
    any row in rows { (old region).may_match(patterns[row]) }
  }

  for row in rows {
    pattern = patterns[row]
    if not region.may_match(pattern) { continue }
    open = pattern.tests.value.first_where(condition => region.may_fail(condition)) else return row
    region.keep_failing(open)
  }

  none
}

// Returns a test that may pass and may fail, from the row that has given the most trouble for the
// number of such tests that it has.
fn test_to_branch_on(region: Region, patterns: [Pattern], rows: [Size], trouble: [F64]) -> Test {
  proved require region.fits_rows(patterns, rows) and trouble.size == patterns.size
  proved require any row in rows {
    region.may_match(patterns[row]) and has_open_test(patterns[row], region)
  }

  claim result.fact < region.choices.size and region.may_pass(result) and region.may_fail(result)

  var best: Size? = none, best_urgency = 0.0
  for at, row in rows {
    invariant if best is some(chosen) {
      chosen < patterns.size
        and has_open_test(patterns[chosen], region)
        and region.may_match(patterns[chosen])
    }

    invariant best is not none or every earlier in rows[..at] {
      not (region.may_match(patterns[earlier]) and has_open_test(patterns[earlier], region))
    }

    if not region.may_match(patterns[row]) { continue }
    tests = patterns[row].tests.value
    if not tests.any(condition => region.may_fail(condition)) { continue }
    urgency = trouble[row] / F64(tests.count(condition => region.may_fail(condition)))
    if best is none or urgency > best_urgency { (best, best_urgency) = (row, urgency) }
  }

  narrowest_open_test(patterns[best else never], region)
}

// Of the tests that may fail, the one whose fact has the fewest choices left. Going through two
// services is quicker than going through thousands of postcodes.
fn narrowest_open_test(pattern: Pattern, region: Region) -> Test {
  proved require has_open_test(pattern, region) and region.may_match(pattern)
  claim result.fact < region.choices.size and region.may_pass(result) and region.may_fail(result)

  open = pattern.tests.value.filter(condition => region.may_fail(condition))
  prove open.size > 0
  prove every condition in open {
    condition.fact < region.choices.size
      and region.may_pass(condition)
      and region.may_fail(condition)
  }

  open[open.find_min_by(condition => region.choices[condition.fact].count()) else never]
}

proof fn branch_has_all(
  branch: Branch,
  left: [Size],
  start: Region,
  patterns: [Pattern],
  rows: [Size],
) {
  require start.fits_rows(patterns, rows), branch.is_of(start, patterns, rows)
  require every row in left { branch.rows.has(row) }
  require every row in branch.rows {
    if branch.region.may_match(patterns[row]) { left.has(row) }
  }

  claim branch.region.fits_rows(patterns, left)
  claim every world: World {
    every row in rows {
      if branch.region.has(world) and patterns[row].matches(world) { left.has(row) }
    }
  }

  claim every world: World {
    is_clear(world, branch.region, patterns, left)
      == (branch.region.has(world) and is_clear(world, start, patterns, rows))
  }
}

proof fn branches_take_fewer_steps(one: Int, other: Int, whole: Int) {
  require 0 <= one < whole, 0 <= other < whole
  claim most_steps(one) + most_steps(other) < most_steps(whole)
  decreases whole

  if one > 0 and other > 0 { branches_take_fewer_steps(one - 1, other - 1, whole - 1) }
}

// The claims are written in terms of these definitions, which are never compiled.

pub spec fn is_clear(world: [Size], region: Region, patterns: [Pattern], rows: [Size]) -> Bool {
  region.has(world)
    and every row in rows { row < patterns.size and not patterns[row].matches(world) }
}

pub spec fn has_clear(region: Region, patterns: [Pattern], rows: [Size]) -> Bool {
  any world: World { is_clear(world, region, patterns, rows) }
}

pub spec fn has_clear_with(
  fact: Int,
  choice: Int,
  region: Region,
  patterns: [Pattern],
  rows: [Size],
) -> Bool {
  any world: World {
    is_clear(world, region, patterns, rows) and 0 <= fact < world.size and world[fact] == choice
  }
}

// Whether these are some of the clear worlds, or none just when there aren't any.
pub spec fn is_answer(answer: Region?, start: Region, patterns: [Pattern], rows: [Size]) -> Bool {
  match answer {
    some(found) => found.choices.size == start.choices.size and every world: World {
      if found.has(world) { is_clear(world, start, patterns, rows) }
    }
    none => every world: World { not is_clear(world, start, patterns, rows) }
  }
}

// Whether the branch is within the start, and has left out no row that matches in it.
spec fn Branch.is_of(self, start: Region, patterns: [Pattern], rows: [Size]) -> Bool {
  @region.choices.size == start.choices.size
    and start.fits_rows(patterns, rows)
    and (every row in @rows { rows.has(row) })
    and every world: World {
      if @region.has(world) {
        start.has(world) and every row in rows {
          if patterns[row].matches(world) { @rows.has(row) }
        }
      }
    }
}

// Whether each of these rows can still fail somewhere in the region.
pub spec fn are_open(rows: [Size], region: Region, patterns: [Pattern]) -> Bool {
  region.fits_rows(patterns, rows) and every row in rows {
    if region.may_match(patterns[row]) { has_open_test(patterns[row], region) }
  }
}

pub spec fn has_open_test(pattern: Pattern, region: Region) -> Bool {
  pattern.fits(region.choices.size)
    and any condition in pattern.tests.value { region.may_fail(condition) }
}

// Whether a region has only lost worlds, and none of those that are clear.
spec fn keeps_clear(before: Region, after: Region, patterns: [Pattern], rows: [Size]) -> Bool {
  every world: World {
    if after.has(world) { before.has(world) } else { not is_clear(world, before, patterns, rows) }
  }
}

// The most regions that a search could look at, starting from one that has this many choices.
spec fn most_steps(choice_count: Int) -> Int {
  claim result >= 1

  if choice_count <= 0 { 1 } else { 1 + 2 * most_steps(choice_count - 1) }
}
