// The full search, for when a guess isn't enough. This is the satisfiability problem, so no method
// is quick on every input. We use backtracking with unit propagation (DPLL), and guess again in
// each branch.

part of search

// A region that's still to be searched, and the rows that may match in it.
type Branch { region: Region, rows: List<Size> }

fn backtrack(start: Region, patterns: [Pattern], rows: [Size]) -> Region? {
  proved require start.fits_rows(patterns, rows)
  claim never panics
  claim terminates
  claim is_answer(result, start, patterns, rows)

  var pending: List<Branch> = [Branch { region: start, rows }]

  // How often each row has been in the way. Branching on those first keeps the search from meeting
  // the same dead end under every combination of facts that have nothing to do with it.
  var trouble = List.filled(patterns.size, 1.0)

  while pending.pop() is some(popped) {
    decreases pending.sum(branch => most_steps(branch.region.choice_count()))
    invariant every branch in pending { branch.is_of(start, patterns, rows) }
    invariant every world: World {
      if is_clear(world, start, patterns, rows) {
        any branch in pending { branch.region.has(world) }
      }
    }

    spec popped_count = popped.region.choice_count()
    left = rows_that_may_match(popped.region, patterns, popped.rows)
    proof branch_has_all(popped, left, start, patterns, rows)

    var region = popped.region
    match guess(edit region, patterns, left) {
      :clear(found) => return found
      :covered(row) => {
        trouble[row] += 1.0
        continue
      }
      :failed(row) => trouble[row] += 1.0
    }

    condition = test_to_branch_on(region, patterns, left, trouble)
    var passing = copy region
    passing.keep_passing(condition)
    region.keep_failing(condition)
    proof branches_take_fewer_steps(passing.choice_count(), region.choice_count(), popped_count)
    prove Branch { region: passing, rows: left }.is_of(start, patterns, rows)
    prove Branch { region, rows: left }.is_of(start, patterns, rows)
    pending.push(Branch { region: passing, rows: left })
    pending.push(Branch { region, rows: left })
  }

  none
}

// Returns a test that may pass and may fail, from the row that has given the most trouble for the
// number of such tests that it has.
fn test_to_branch_on(region: Region, patterns: [Pattern], rows: [Size], trouble: [F64]) -> Test {
  proved require region.fits_rows(patterns, rows) and trouble.size == patterns.size
  proved require any row in rows {
    region.may_match(patterns[row]) and has_open_test(patterns[row], region)
  }

  claim result.fact < region.choices.size and region.may_pass(result) and region.may_fail(result)

  var best: Size? = none, best_urgency = 0.0
  for at, row in rows {
    invariant if best is some(chosen) {
      chosen < patterns.size
        and has_open_test(patterns[chosen], region)
        and region.may_match(patterns[chosen])
    }

    invariant best is not none or every earlier in rows[..at] {
      not (region.may_match(patterns[earlier]) and has_open_test(patterns[earlier], region))
    }

    if not region.may_match(patterns[row]) { continue }
    tests = patterns[row].tests.value
    if not tests.any(condition => region.may_fail(condition)) { continue }
    urgency = trouble[row] / F64(tests.count(condition => region.may_fail(condition)))
    if best is none or urgency > best_urgency { (best, best_urgency) = (row, urgency) }
  }

  narrowest_open_test(patterns[best else never], region)
}

// Of the tests that may fail, the one whose fact has the fewest choices left. Going through two
// services is quicker than going through thousands of postcodes.
fn narrowest_open_test(pattern: Pattern, region: Region) -> Test {
  proved require has_open_test(pattern, region) and region.may_match(pattern)
  claim result.fact < region.choices.size and region.may_pass(result) and region.may_fail(result)

  open = pattern.tests.value.filter(condition => region.may_fail(condition))
  prove open.size > 0
  prove every condition in open {
    condition.fact < region.choices.size
      and region.may_pass(condition)
      and region.may_fail(condition)
  }

  open[open.find_min_by(condition => region.choices[condition.fact].count()) else never]
}

proof fn branch_has_all(
  branch: Branch,
  left: [Size],
  start: Region,
  patterns: [Pattern],
  rows: [Size],
) {
  require start.fits_rows(patterns, rows), branch.is_of(start, patterns, rows)
  require every row in left { branch.rows.has(row) }
  require every row in branch.rows {
    if branch.region.may_match(patterns[row]) { left.has(row) }
  }

  claim branch.region.fits_rows(patterns, left)
  claim every world: World {
    every row in rows {
      if branch.region.has(world) and patterns[row].matches(world) { left.has(row) }
    }
  }

  claim every world: World {
    is_clear(world, branch.region, patterns, left)
      == (branch.region.has(world) and is_clear(world, start, patterns, rows))
  }
}

proof fn branches_take_fewer_steps(one: Int, other: Int, whole: Int) {
  require 0 <= one < whole, 0 <= other < whole
  claim most_steps(one) + most_steps(other) < most_steps(whole)
  decreases whole

  if one > 0 and other > 0 { branches_take_fewer_steps(one - 1, other - 1, whole - 1) }
}

// The claims are written in terms of these definitions, which are never compiled.

// Whether the branch is within the start, and has left out no row that matches in it.
spec fn Branch.is_of(self, start: Region, patterns: [Pattern], rows: [Size]) -> Bool {
  @region.choices.size == start.choices.size
    and start.fits_rows(patterns, rows)
    and (every row in @rows { rows.has(row) })
    and every world: World {
      if @region.has(world) {
        start.has(world) and every row in rows {
          if patterns[row].matches(world) { @rows.has(row) }
        }
      }
    }
}

// The most regions that a search could look at, starting from one that has this many choices.
spec fn most_steps(choice_count: Int) -> Int {
  claim result >= 1

  if choice_count <= 0 { 1 } else { 1 + 2 * most_steps(choice_count - 1) }
}
