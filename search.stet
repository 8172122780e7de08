// A world is *clear* of some rows if it matches none of them. A search looks for the clear worlds
// in a region, and is given its rows as positions in a list of patterns. Trying the rows one at a
// time isn't enough, since several can cover between them what none covers alone.
//
// Which entry to use:
// - `any_clear` says whether there's a clear world.
// - `any_clear_with_memo` says the same, and is quicker when asked often about the same patterns.
// - `clear_choices` says which choices the clear worlds have, once it's known that there are some.
// - `propagate` cheaply drops some of the worlds that aren't clear, to spare later searches.
//
// The first three split the rows into parts that share no fact, and search each with `find_clear`.

import bitset { BitSet }

import ./parts { Memo, Part }
import ./region { Pattern, Region, Test, World }

part search/backtracking, search/choices

pub fn any_clear(region: Region, patterns: [Pattern], rows: [Size]) -> Bool {
  proved require region.fits_rows(patterns, rows)
  claim result == has_clear(region, patterns, rows)
  claim never panics

  left = parts_to_search(region, patterns, rows) else return false
  left.all(each => any_way(each, patterns))
}

pub fn any_clear_with_memo(
  take region: Region,
  patterns: [Pattern],
  rows: [Size],
  edit memo: Memo<Bool>,
) -> Bool {
  proved require region.fits_rows(patterns, rows) and knows_ways(memo, patterns)
  claim result == has_clear(old region, patterns, rows)
  claim knows_ways(memo, patterns)
  claim never panics

  left = parts_to_search(region, patterns, rows) else return false
  for at, each in left {
    invariant every done in 0..at { left[done].has_way(patterns) }

    if not memo.finding_for(each, () => any_way(each, patterns)) { return false }
  }

  true
}

// The parts that must each have a way, if any world is to be clear. It's empty if a guess finds a
// clear world, and none if a guess shows that there isn't one.
fn parts_to_search(take region: Region, patterns: [Pattern], rows: [Size]) -> List<Part>? {
  proved require region.fits_rows(patterns, rows)
  claim has_clear(old region, patterns, rows)
    == (result is some(left) and every each in left { each.has_way(patterns) })
  claim if result is some(left) {
    every each in left {
      every row in each.rows { row < patterns.size }
    }
  }

  claim never panics

  match guess(edit region, patterns, rows) {
    :clear(found) => {
      prove is_clear(found.sample(), old region, patterns, rows)
      some([])
    }
    :covered(_) => none
    :failed(_) => {
      split = parts.split(region, patterns, rows)
      proof parts.parts_decide(split, region, patterns, rows)
      split
    }
  }
}

fn any_way(each: Part, patterns: [Pattern]) -> Bool {
  proved require every row in each.rows { row < patterns.size }
  claim result == each.has_way(patterns)
  claim never panics

  (region, own) = each.alone(patterns)
  found = find_clear(region, own, every_row(own)) else return false
  prove each.is_way(found.sample(), patterns)
  true
}

// Returns some of the clear worlds, or none if there aren't any.
fn find_clear(take region: Region, patterns: [Pattern], rows: [Size]) -> Region? {
  proved require region.fits_rows(patterns, rows)
  claim never panics
  claim terminates
  claim is_answer(result, old region, patterns, rows)

  // Most searches end at their first guess, and needn't keep track of branches.
  match guess(edit region, patterns, rows) {
    :clear(found) => found
    :covered(_) => none
    :failed(_) => backtrack(region, patterns, rows)
  }
}

type Guess =
  | clear(Region)       // All of these worlds are clear.
  | covered(row: Size)  // No world is clear, since this row matches all that the others leave.
  | failed(row: Size)   // The guess ran into this row, so it takes a search to tell.

// Propagates, and then tries to dodge every row, which is enough for most rule tables. The region
// is left as it was after propagating, for a search to go on from.
fn guess(edit region: Region, patterns: [Pattern], rows: [Size]) -> Guess {
  proved require region.fits_rows(patterns, rows)
  claim region.choices.size == old region.choices.size
  claim region.choice_count() <= (old region).choice_count()
  claim keeps_clear(old region, region, patterns, rows)
  claim match result {
    :clear(found) => is_answer(found, old region, patterns, rows)
    :covered(row) => row < patterns.size and is_answer(none, old region, patterns, rows)
    :failed(row) => row < patterns.size
      and are_open(rows, region, patterns)
      and any other in rows { region.may_match(patterns[other]) }
  }

  if propagate(edit region, patterns, rows) is some(row) { return :covered(row) }

  var dodged = copy region
  if dodge(edit dodged, patterns, rows) is some(row) { :failed(row) } else { :clear(dodged) }
}

// Where a row has only one test that can still fail, drops the worlds that pass it, until there are
// no more such rows. If it comes to a row that matches all that's left, it returns that row.
pub fn propagate(edit region: Region, patterns: [Pattern], rows: [Size]) -> Size? {
  proved require region.fits_rows(patterns, rows)
  claim region.choices.size == old region.choices.size
  claim if result is some(row) { row < patterns.size }
  claim region.choice_count() <= (old region).choice_count()
  claim keeps_clear(old region, region, patterns, rows)
  claim if result is not none {
    every world: World { not is_clear(world, old region, patterns, rows) }
  }

  claim if result is none { are_open(rows, region, patterns) }

  // The passes go down and up in turn, so that a chain of rows is soon followed either way.
  var has_narrowed = true, is_upward = false
  while has_narrowed {
    decreases region.choice_count() + Int(has_narrowed)

    // Only worlds that match some row are ever dropped.
    invariant keeps_clear(old region, region, patterns, rows)

    spec count_before = region.choice_count()
    has_narrowed = false
    for step in 0..rows.size {
      invariant region.choice_count() + Int(has_narrowed) <= count_before
      invariant has_narrowed or every done, row in rows {
        is_done = if is_upward { done >= rows.size - step } else { done < step }
        if is_done and region.may_match(patterns[row]) { has_open_test(patterns[row], region) }
      }

      row = rows[if is_upward { rows.size - 1 - step } else { step }]
      match effect_of(patterns[row], region) {
        :covers => return row
        :forces(at) => {
          region.keep_failing(patterns[row].tests[at])
          has_narrowed = true
        }
        :nothing => {}
      }
    }

    is_upward = not is_upward
  }

  none
}

// What one row, by itself, says about the clear worlds of a region.
type Effect =
  | covers        // It matches every world.
  | forces(Size)  // The test at this position is the only one that can fail, so it has to.
  | nothing       // It can't match, or it has several tests that can fail.

// Hard searches spend most of their time here, so it takes just one pass over the tests.
fn effect_of(pattern: Pattern, region: Region) -> Effect {
  proved require pattern.fits(region.choices.size)
  claim match result {
    :covers => every condition in pattern.tests.value { not region.may_fail(condition) }
    :forces(open) => open < pattern.tests.size
      and region.may_pass(pattern.tests[open])
      and every at, condition in pattern.tests.value { region.may_fail(condition) == (at == open) }
    :nothing => not region.may_match(pattern) or has_open_test(pattern, region)
  }

  var open: Size? = none
  for at, condition in pattern.tests.value {
    invariant if open is some(i) { i < at and region.may_pass(pattern.tests[i]) }
    invariant every i in 0..at { region.may_fail(pattern.tests[i]) == (open == i) }

    if not region.may_pass(condition) { return :nothing }
    if not region.may_fail(condition) { continue }
    if open is not none { return :nothing }
    open = at
  }

  if open is some(at) { :forces(at) } else { :covers }
}

// Makes each row fail at the first test that can, with no thought for those that follow. It returns
// one that can no longer fail, or none if it has dodged them all.
fn dodge(edit region: Region, patterns: [Pattern], rows: [Size]) -> Size? {
  proved require region.fits_rows(patterns, rows)
  claim region.choices.size == old region.choices.size
  claim if result is some(row) { row < patterns.size }
  claim every world: World {
    if result is none and region.has(world) { is_clear(world, old region, patterns, rows) }
  }

  claim if result is not none {
    any row in rows { (old region).may_match(patterns[row]) }
  }

  for row in rows {
    pattern = patterns[row]
    if not region.may_match(pattern) { continue }
    open = pattern.tests.value.first_where(condition => region.may_fail(condition)) else return row
    region.keep_failing(open)
  }

  none
}

// Leaves out the rows that can't match here, which a search needn't consider.
pub fn rows_that_may_match(region: Region, patterns: [Pattern], rows: [Size]) -> List<Size> {
  proved require region.fits_rows(patterns, rows)
  claim every row in result { rows.has(row) }
  claim every row in rows {
    if region.may_match(patterns[row]) { result.has(row) }
  }

  claim every world: World {
    every row in rows {
      if region.has(world) and patterns[row].matches(world) { result.has(row) }
    }
  }

  claim never panics
  claim terminates

  rows.filter(row => region.may_match(patterns[row]))
}

// For a search of a whole list of patterns.
pub fn every_row(patterns: [Pattern]) -> List<Size> {
  claim every row: Size { result.has(row) == (row < patterns.size) }
  claim never panics
  claim terminates

  List.filled_by(patterns.size, row => row)
}

// The claims are written in terms of these definitions, which are never compiled.

pub spec fn is_clear(world: [Size], region: Region, patterns: [Pattern], rows: [Size]) -> Bool {
  region.has(world)
    and every row in rows { row < patterns.size and not patterns[row].matches(world) }
}

pub spec fn has_clear(region: Region, patterns: [Pattern], rows: [Size]) -> Bool {
  any world: World { is_clear(world, region, patterns, rows) }
}

pub spec fn has_clear_with(
  fact: Int,
  choice: Int,
  region: Region,
  patterns: [Pattern],
  rows: [Size],
) -> Bool {
  any world: World {
    is_clear(world, region, patterns, rows) and 0 <= fact < world.size and world[fact] == choice
  }
}

// Whether the memo is right about which parts have a way.
pub spec fn knows_ways(memo: Memo<Bool>, patterns: [Pattern]) -> Bool {
  every _, kept in memo.latest { kept.1 == kept.0.has_way(patterns) }
}

// Whether these are some of the clear worlds, or none just when there aren't any.
spec fn is_answer(answer: Region?, start: Region, patterns: [Pattern], rows: [Size]) -> Bool {
  match answer {
    some(found) => found.choices.size == start.choices.size and every world: World {
      if found.has(world) { is_clear(world, start, patterns, rows) }
    }
    none => every world: World { not is_clear(world, start, patterns, rows) }
  }
}

// Whether each of these rows can still fail somewhere in the region.
pub spec fn are_open(rows: [Size], region: Region, patterns: [Pattern]) -> Bool {
  region.fits_rows(patterns, rows) and every row in rows {
    if region.may_match(patterns[row]) { has_open_test(patterns[row], region) }
  }
}

pub spec fn has_open_test(pattern: Pattern, region: Region) -> Bool {
  pattern.fits(region.choices.size)
    and any condition in pattern.tests.value { region.may_fail(condition) }
}

// Whether a region has only lost worlds, and none of those that are clear.
spec fn keeps_clear(before: Region, after: Region, patterns: [Pattern], rows: [Size]) -> Bool {
  every world: World {
    if after.has(world) { before.has(world) } else { not is_clear(world, before, patterns, rows) }
  }
}
