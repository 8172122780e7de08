// Splits a search into *parts* that have no fact in common, such as the items of a checklist. Each
// can be searched without the others. The rows above one row mostly make the same parts as those
// above the next, so what's found is worth keeping too.

import bitset { BitSet }

import ./groups { Groups }
import ./region { Pattern, Region, Test, World, is_inhabited }
import ./search { are_open, has_open_test, is_clear }

part proofs/parts

// Some rows, the facts on which they may still fail, and the choices that each of those has left.
// Its own region and patterns have only those facts, numbered by their positions here.
pub type Part {
  pub readonly rows: List<Size>,
  pub readonly facts: List<Size>,
  choices: List<List<Size>>,
}
  claim @facts.all_distinct(fact => fact) and every fact in @facts { fact < 1 << 48 }
  claim @choices.size == @facts.size and every listed in @choices { listed.size > 0 }

// The parts of these rows. A world in this region is clear just when it's clear of each part.
pub fn split(region: Region, patterns: [Pattern], rows: [Size]) -> List<Part> {
  proved require are_open(rows, region, patterns)
  claim is_split(result, region, patterns, rows)
  claim never panics

  (groups, rows_by_label) = group_rows(region, patterns, rows)
  var found = List<Part>()
  spec var labels: List<Size> = []
  for label, grouped in rows_by_label {
    invariant labels.size == found.size and every j, each in labels {
      each < label and every i in 0..j { labels[i] < each }
    }

    // Each part is made from one label's rows and facts, so no two have a fact in common.
    invariant every at, each in found {
      each.rows == rows_by_label[labels[at]]
        and each.facts == groups.members[labels[at]]
        and each.has_choices_of(region)
    }

    if grouped.is_empty() { continue }
    found.push(Part.new(grouped, groups.members[label], region))
    spec labels += [label]
  }

  proof groups_are_parts(found, labels, groups, rows_by_label, region, patterns, rows)
  found
}

// Groups the facts so that no row may fail in two groups, and lists the rows of each.
fn group_rows(region: Region, patterns: [Pattern], rows: [Size]) -> (Groups, List<List<Size>>) {
  proved require are_open(rows, region, patterns)
  claim is_grouping(result.0, result.1, region, patterns, rows)
  claim never panics

  var groups = Groups.new(region.choices.size), anchored = List<(Size, Size)>()
  for at, row in rows {
    invariant every pair in anchored {
      rows.has(pair.0) and is_anchor(pair.1, patterns[pair.0], groups, region)
    }

    invariant every done in rows[..at] {
      if region.may_match(patterns[done]) {
        any pair in anchored { pair.0 == done }
      }
    }

    if not region.may_match(patterns[row]) { continue }
    anchored.push((row, join_open_facts(edit groups, patterns[row], region)))
  }

  var rows_by_label = List.filled(groups.labels.size, List<Size>())
  for at, pair in anchored {
    invariant every label, grouped in rows_by_label {
      every each in grouped {
        rows.has(each) and is_in_group(patterns[each], label, groups, region)
      }
    }

    invariant every done in anchored[..at] { rows_by_label[groups.labels[done.1]].has(done.0) }

    (row, anchor) = pair
    rows_by_label[groups.labels[anchor]].push(row)
  }

  (groups, rows_by_label)
}

// Puts the facts on which a pattern may still fail in one group, and returns one of them.
fn join_open_facts(edit groups: Groups, pattern: Pattern, region: Region) -> Size {
  proved require groups.labels.size == region.choices.size and has_open_test(pattern, region)
  claim groups.keeps_together(old groups) and is_anchor(result, pattern, groups, region)
  claim never panics

  var anchor: Size? = none
  for at, condition in pattern.tests.value {
    invariant if anchor is some(fact) { fact < groups.labels.size }
    invariant every i in 0..at {
      if region.may_fail(pattern.tests[i]) {
        anchor is some(fact) and groups.labels[pattern.tests[i].fact] == groups.labels[fact]
      }
    }

    if not region.may_fail(condition) { continue }
    if anchor is some(fact) { groups.join(fact, condition.fact) } else { anchor = condition.fact }
  }

  anchor else never
}

fn Part.new(rows: [Size], facts: [Size], region: Region) -> Part {
  proved require facts.all_distinct(fact => fact)
    and every fact in facts { fact < region.choices.size }
  claim result.rows == rows and result.facts == facts and result.has_choices_of(region)
  claim never panics

  Part { rows, facts, choices: facts.map(fact => region.choices[fact].list()) }
}

// The part as a search of its own: a region and patterns that have only its facts.
pub fn Part.alone(self, patterns: [Pattern]) -> (Region, List<Pattern>) {
  proved require every row in @rows { row < patterns.size }
  claim result.0.choices.size == @facts.size and result.0.fits(result.1)
  claim every way: World {
    is_clear(way, result.0, result.1, search.every_row(result.1)) == @is_way(way, patterns)
  }

  claim never panics

  var positions: List<Size?> = List.filled((@facts.max() else 0) + 1, none)
  for at, fact in @facts {
    invariant every each in @facts { each < positions.size }
    invariant every i in 0..at { positions[@facts[i]] == i }
    invariant every each, position in positions {
      if position is some(i) { i < at and @facts[i] == each }
    }

    positions[fact] = at
  }

  region = Region.new(@choices.map(listed => set_of(listed)))
  own = @rows.map(row => @renumbered(patterns[row], positions))
  (region, own)
}

fn set_of(listed: [Size]) -> BitSet {
  proved require listed.size > 0
  claim is_inhabited(result) and every choice: Size { result.has(choice) == listed.has(choice) }

  set = BitSet.of(listed)
  prove set.has(listed[0])  // An importer's proof needs this.
  set
}

// A test of any other fact can only pass, so it's left out.
fn Part.renumbered(self, pattern: Pattern, positions: [Size?]) -> Pattern {
  proved require every at, fact in @facts { fact < positions.size and positions[fact] == at }
  proved require every fact, position in positions {
    if position is some(at) { at < @facts.size and @facts[at] == fact }
  }

  claim result.fits(@facts.size)
  claim every way: World {
    if way.size == @facts.size { result.matches(way) == not @fails(pattern, way) }
  }

  claim never panics

  var tests = List<Test>()
  for condition in pattern.tests.value {
    if positions.get(condition.fact) is some(some(at)) { tests.push(condition.moved_to(at)) }
  }

  Pattern.new(tests)
}

// What was found out about some parts of one list of patterns. It only keeps the latest part that
// begins with each row, since keeping them all could take memory for every pair of rows.
pub type Memo<Finding: Owned + Copy> { pub readonly latest: Map<Size?, (Part, Finding)> = Map() }

pub fn Memo.new() -> Memo<Finding> { Memo {} }

// What's known about this part. `find` is only called if that isn't kept.
pub inline fn Memo.finding_for(edit self, wanted: Part, find: fn() -> Finding) -> Finding {
  key = wanted.rows.first()
  if @latest.get(key) is some((kept, finding)) and kept == wanted { return finding }

  found = find()
  @latest[key] = (wanted, found)
  found
}

// The claims are written in terms of these definitions, which are never compiled.

// The parts have no fact in common, and between them have each row that may match.
pub spec fn is_split(list: [Part], region: Region, patterns: [Pattern], rows: [Size]) -> Bool {
  region.fits_rows(patterns, rows)
    and (every each in list { each.is_in(region, patterns, rows) })
    and (every j in 0..list.size {
      every i in 0..j {
        every fact in list[i].facts { not list[j].facts.has(fact) }
      }
    })
    and every row in rows {
      if region.may_match(patterns[row]) {
        any each in list { each.rows.has(row) }
      }
    }
}

// Whether its rows are among these, and can only fail on its facts.
spec fn Part.is_in(self, region: Region, patterns: [Pattern], rows: [Size]) -> Bool {
  region.fits_rows(patterns, rows) and @has_choices_of(region) and every row in @rows {
    rows.has(row) and every condition in patterns[row].tests.value {
      if region.may_fail(condition) { @facts.has(condition.fact) }
    }
  }
}

spec fn Part.has_choices_of(self, region: Region) -> Bool {
  every at, fact in @facts {
    fact < region.choices.size
      and every choice: Size { @choices[at].has(choice) == region.choices[fact].has(choice) }
  }
}

// A *way* of a part is a choice for each of its facts that's clear of its rows.
pub spec fn Part.is_way(self, way: [Size], patterns: [Pattern]) -> Bool {
  way.size == @facts.size
    and (every at, listed in @choices { listed.has(way[at]) })
    and every row in @rows { row < patterns.size and @fails(patterns[row], way) }
}

pub spec fn Part.has_way(self, patterns: [Pattern]) -> Bool {
  opaque

  any way: World { @is_way(way, patterns) }
}

// Whether there's a way in which the fact at this position has this choice.
pub spec fn Part.has_way_with(self, at: Int, choice: Int, patterns: [Pattern]) -> Bool {
  opaque

  any way: World {
    @is_way(way, patterns) and 0 <= at < way.size and way[at] == choice
  }
}

spec fn Part.fails(self, pattern: Pattern, way: [Size]) -> Bool {
  any condition in pattern.tests.value { @fails_test(condition, way) }
}

spec fn Part.fails_test(self, condition: Test, way: [Size]) -> Bool {
  any at, fact in @facts {
    fact == condition.fact and at < way.size and not condition.choices.has(way[at])
  }
}

// Whether the fact is either none of this part's, or has this choice in one of its ways.
pub spec fn Part.allows(self, fact: Int, choice: Int, patterns: [Pattern]) -> Bool {
  every at, each in @facts {
    if each == fact { @has_way_with(at, choice, patterns) }
  }
}
