// Splits a search into *parts* that have no fact in common, such as the items of a checklist. Each
// can be searched without the others. The rows above one row mostly make the same parts as those
// above the next, so what's found is worth keeping too.

import bitset { BitSet }

import ./groups { Groups }
import ./region { Pattern, Region, Test, World }

// Some rows, the facts on which they may still fail, and the choices that each of those has left.
// Its own region and patterns have only those facts, numbered by their positions here.
pub type Part {
  pub readonly rows: List<Size>,
  pub readonly facts: List<Size>,
  choices: List<List<Size>>,
}

// The parts that a world in this region has to get past, if it's to match none of these rows.
pub fn split(region: Region, patterns: [Pattern], rows: [Size]) -> List<Part> {
  var groups = Groups.new(region.choices.size), anchored = List<(Size, Size)>()
  for row in rows {
    if not region.may_match(patterns[row]) { continue }
    anchored.push((row, join_open_facts(edit groups, patterns[row], region)))
  }

  anchored.group_by(((_, anchor)) => groups.labels[anchor]).map((label, pairs) => Part {
    rows: pairs.map(((row, _)) => row),
    facts: groups.members[label],
    choices: groups.members[label].map(fact => region.choices[fact].list()),
  })
}

// Puts the facts on which a pattern may still fail in one group, and returns one of them.
fn join_open_facts(edit groups: Groups, pattern: Pattern, region: Region) -> Size {
  var anchor: Size? = none
  for condition in pattern.tests.value {
    if not region.may_fail(condition) { continue }
    if anchor is some(fact) { groups.join(fact, condition.fact) } else { anchor = condition.fact }
  }

  anchor else never
}

pub fn Part.region(self) -> Region { Region.new(@choices.map(listed => BitSet.of(listed))) }

pub fn Part.patterns(self, patterns: [Pattern]) -> List<Pattern> {
  var positions: List<Size?> = List.filled((@facts.max() else 0) + 1, none)
  for at, fact in @facts { positions[fact] = at }

  // A test of any other fact can only pass, so it's left out.
  @rows.map(
    row => Pattern.new(
      patterns[row].tests.value.filter_map(it => it.moved_to(try try positions.get(it.fact)))
    )
  )
}

// What was found out about some parts of one list of patterns. It only keeps the latest part that
// begins with each row, since keeping them all could take memory for every pair of rows.
pub type Memo<Finding: Owned + Copy> { latest: Map<Size?, (Part, Finding)> = Map() }

pub fn Memo.new() -> Memo<Finding> { Memo {} }

// What's known about this part, which `find` is only called for if it isn't kept.
pub fn Memo.finding_for(edit self, wanted: Part, find: fn() -> Finding) -> Finding {
  key = wanted.rows.first()
  if @latest.get(key) is not some(kept) or kept.0 != wanted { @latest[key] = (wanted, find()) }
  @latest[key].1
}
