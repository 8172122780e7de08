// The rows above one row are often the same as those above the next, and test none of the same
// facts. Taken out as a problem of their own, they only have to be searched once.

import bitset { BitSet }

import ./region { Pattern, Region, Test, World }

// Some rows, the facts on which they may still fail, and the choices that each of those has left.
// Its own region and patterns have only those facts, numbered by their positions here.
pub type Part {
  pub readonly rows: List<Size>,
  pub readonly facts: List<Size>,
  choices: List<List<Size>>,
}

// The parts that a world in this region has to get past, if it's to match none of these rows.
pub fn split(region: Region, patterns: [Pattern], rows: [Size]) -> List<Part> {
  left = rows.filter(row => region.may_match(patterns[row]))
  if left.is_empty() { [] } else { [Part.new(region, patterns, left)] }
}

fn Part.new(region: Region, patterns: [Pattern], take rows: List<Size>) -> Part {
  var facts = List<Size>()
  for row in rows {
    for condition in patterns[row].tests.value {
      if region.may_fail(condition) { facts.push(condition.fact) }
    }
  }

  facts.sort()
  facts.dedup()
  Part { rows, facts, choices: facts.map(fact => region.choices[fact].list()) }
}

pub fn Part.region(self) -> Region { Region.new(@choices.map(listed => BitSet.of(listed))) }

pub fn Part.patterns(self, patterns: [Pattern]) -> List<Pattern> {
  @rows.map(row => Pattern.new(patterns[row].tests.value.filter_map(it => @renumbered(it))))
}

// It's none for a test of another fact, which can only pass.
fn Part.renumbered(self, condition: Test) -> Test? {
  at = @facts.partition_point(fact => fact < condition.fact)
  if @facts.get(at) == condition.fact { condition.moved_to(at) } else { none }
}

// What was found out about some parts of one list of patterns. It only keeps the latest part that
// begins with each row, since keeping them all could take memory for every pair of rows.
pub type Memo<Finding: Owned + Copy> { latest: Map<Size?, (Part, Finding)> = Map() }

pub fn Memo.new() -> Memo<Finding> { Memo {} }

// What's known about this part, which `find` is only called for if it isn't kept.
pub fn Memo.finding_for(edit self, wanted: Part, find: fn() -> Finding) -> Finding {
  key = wanted.rows.first()
  if @latest.get(key) is not some(kept) or kept.0 != wanted { @latest[key] = (wanted, find()) }
  @latest[key].1
}
