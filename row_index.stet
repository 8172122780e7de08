// Finds the rows that might match in a region, 64 at a time. In a lookup or a truth table a row
// overlaps very few others, so it would be a waste to compare it with each of them.

import bitset { BitSet }

import ./region { Pattern, Region, Test, World }

// It has a column for each fact, and is frozen so that copies of a table share it.
pub type RowIndex { columns: Frozen<List<Column>> }

// The rows that test a fact, and for each of its choices, those of them that accept it.
type Column { testing: BitSet = BitSet.new(), accepting: List<BitSet> = [] }

pub fn RowIndex.new(patterns: [Pattern], fact_count: Size) -> RowIndex {
  var columns = List.filled(fact_count, Column {})
  for row, pattern in patterns {
    for condition in pattern.tests.value { columns[condition.fact].add(row, condition.choices) }
  }

  RowIndex { columns: Frozen.of(columns) }
}

// Of the first `count` rows, all whose tests of these facts may pass, and perhaps some others.
pub fn RowIndex.candidates(self, count: Size, region: Region, facts: [Size]) -> List<Size> {
  var rows = BitSet.new().complement(count)
  for fact in facts {
    // With more choices than this, it's quicker for the caller to try each row.
    left = region.choices[fact]
    if left.count() <= 64 { rows.remove_all(@columns[fact].rejecting(left)) }
  }

  rows.list()
}

fn Column.add(edit self, row: Size, choices: BitSet) {
  @testing.add(row)
  for choice in choices.list() {
    @accepting.grow_to(choice + 1, BitSet.new())
    @accepting[choice].add(row)
  }
}

// The rows that test the fact, and accept none of these choices.
fn Column.rejecting(self, choices: BitSet) -> BitSet {
  var rows = copy @testing
  for choice in choices.list() {
    if choice < @accepting.size { rows.remove_all(@accepting[choice]) }
  }

  rows
}
