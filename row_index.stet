// Finds the rows that might match in a region, 64 at a time. In a lookup or a truth table a row
// overlaps very few others, so it would be a waste to compare it with each of them.

import bitset { BitSet }

import ./region { Pattern, Region, World }

// It has a column for each fact, and is frozen so that copies of a table share it.
pub type RowIndex { columns: Frozen<List<Column>> }

// The rows that test a fact, and for each of its choices, those of them that accept it.
type Column { testing: BitSet = BitSet.new(), accepting: List<BitSet> = [] }

pub fn RowIndex.new(patterns: [Pattern], fact_count: Size) -> RowIndex {
  proved require fact_count <= 1 << 48 and every pattern in patterns { pattern.fits(fact_count) }
  claim result.is_of(patterns, fact_count)
  claim never panics

  var columns = List.filled(fact_count, Column {})
  for row, pattern in patterns {
    invariant columns.size == fact_count and are_columns_of(columns, patterns)

    for condition in pattern.tests.value { columns[condition.fact].add(row, condition.choices) }
  }

  RowIndex { columns: Frozen.of(columns) }
}

// Of the first `count` rows, all that these facts don't rule out here, and perhaps some others.
pub fn RowIndex.candidates(self, count: Size, region: Region, facts: [Size]) -> List<Size> {
  proved require every fact in facts { fact < @fact_count() and fact < region.choices.size }
  claim every j, row in result {
    row < count and every i in 0..j { result[i] < row }
  }

  claim every row in 0..count {
    result.has(row) or any fact in facts { @rules_out(row, fact, region) }
  }

  claim never panics

  var rows = BitSet.new().complement(count)
  for fact in facts {
    invariant every row: Size {
      if rows.has(row) { row < count }
    }

    invariant every row in 0..count {
      rows.has(row) or any each in facts { @rules_out(row, each, region) }
    }

    // With more choices than this, it's quicker for the caller to try each row.
    left = region.choices[fact]
    if left.count() <= 64 { rows.remove_all(@columns[fact].rejecting(left)) }
  }

  rows.list()
}

fn Column.add(edit self, row: Size, choices: BitSet) {
  claim every each: Size {
    every choice: Size {
      if @rejects(each, choice) {
        (old self).rejects(each, choice) or (each == row and not choices.has(choice))
      }
    }
  }

  claim never panics

  listed = choices.list()
  for at, choice in listed {
    invariant every done in listed[..at] { @accepts(row, done) }

    @accepting.grow_to(choice + 1, BitSet.new())
    @accepting[choice].add(row)
  }

  @testing.add(row)
}

// The rows that test the fact, and accept none of these choices.
fn Column.rejecting(self, choices: BitSet) -> BitSet {
  claim every row: Size {
    every choice: Size {
      if result.has(row) and choices.has(choice) { @rejects(row, choice) }
    }
  }

  claim never panics

  var rows = copy @testing
  listed = choices.list()
  for at, choice in listed {
    invariant every row: Size {
      if rows.has(row) {
        @testing.has(row) and every done in listed[..at] { not @accepts(row, done) }
      }
    }

    if choice < @accepting.size { rows.remove_all(@accepting[choice]) }
  }

  rows
}

// A row that a fact rules out fails its test of that fact, in every world of the region.
pub proof fn RowIndex.ruled_out_fails(self, region: Region, patterns: [Pattern], fact_count: Int) {
  require @is_of(patterns, fact_count), patterns.size <= 1 << 48
  claim @fact_count() == fact_count
  claim every row, pattern in patterns {
    every fact: Size {
      every world: World {
        if @rules_out(row, fact, region) and region.has(world) {
          fact < world.size and pattern.rejects(fact, world[fact])
        }
      }
    }
  }
}

// The claims are written in terms of these definitions, which are never compiled.

pub spec fn RowIndex.fact_count(self) -> Int { @columns.size }

pub spec fn RowIndex.is_of(self, patterns: [Pattern], fact_count: Int) -> Bool {
  opaque

  @columns.size == fact_count and are_columns_of(@columns.value, patterns)
}

// Whether the row rejects every choice that the fact has here.
pub spec fn RowIndex.rules_out(self, row: Size, fact: Size, region: Region) -> Bool {
  fact < @columns.size and fact < region.choices.size and every choice: Size {
    if region.choices[fact].has(choice) { @columns[fact].rejects(row, choice) }
  }
}

spec fn are_columns_of(columns: [Column], patterns: [Pattern]) -> Bool {
  every fact, column in columns {
    every row, pattern in patterns {
      every choice: Size {
        if column.rejects(row, choice) { pattern.rejects(fact, choice) }
      }
    }
  }
}

spec fn Column.rejects(self, row: Size, choice: Size) -> Bool {
  @testing.has(row) and not @accepts(row, choice)
}

spec fn Column.accepts(self, row: Size, choice: Size) -> Bool {
  choice < @accepting.size and @accepting[choice].has(row)
}
