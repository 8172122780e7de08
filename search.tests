import bitset { BitSet }
import random

// A pattern in which each of these facts has to be the one choice that's given.
fn pattern(choices: [(Size, Size)]) -> Pattern {
  Pattern.new(choices.map(((fact, choice)) => Test.new(fact, BitSet.of([choice]))))
}

fn everything(fact_count: Size, choice_count: Size) -> Region {
  Region.new(List.filled(fact_count, BitSet.new().complement(choice_count)))
}

fn worlds_in(region: Region) -> List<List<Size>> {
  var worlds: List<List<Size>> = [[]]
  for choices in region.choices {
    worlds = worlds.flat_map(world => choices.list().map(choice => world + [choice]))
  }

  worlds
}

fn matches_none(world: [Size], patterns: [Pattern]) -> Bool {
  patterns.all(row => row.tests.value.any(it => not it.choices.has(world[it.fact])))
}

fn search_all(region: Region, patterns: [Pattern]) -> Region? {
  find_clear(region, patterns, every_row(patterns))
}

test "patterns can cover between them what none covers alone" {
  corners = [(0, 0), (0, 1), (1, 1), (1, 0)].map(((a, b)) => pattern([(0, Size(a)), (1, Size(b))]))
  expect search_all(everything(2, 2), corners) is none
  expect search_all(everything(2, 2), corners[..3]).map(found => worlds_in(found)) == [[1, 0]]
}

test "the search agrees with a look at every world" (seed: u64) {
  var rng = random.new(seed), patterns = List<Pattern>()
  start = everything(5, 3)

  // Patterns are added until they cover everything, since the last few searches are the hard ones.
  var clear = worlds_in(start)
  while not clear.is_empty() {
    found = search_all(start, patterns) else panic("the search missed a world")
    expect not worlds_in(found).is_empty()
    expect worlds_in(found).all(world => matches_none(world, patterns))

    added = Pattern.new(
      List.filled_by(
        3,
        _ => Test.new(Size(rng.below(5)), BitSet.of([Size(rng.below(3)), Size(rng.below(3))])),
      )
    )

    clear.retain(world => matches_none(world, [added]))
    patterns.push(added)
  }

  expect search_all(start, patterns) is none
}

test "a dead end isn't explored again for each combination of unrelated facts" {
  // Each pair of facts can avoid its pattern in two ways, which makes 2^90 combinations.
  var patterns = List<Pattern>()
  for a in 0..180 by 2 { patterns.push(pattern([(a, 0), (a + 1, 0)])) }

  expect search_all(everything(183, 2), patterns) is not none
  for bits in 0..8 {
    patterns.push(pattern([(180, bits & 1), (181, bits / 2 % 2), (182, bits / 4)]))
  }

  expect search_all(everything(183, 2), patterns) is none
}
