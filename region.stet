// Rows with numbers in place of names, and the sets of answers that they're tried on. A fact is its
// position in the table, and a choice is its position in its fact.
//
// A *world* is a choice for every fact, and so is one way that all the questions could be answered.

import bitset { BitSet }

pub type World = List<Size>

// A condition, which passes if the fact is one of these choices.
pub type Test {
  pub readonly fact: Size,
  pub readonly choices: BitSet,

  // The same choices, if they're so sparse that trying each is quicker than scanning their bits.
  sparse: List<Size>?,
}
  claim if @sparse is some(listed) {
    every choice: Size { listed.has(choice) == @choices.has(choice) }
  }

pub fn Test.new(fact: Size, take choices: BitSet) -> Test {
  listed = choices.list()

  // 64 bits are scanned at once.
  is_sparse = listed.last() is some(last) and listed.size < last / 64
  Test { fact, choices, sparse: if is_sparse { listed } else { none } }
}

// The same test, of another fact.
pub fn Test.moved_to(self, fact: Size) -> Test { Test { ..self, fact } }

// A row's conditions. They're frozen so that a search can pick out some rows without copying them.
pub data Pattern { tests: Frozen<List<Test>> }

pub fn Pattern.new(take tests: List<Test>) -> Pattern { Pattern { tests: Frozen.of(tests) } }

pub fn Pattern.facts(self) -> List<Size> { @tests.value.map(condition => condition.fact) }

pub fn Pattern.has_test_of(self, fact: Size) -> Bool {
  @tests.value.any(condition => condition.fact == fact)
}

// Some choices for each fact. It stands for every world that can be made from them, and is never
// empty.
pub type Region { pub readonly choices: List<BitSet> }
  claim every choices in @choices { is_inhabited(choices) }

pub fn Region.new(take choices: List<BitSet>) -> Region {
  proved require every each in choices { is_inhabited(each) }

  Region { choices }
}

pub fn Region.may_pass(self, condition: Test) -> Bool {
  proved require condition.fact < @choices.size
  claim every world: World {
    if @has(world) and condition.passes(world) { result }
  }

  left = @choices[condition.fact]
  match condition.sparse {
    some(listed) => listed.any(choice => left.has(choice))
    none => left.has_any(condition.choices)
  }
}

pub fn Region.may_fail(self, condition: Test) -> Bool {
  proved require condition.fact < @choices.size
  claim every world: World {
    if @has(world) and not condition.passes(world) { result }
  }

  not condition.choices.has_all(@choices[condition.fact])
}

pub fn Region.may_match(self, pattern: Pattern) -> Bool {
  proved require pattern.fits(@choices.size)
  claim result == every condition in pattern.tests.value { @may_pass(condition) }
  claim every world: World {
    if @has(world) and pattern.matches(world) { result }
  }

  pattern.tests.value.all(condition => @may_pass(condition))
}

pub fn Region.keep_passing(edit self, condition: Test) {
  proved require condition.fact < @choices.size and @may_pass(condition)
  claim @choices.size == old @choices.size
  claim every world: World {
    @has(world) == ((old self).has(world) and condition.passes(world))
  }

  claim @choice_count() <= (old self).choice_count()
  claim if (old self).may_fail(condition) { @choice_count() < (old self).choice_count() }

  @choices[condition.fact].retain_all(condition.choices)
  proof subset_is_smaller(@choices[condition.fact], (old self).choices[condition.fact])
}

pub fn Region.keep_failing(edit self, condition: Test) {
  proved require condition.fact < @choices.size and @may_fail(condition)
  claim @choices.size == old @choices.size
  claim every world: World {
    @has(world) == ((old self).has(world) and not condition.passes(world))
  }

  claim @choice_count() <= (old self).choice_count()
  claim if (old self).may_pass(condition) { @choice_count() < (old self).choice_count() }

  @choices[condition.fact].remove_all(condition.choices)
  proof subset_is_smaller(@choices[condition.fact], (old self).choices[condition.fact])
}

// The worlds here that match, if there are any.
pub fn Region.matching(self, pattern: Pattern) -> Region? {
  proved require pattern.fits(@choices.size)
  claim every world: World {
    (result is some(inside) and inside.has(world)) == (@has(world) and pattern.matches(world))
  }

  claim if result is some(inside) { inside.choices.size == @choices.size }

  if not @may_match(pattern) { return none }

  var inside = copy self
  for at, condition in pattern.tests.value {
    invariant every world: World {
      inside.has(world) == (@has(world) and every i in 0..at { pattern.tests[i].passes(world) })
    }

    if not inside.may_pass(condition) { return none }
    inside.keep_passing(condition)
  }

  inside
}

proof fn subset_is_smaller(part: BitSet, whole: BitSet) {
  require whole.has_all(part)
  claim member_count(part) <= member_count(whole)
  claim if not part.has_all(whole) { member_count(part) < member_count(whole) }
}

// The claims are written in terms of these definitions, which are never compiled.

pub spec fn Test.passes(self, world: [Size]) -> Bool {
  @fact < world.size and @choices.has(world[@fact])
}

pub spec fn Pattern.matches(self, world: [Size]) -> Bool {
  every condition in @tests.value { condition.passes(world) }
}

// Whether this choice for the fact fails one of its tests.
pub spec fn Pattern.rejects(self, fact: Int, choice: Int) -> Bool {
  any condition in @tests.value { condition.fact == fact and not condition.choices.has(choice) }
}

// Whether it only tests facts that there are.
pub spec fn Pattern.fits(self, fact_count: Int) -> Bool {
  every condition in @tests.value { condition.fact < fact_count }
}

pub spec fn Region.fits(self, patterns: [Pattern]) -> Bool {
  every pattern in patterns { pattern.fits(@choices.size) }
}

pub spec fn Region.fits_rows(self, patterns: [Pattern], rows: [Size]) -> Bool {
  every row in rows { row < patterns.size and patterns[row].fits(@choices.size) }
}

pub spec fn Region.has(self, world: [Size]) -> Bool {
  world.size == @choices.size and every fact in 0..world.size { @choices[fact].has(world[fact]) }
}

// How many choices are left, over all the facts. A search ends because this keeps falling.
pub spec fn Region.choice_count(self) -> Int {
  opaque

  claim result >= 0

  @choices.sum(choices => member_count(choices))
}

// Proofs don't know what BitSet's own `count` gives.
spec fn member_count(set: BitSet) -> Int {
  opaque

  claim result >= 0

  count_below(set, past_every_size)
}

const past_every_size = (1 << 56) + 1

spec fn count_below(set: BitSet, limit: Int) -> Int {
  require limit <= past_every_size
  claim result >= 0

  if limit <= 0 { 0 } else { count_below(set, limit - 1) + Int(set.has(limit - 1)) }
}

pub spec fn is_inhabited(choices: BitSet) -> Bool { choices.first_from(0) is not none }

// One of the region's worlds.
pub spec fn Region.sample(self) -> [Size] {
  claim @has(result)

  @choices.map(choices => choices.first_from(0) else 0)
}
