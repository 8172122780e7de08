// Rows with numbers in place of names, and the sets of answers that they're tried on. A fact is its
// position in the table, and a choice is its position in its fact.
//
// A *world* is a choice for every fact, and so is one way that all the questions could be answered.

import bitset { BitSet }

// A condition, which passes if the fact is one of these choices.
pub data Test { fact: Size, choices: BitSet }

// A row's conditions. They're frozen so that a search can pick out some rows without copying them.
pub data Pattern { tests: Frozen<List<Test>> }

pub fn Pattern.new(take tests: List<Test>) -> Pattern { Pattern { tests: Frozen.of(tests) } }

pub fn Pattern.has_test_of(self, fact: Size) -> Bool {
  @tests.value.any(condition => condition.fact == fact)
}

// Some choices for each fact. It stands for every world that can be made from them, and is never
// empty.
pub type Region { pub readonly choices: List<BitSet> }

pub fn Region.new(take choices: List<BitSet>) -> Region { Region { choices } }

pub fn Region.may_pass(self, condition: Test) -> Bool {
  @choices[condition.fact].has_any(condition.choices)
}

pub fn Region.may_fail(self, condition: Test) -> Bool {
  not condition.choices.has_all(@choices[condition.fact])
}

// It's false only if no world here matches.
pub fn Region.may_match(self, pattern: Pattern) -> Bool {
  pattern.tests.value.all(condition => @may_pass(condition))
}

// Keeps just the worlds that pass. Some have to.
pub fn Region.keep_passing(edit self, condition: Test) {
  @choices[condition.fact].retain_all(condition.choices)
}

// Keeps just the worlds that fail. Some have to.
pub fn Region.keep_failing(edit self, condition: Test) {
  @choices[condition.fact].remove_all(condition.choices)
}

// The worlds here that match, if there are any.
pub fn Region.matching(self, pattern: Pattern) -> Region? {
  if not @may_match(pattern) { return none }

  var inside = copy self
  for condition in pattern.tests.value {
    if not inside.may_pass(condition) { return none }
    inside.keep_passing(condition)
  }

  inside
}
