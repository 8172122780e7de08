// Rows with numbers in place of names. A fact is its position in the table, and a choice is its
// position in its fact.

import bitset { BitSet }

// A condition, which passes if the fact is one of these choices.
pub data Test { fact: Size, choices: BitSet }

// A row's conditions. They're frozen so that a search can pick out some rows without copying them.
pub data Pattern { tests: Frozen<List<Test>> }

pub fn Pattern.new(take tests: List<Test>) -> Pattern { Pattern { tests: Frozen.of(tests) } }
