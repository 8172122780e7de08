// A rule table as its author writes it, and the checked form in which names have become numbers.

import bitset { BitSet }

import ./bars
import ./cycles
import ./region { Pattern, Test, World }
import ./row_index { RowIndex }

part proofs/rule_table, rule_table/checking, rule_table/names, rule_table/errors, rule_table/meaning

// Something that can be found out, at a cost. It comes after the facts in `after`, and those that
// `only_if` tests. They have to be answered first, and so do the facts that they come after, and so
// on. It's only asked if their answers satisfy `only_if`, and that of each fact in its chain.
pub data Fact {
  name: Text,
  choices: List<Text>,
  cost: Int = 1,
  after: List<Text> = [],
  only_if: List<Condition> = [],
}

// A fact's name, and the choices that satisfy the condition.
pub type Condition = (Text, List<Text>)

// A row matches if all of its conditions are satisfied, so one that has none always matches.
pub data Row { when: List<Condition> = [], outcome: Text }

// An ordered table of rows, in which the first that matches gives the outcome. It never changes.
pub type RuleTable {
  pub readonly facts: List<Fact>,
  pub readonly rows: List<Row>,

  // For each fact, the conditions in its `only_if`.
  internal readonly conditions: List<List<Test>>,

  // For each fact, the positions of the facts that it comes after. One may be there twice.
  internal readonly prerequisites: List<List<Size>>,

  // The position of every fact, each after those that it waits for.
  internal readonly order: List<Size>,

  // One for each row, and then one that matches anything, which stands for "no row matches".
  internal readonly patterns: List<Pattern>,

  // Each pattern's outcome, which is none for the last.
  internal readonly outcomes: List<Text?>,

  // Finds the patterns that might match, without trying each.
  internal readonly index: RowIndex,
}
  claim are_well_named(@facts)
  claim @patterns.size == @rows.size + 1 and @outcomes.size == @rows.size + 1
  claim @patterns[@rows.size].tests.size == 0 and @outcomes[@rows.size] is none
  claim every at, row in @rows { @outcomes[at] == row.outcome }
  claim every at, row in @rows { stands_for(@patterns[at], row, @facts) }
  claim every pattern in @patterns { pattern.fits(@facts.size) }
  claim @index.is_of(@patterns, @facts.size)
  claim @conditions.size == @facts.size and @prerequisites.size == @facts.size
  claim every at, fact in @facts { are_tests_of(@conditions[at], fact.only_if, @facts) }
  claim every at, fact in @facts { are_prerequisites_of(@prerequisites[at], fact, @facts) }
  claim cycles.is_sorted(@order, @prerequisites)
  claim is_well_formed(@facts, @rows)

// These definitions, which are never compiled, tie the numbered form to the table as it was
// written.

spec fn stands_for(pattern: Pattern, row: Row, facts: [Fact]) -> Bool {
  pattern.tests.size == row.when.size
    and (every i, condition in row.when {
      is_position_of(pattern.tests[i].fact, condition.0, facts)
    })
    and every world: World { pattern.matches(world) == row.matches(world, facts) }
}

spec fn are_tests_of(tests: [Test], conditions: [Condition], facts: [Fact]) -> Bool {
  tests.size == conditions.size
    and every i, condition in conditions { is_test_of(tests[i], condition, facts) }
}

spec fn is_test_of(numbered: Test, condition: Condition, facts: [Fact]) -> Bool {
  is_position_of(numbered.fact, condition.0, facts) and every n: Size {
    numbered.choices.has(n)
      == (n < facts[numbered.fact].choices.size
        and condition.1.has(facts[numbered.fact].choices[n]))
  }
}

pub spec fn is_position_of(at: Int, name: Str, facts: [Fact]) -> Bool {
  0 <= at < facts.size and facts[at].name == name
}

spec fn are_prerequisites_of(positions: [Size], fact: Fact, facts: [Fact]) -> Bool {
  (every at in positions { at < facts.size })
    and every at, other in facts { positions.has(at) == fact.comes_after(other.name) }
}
