// A rule table as its author writes it, and the checked form in which names have become numbers.

import bitset { BitSet }

import ./bars
import ./cycles
import ./region { Pattern, Test, World }
import ./row_index { RowIndex }

part proofs/rule_table

// Something that can be found out, at a cost. It comes after the facts in `after`, and those that
// `only_if` tests. They have to be answered first, and so do the facts that they come after, and so
// on. It's only asked if their answers satisfy `only_if`, and that of each fact in its chain.
pub data Fact {
  name: Text,
  choices: List<Text>,
  cost: Int = 1,
  after: List<Text> = [],
  only_if: List<Condition> = [],
}

// A fact's name, and the choices that satisfy the condition.
pub type Condition = (Text, List<Text>)

// A row matches if all of its conditions are satisfied, so one that has none always matches.
pub data Row { when: List<Condition> = [], outcome: Text }

// Rows are numbered from 0.
pub type TableError =
  | repeated_fact(fact: Text)
  | no_choices(fact: Text)
  | repeated_choice(fact: Text, choice: Text)
  | negative_cost(fact: Text)
  | unknown_prerequisite(fact: Text, prerequisite: Text)
  | circular_prerequisites(facts: List<Text>)
  | unknown_fact(row: Int, fact: Text)
  | unknown_choice(row: Int, fact: Text, choice: Text)
  | empty_condition(row: Int, fact: Text)
  | repeated_condition(row: Int, fact: Text)
  | unknown_required_fact(fact: Text, tested: Text)
  | unknown_required_choice(fact: Text, tested: Text, choice: Text)
  | empty_requirement(fact: Text, tested: Text)
  | repeated_requirement(fact: Text, tested: Text)
  | conflicting_requirements(fact: Text, tested: Text)

TableError is Shown {
  fn text(self) -> Text {
    match self {
      :repeated_fact(fact) => "two facts are named {fact}"
      :no_choices(fact) => "{fact} has no choices"
      :repeated_choice(fact, choice) => "{fact} has the choice {choice} twice"
      :negative_cost(fact) => "{fact} has a negative cost"
      :unknown_prerequisite(fact, other) => "{fact} comes after {other}, which isn't a fact"
      :circular_prerequisites(facts) => "these facts wait for each other: {facts.join(", ")}"
      :unknown_fact(row, fact) => "row {row} tests {fact}, which isn't a fact"
      :unknown_choice(row, fact, choice) => "row {row} has {choice}, which isn't a choice of {fact}"
      :empty_condition(row, fact) => "row {row} accepts no choice of {fact}"
      :repeated_condition(row, fact) => "row {row} tests {fact} twice"
      :unknown_required_fact(fact, tested) => "{fact} tests {tested}, which isn't a fact"
      :unknown_required_choice(fact, tested, choice) =>
        "{fact} accepts {choice}, which isn't a choice of {tested}"
      :empty_requirement(fact, tested) => "{fact} accepts no choice of {tested}"
      :repeated_requirement(fact, tested) => "{fact} tests {tested} twice"
      :conflicting_requirements(fact, tested) =>
        "{fact} could never be asked, since its requirements leave {tested} no choice"
    }
  }
}

// An ordered table of rows, in which the first that matches gives the outcome. It never changes.
pub type RuleTable {
  pub readonly facts: List<Fact>,
  pub readonly rows: List<Row>,

  // For each fact, the conditions in its `only_if`.
  internal readonly conditions: List<List<Test>>,

  // For each fact, the positions of the facts that it comes after. One may be there twice.
  internal readonly prerequisites: List<List<Size>>,

  // The position of every fact, each after those that it waits for.
  internal readonly order: List<Size>,

  // One for each row, and then one that matches anything, which stands for "no row matches".
  internal readonly patterns: List<Pattern>,

  // Each pattern's outcome, which is none for the last.
  internal readonly outcomes: List<Text?>,

  // Finds the patterns that might match, without trying each.
  internal readonly index: RowIndex,
}
  claim are_well_named(@facts)
  claim @patterns.size == @rows.size + 1 and @outcomes.size == @rows.size + 1
  claim @patterns[@rows.size].tests.size == 0 and @outcomes[@rows.size] is none
  claim every at, row in @rows { @outcomes[at] == row.outcome }
  claim every at, row in @rows { stands_for(@patterns[at], row, @facts) }
  claim every pattern in @patterns { pattern.fits(@facts.size) }
  claim @index.is_of(@patterns, @facts.size)
  claim @conditions.size == @facts.size and @prerequisites.size == @facts.size
  claim every at, fact in @facts { are_tests_of(@conditions[at], fact.only_if, @facts) }
  claim every at, fact in @facts { are_prerequisites_of(@prerequisites[at], fact, @facts) }
  claim cycles.is_sorted(@order, @prerequisites)
  claim is_well_formed(@facts, @rows)

// Checks a table, and fails with one of its mistakes if it has any.
pub fn RuleTable.new(facts: [Fact], rows: [Row]) -> RuleTable fails TableError {
  claim terminates
  claim succeeds == is_sound(facts, rows)
  claim if fails TableError(mistake) { mistake.is_in(facts, rows) }
  claim if succeeds { result.facts == facts and result.rows == rows }

  names = Names.new(facts)
  check_facts(facts, names)
  conditions = facts.map(fact => conditions_of(fact, facts, names))
  prerequisites =
    List.filled_by(facts.size, at => prerequisites_of(facts[at], conditions[at], facts, names))
  order = order_of(facts, prerequisites)

  var patterns = List<Pattern>()
  for number, row in rows {
    invariant patterns.size == number
    invariant every earlier in 0..number { rows[earlier].is_sound(facts) }

    patterns.push(pattern_of(row, number, facts, names))
  }

  patterns.push(Pattern.new([]))

  var outcomes: List<Text?> = rows.map(row => some(row.outcome))
  outcomes.push(none)

  index = RowIndex.new(patterns, facts.size)
  rules = RuleTable { facts, rows, conditions, prerequisites, order, patterns, outcomes, index }
  if bars.find_conflict(rules) is some((fact, tested)) {
    fail :conflicting_requirements(facts[fact].name, facts[tested].name)
  }

  rules
}

internal fn find_fact(facts: [Fact], name: Str) -> Size? {
  Size(try facts.find_where(fact => fact.name == name))
}

internal fn find_choice(fact: Fact, name: Str) -> Size? {
  Size(try fact.choices.find_where(choice => choice == name))
}

// The position of each fact, and of each fact's choices. A table can use millions of names, so they
// aren't searched for one by one.
type Names { facts: Map<Text, Size>, choices: List<Map<Text, Size>> }

fn Names.new(facts: [Fact]) -> Names {
  claim result.are_of(facts)

  Names {
    facts: first_positions(facts.map(fact => fact.name)),
    choices: facts.map(fact => first_positions(fact.choices)),
  }
}

fn first_positions(names: [Text]) -> Map<Text, Size> {
  claim are_first_positions(result, names)

  var positions = Map<Text, Size>()
  for at, name in names {
    if not positions.has(name) { positions[name] = at }
  }

  positions
}

fn check_facts(facts: [Fact], names: Names) fails TableError {
  proved require names.are_of(facts)
  claim succeeds == (are_well_named(facts) and every fact in facts { fact.cost >= 0 })
  claim if fails TableError(mistake) { mistake.is_in_facts(facts) }

  for at, fact in facts {
    if names.facts.get(fact.name) != at { fail :repeated_fact(fact.name) }
    if fact.choices.is_empty() { fail :no_choices(fact.name) }
    if fact.cost < 0 { fail :negative_cost(fact.name) }
    for position, choice in fact.choices {
      if names.choices[at].get(choice) != position { fail :repeated_choice(fact.name, choice) }
    }
  }
}

fn conditions_of(fact: Fact, facts: [Fact], names: Names) -> List<Test> fails TableError {
  proved require are_well_named(facts) and names.are_of(facts)
  claim succeeds == are_sound_conditions(fact.only_if, facts)
  claim if fails TableError(mistake) { mistake.is_in_conditions_of(fact, facts) }
  claim if succeeds { are_tests_of(result, fact.only_if, facts) }

  tests_of(fact.only_if, facts, names) catch mistake { fail mistake.in_fact(fact.name) }
}

fn prerequisites_of(fact: Fact, conditions: [Test], facts: [Fact], names: Names) -> List<Size>
    fails TableError {
  proved require are_well_named(facts) and names.are_of(facts)
  proved require are_tests_of(conditions, fact.only_if, facts)
  claim succeeds == fact.has_known_prerequisites(facts)
  claim if succeeds { are_prerequisites_of(result, fact, facts) }

  listed = fact.after.map(name => {
    names.facts.get(name) else fail TableError.unknown_prerequisite(fact.name, name)
  })

  listed + conditions.map(condition => condition.fact)
}

fn order_of(facts: [Fact], prerequisites: [List<Size>]) -> List<Size> fails TableError {
  proved require are_well_named(facts) and prerequisites.size == facts.size
  proved require every at, fact in facts { are_prerequisites_of(prerequisites[at], fact, facts) }
  claim succeeds == can_be_ordered(facts)
  claim if succeeds { cycles.is_sorted(result, prerequisites) }
  claim if fails TableError(mistake) { mistake.is_in_facts(facts) }

  // An order of the names is the same thing as levels for their positions.
  prove every levels: List<Size> {
    is_order(levels, facts) == cycles.are_levels(levels, prerequisites)
  }

  cycle = match cycles.sort_facts(prerequisites) {
    :order(order) => return order
    :cycle(found) => found
  }

  // A table is only rejected if no order of asking would do.
  prove every levels: List<Size> { not is_order(levels, facts) } by {
    cycles.cycle_has_no_levels(cycle, levels, prerequisites)
  }

  fail :circular_prerequisites(cycle.map(fact => facts[fact].name))
}

fn pattern_of(row: Row, number: Int, facts: [Fact], names: Names) -> Pattern fails TableError {
  proved require are_well_named(facts) and names.are_of(facts)
  claim succeeds == row.is_sound(facts)
  claim if fails TableError(mistake) { mistake.is_in_row(row, number, facts) }
  claim if succeeds { stands_for(result, row, facts) }

  tests = tests_of(row.when, facts, names) catch mistake { fail mistake.in_row(number) }
  Pattern.new(tests)
}

// A mistake in a list of conditions, whoever they belong to.
type ConditionError =
  | unknown_fact(tested: Text)
  | unknown_choice(tested: Text, choice: Text)
  | empty(tested: Text)
  | repeated(tested: Text)

fn ConditionError.in_row(self, row: Int) -> TableError {
  match self {
    :unknown_fact(tested) => :unknown_fact(row, tested)
    :unknown_choice(tested, choice) => :unknown_choice(row, tested, choice)
    :empty(tested) => :empty_condition(row, tested)
    :repeated(tested) => :repeated_condition(row, tested)
  }
}

fn ConditionError.in_fact(self, fact: Str) -> TableError {
  match self {
    :unknown_fact(tested) => :unknown_required_fact(fact, tested)
    :unknown_choice(tested, choice) => :unknown_required_choice(fact, tested, choice)
    :empty(tested) => :empty_requirement(fact, tested)
    :repeated(tested) => :repeated_requirement(fact, tested)
  }
}

fn tests_of(conditions: [Condition], facts: [Fact], names: Names) -> List<Test>
    fails ConditionError {
  proved require are_well_named(facts) and names.are_of(facts)
  claim succeeds == are_sound_conditions(conditions, facts)
  claim if fails ConditionError(mistake) { mistake.is_in(conditions, facts) }
  claim if succeeds { are_tests_of(result, conditions, facts) }

  var tests = List<Test>()
  for at, condition in conditions {
    invariant tests.size == at
    invariant every i in 0..at {
      is_test_of(tests[i], conditions[i], facts)
        and is_sound_condition(conditions[i], facts)
        and every above in 0..i { conditions[above].0 != conditions[i].0 }
    }

    next = test_of(condition, facts, names)

    // The author may have meant "either", and we'd silently read it as "both".
    if tests.any(other => other.fact == next.fact) { fail :repeated(condition.0) }
    tests.push(next)
  }

  tests
}

fn test_of(condition: Condition, facts: [Fact], names: Names) -> Test fails ConditionError {
  proved require are_well_named(facts) and names.are_of(facts)
  claim succeeds == is_sound_condition(condition, facts)
  claim if succeeds { is_test_of(result, condition, facts) }

  (name, accepted) = condition
  fact = names.facts.get(name) else fail :unknown_fact(name)

  // The author may have meant "any choice", and the condition would silently never be satisfied.
  if accepted.is_empty() { fail :empty(name) }

  var choices = BitSet.new()
  for at, choice in accepted {
    invariant every n: Size {
      choices.has(n)
        == (n < facts[fact].choices.size and accepted[..at].has(facts[fact].choices[n]))
    }

    choices.add(names.choices[fact].get(choice) else fail :unknown_choice(name, choice))
  }

  Test.new(fact, choices)
}

// The claims are written in terms of these definitions, which are never compiled.

// Whether a table has none of the mistakes that a TableError reports.
pub spec fn is_sound(facts: [Fact], rows: [Row]) -> Bool {
  is_well_formed(facts, rows) and has_no_conflict(facts)
}

pub spec fn has_no_conflict(facts: [Fact]) -> Bool {
  every fact in 0..facts.size {
    every tested in 0..facts.size { not leaves_no_choice(fact, tested, facts) }
  }
}

// Whether every choice for the tested fact fails one of the other fact's requirements.
pub spec fn leaves_no_choice(fact: Int, tested: Int, facts: [Fact]) -> Bool {
  0 <= tested < facts.size and every choice in 0..facts[tested].choices.size {
    fails_requirement(tested, choice, fact, facts)
  }
}

spec fn is_well_formed(facts: [Fact], rows: [Row]) -> Bool {
  are_well_named(facts)
    and (every fact in facts { fact.cost >= 0 and fact.has_known_prerequisites(facts) })
    and (every fact in facts { are_sound_conditions(fact.only_if, facts) })
    and can_be_ordered(facts)
    and every row in rows { row.is_sound(facts) }
}

// Whether the table really has this mistake, in the place that it names.
pub spec fn TableError.is_in(self, facts: [Fact], rows: [Row]) -> Bool {
  @is_in_facts(facts)
    or (any fact in facts { @is_in_conditions_of(fact, facts) })
    or any number, row in rows { @is_in_row(row, number, facts) }
}

spec fn TableError.is_in_facts(self, facts: [Fact]) -> Bool {
  match self {
    :repeated_fact(name) => any j, fact in facts {
      fact.name == name and any i in 0..j { facts[i].name == name }
    }
    :no_choices(name) => any fact in facts { fact.name == name and fact.choices.size == 0 }
    :repeated_choice(name, choice) => any fact in facts {
      fact.name == name and any j, each in fact.choices {
        each == choice and any i in 0..j { fact.choices[i] == choice }
      }
    }
    :negative_cost(name) => any fact in facts { fact.name == name and fact.cost < 0 }
    :unknown_prerequisite(name, earlier) => (any fact in facts {
      fact.name == name and fact.after.has(earlier)
    }) and every fact in facts { fact.name != earlier }
    :circular_prerequisites(names) => names.size > 0
      and comes_after(names[names.size - 1], names[0], facts)
      and every at in 1..names.size { comes_after(names[at - 1], names[at], facts) }
    :conflicting_requirements(name, other) => any at, fact in facts {
      fact.name == name
        and any tested, each in facts { each.name == other and leaves_no_choice(at, tested, facts) }
    }
    else => false
  }
}

spec fn comes_after(later: Str, earlier: Str, facts: [Fact]) -> Bool {
  any fact in facts { fact.name == later and fact.comes_after(earlier) }
}

spec fn Fact.comes_after(self, earlier: Str) -> Bool {
  @after.has(earlier) or any condition in @only_if { condition.0 == earlier }
}

spec fn TableError.is_in_conditions_of(self, fact: Fact, facts: [Fact]) -> Bool {
  match self {
    :unknown_required_fact(name, tested) =>
      name == fact.name and tests_unknown_fact(fact.only_if, tested, facts)
    :unknown_required_choice(name, tested, choice) =>
      name == fact.name and accepts_unknown_choice(fact.only_if, tested, choice, facts)
    :empty_requirement(name, tested) => name == fact.name and accepts_nothing(fact.only_if, tested)
    :repeated_requirement(name, tested) => name == fact.name and tests_twice(fact.only_if, tested)
    else => false
  }
}

spec fn TableError.is_in_row(self, row: Row, number: Int, facts: [Fact]) -> Bool {
  match self {
    :unknown_fact(n, tested) => n == number and tests_unknown_fact(row.when, tested, facts)
    :unknown_choice(n, tested, choice) =>
      n == number and accepts_unknown_choice(row.when, tested, choice, facts)
    :empty_condition(n, tested) => n == number and accepts_nothing(row.when, tested)
    :repeated_condition(n, tested) => n == number and tests_twice(row.when, tested)
    else => false
  }
}

spec fn ConditionError.is_in(self, conditions: [Condition], facts: [Fact]) -> Bool {
  match self {
    :unknown_fact(tested) => tests_unknown_fact(conditions, tested, facts)
    :unknown_choice(tested, choice) => accepts_unknown_choice(conditions, tested, choice, facts)
    :empty(tested) => accepts_nothing(conditions, tested)
    :repeated(tested) => tests_twice(conditions, tested)
  }
}

spec fn tests_unknown_fact(conditions: [Condition], tested: Str, facts: [Fact]) -> Bool {
  (any condition in conditions { condition.0 == tested })
    and every fact in facts { fact.name != tested }
}

spec fn accepts_unknown_choice(
  conditions: [Condition],
  tested: Str,
  choice: Str,
  facts: [Fact],
) -> Bool {
  (any condition in conditions { condition.0 == tested and condition.1.has(choice) })
    and any fact in facts { fact.name == tested and not fact.choices.has(choice) }
}

spec fn accepts_nothing(conditions: [Condition], tested: Str) -> Bool {
  any condition in conditions { condition.0 == tested and condition.1.size == 0 }
}

spec fn tests_twice(conditions: [Condition], tested: Str) -> Bool {
  any j, condition in conditions {
    condition.0 == tested and any i in 0..j { conditions[i].0 == tested }
  }
}

spec fn Fact.has_known_prerequisites(self, facts: [Fact]) -> Bool {
  every name in @after {
    any fact in facts { fact.name == name }
  }
}

spec fn can_be_ordered(facts: [Fact]) -> Bool {
  any levels: List<Size> { is_order(levels, facts) }
}

// Whether asking the facts from the lowest level up would put each after those that it waits for.
pub spec fn is_order(levels: [Size], facts: [Fact]) -> Bool {
  levels.size == facts.size and every later, fact in facts {
    every earlier, other in facts {
      if fact.comes_after(other.name) { levels[earlier] < levels[later] }
    }
  }
}

spec fn Row.is_sound(self, facts: [Fact]) -> Bool { are_sound_conditions(@when, facts) }

spec fn are_sound_conditions(conditions: [Condition], facts: [Fact]) -> Bool {
  every j, condition in conditions {
    is_sound_condition(condition, facts) and every i in 0..j { conditions[i].0 != condition.0 }
  }
}

spec fn is_sound_condition(condition: Condition, facts: [Fact]) -> Bool {
  condition.1.size > 0 and any fact in facts {
    fact.name == condition.0 and every choice in condition.1 { fact.choices.has(choice) }
  }
}

// Whether this world gives the fact that the condition names one of the choices that it names.
pub spec fn satisfies(world: [Size], condition: Condition, facts: [Fact]) -> Bool {
  any at, fact in facts {
    fact.name == condition.0
      and at < world.size
      and world[at] < fact.choices.size
      and condition.1.has(fact.choices[world[at]])
  }
}

pub spec fn Row.matches(self, world: [Size], facts: [Fact]) -> Bool {
  opaque

  every condition in @when { satisfies(world, condition, facts) }
}

// The position of the first row that matches, or the number of rows if none does.
pub spec fn RuleTable.first_match(self, world: [Size]) -> Int {
  @rows.find_where(row => row.matches(world, @facts)) else @rows.size
}

// What the table gives when every question has been answered.
pub spec fn RuleTable.outcome_in(self, world: [Size]) -> Text? {
  @rows.get(@first_match(world))?.outcome
}

pub spec fn RuleTable.waits_for(self, later: Int, earlier: Int) -> Bool {
  is_in_chain(earlier, later, @facts)
}

// Whether the earlier fact is the later one, or is in its chain.
pub spec fn RuleTable.leads_to(self, earlier: Int, later: Int) -> Bool {
  earlier == later or @waits_for(later, earlier)
}

pub spec fn RuleTable.bars(self, tested: Int, choice: Int, fact: Int) -> Bool {
  fails_requirement(tested, choice, fact, @facts)
}

// Whether the earlier fact is in the later one's *chain*: the facts that it comes after, the facts
// that those come after, and so on.
spec fn is_in_chain(earlier: Int, later: Int, facts: [Fact]) -> Bool {
  opaque

  any steps: Steps {
    steps.count > 0 and depends_on(later, earlier, steps.count, facts)
  }
}

// Whether this choice for the tested fact fails one of the other fact's *requirements*: its own
// conditions, and those of every fact in its chain.
spec fn fails_requirement(tested: Int, choice: Int, fact: Int, facts: [Fact]) -> Bool {
  any at, owner in facts {
    (at == fact or is_in_chain(at, fact, facts)) and owner.rejects(tested, choice, facts)
  }
}

// Whether this choice for the tested fact fails one of this fact's own conditions.
pub spec fn Fact.rejects(self, tested: Int, choice: Int, facts: [Fact]) -> Bool {
  0 <= tested < facts.size
    and 0 <= choice < facts[tested].choices.size
    and any condition in @only_if {
      condition.0 == facts[tested].name and not condition.1.has(facts[tested].choices[choice])
    }
}

// An `any` over Int would stop at 64 bits.
spec data Steps { count: Int }

// Whether this many links of a chain lead from the goal to the fact.
spec fn depends_on(goal: Int, fact: Int, steps: Int, facts: [Fact]) -> Bool {
  decreases steps

  if steps <= 0 { return goal == fact }
  0 <= goal < facts.size and any first in 0..facts.size {
    facts[goal].comes_after(facts[first].name) and depends_on(first, fact, steps - 1, facts)
  }
}

spec fn stands_for(pattern: Pattern, row: Row, facts: [Fact]) -> Bool {
  pattern.tests.size == row.when.size
    and (every i, condition in row.when {
      is_position_of(pattern.tests[i].fact, condition.0, facts)
    })
    and every world: World { pattern.matches(world) == row.matches(world, facts) }
}

spec fn are_tests_of(tests: [Test], conditions: [Condition], facts: [Fact]) -> Bool {
  tests.size == conditions.size
    and every i, condition in conditions { is_test_of(tests[i], condition, facts) }
}

spec fn is_test_of(numbered: Test, condition: Condition, facts: [Fact]) -> Bool {
  is_position_of(numbered.fact, condition.0, facts) and every n: Size {
    numbered.choices.has(n)
      == (n < facts[numbered.fact].choices.size
        and condition.1.has(facts[numbered.fact].choices[n]))
  }
}

pub spec fn is_position_of(at: Int, name: Str, facts: [Fact]) -> Bool {
  0 <= at < facts.size and facts[at].name == name
}

spec fn are_prerequisites_of(positions: [Size], fact: Fact, facts: [Fact]) -> Bool {
  (every at in positions { at < facts.size })
    and every at, other in facts { positions.has(at) == fact.comes_after(other.name) }
}

// Every fact has a choice, and no name is ambiguous.
spec fn are_well_named(facts: [Fact]) -> Bool {
  (every j in 0..facts.size {
    every i in 0..j { facts[i].name != facts[j].name }
  })
    and every fact in facts {
      fact.choices.size > 0 and every j in 0..fact.choices.size {
        every i in 0..j { fact.choices[i] != fact.choices[j] }
      }
    }
}

spec fn Names.are_of(self, facts: [Fact]) -> Bool {
  are_first_positions(@facts, facts.map(fact => fact.name))
    and @choices.size == facts.size
    and every at, fact in facts { are_first_positions(@choices[at], fact.choices) }
}

spec fn are_first_positions(positions: Map<Text, Size>, names: [Text]) -> Bool {
  every name: Text { positions.get(name) == names.find(name) }
}
