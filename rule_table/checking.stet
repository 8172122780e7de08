// Checks a table, and builds its numbered form.

part of rule_table

// Checks a table, and fails with one of its mistakes if it has any.
pub fn RuleTable.new(facts: [Fact], rows: [Row]) -> RuleTable fails TableError {
  claim terminates
  claim succeeds == is_sound(facts, rows)
  claim if fails TableError(mistake) { mistake.is_in(facts, rows) }
  claim if succeeds { result.facts == facts and result.rows == rows }

  names = Names.new(facts)
  check_facts(facts, names)
  conditions = facts.map(fact => conditions_of(fact, facts, names))
  prerequisites =
    List.filled_by(facts.size, at => prerequisites_of(facts[at], conditions[at], facts, names))
  order = order_of(facts, prerequisites)

  var patterns = List<Pattern>()
  for number, row in rows {
    invariant patterns.size == number
    invariant every earlier in 0..number { rows[earlier].is_sound(facts) }

    patterns.push(pattern_of(row, number, facts, names))
  }

  patterns.push(Pattern.new([]))

  var outcomes: List<Text?> = rows.map(row => some(row.outcome))
  outcomes.push(none)

  index = RowIndex.new(patterns, facts.size)
  rules = RuleTable { facts, rows, conditions, prerequisites, order, patterns, outcomes, index }
  if bars.find_conflict(rules) is some((fact, tested)) {
    fail :conflicting_requirements(facts[fact].name, facts[tested].name)
  }

  rules
}

fn check_facts(facts: [Fact], names: Names) fails TableError {
  proved require names.are_of(facts)
  claim succeeds == (are_well_named(facts) and every fact in facts { fact.cost >= 0 })
  claim if fails TableError(mistake) { mistake.is_in_facts(facts) }

  for at, fact in facts {
    if names.facts.get(fact.name) != at { fail :repeated_fact(fact.name) }
    if fact.choices.is_empty() { fail :no_choices(fact.name) }
    if fact.cost < 0 { fail :negative_cost(fact.name) }
    for position, choice in fact.choices {
      if names.choices[at].get(choice) != position { fail :repeated_choice(fact.name, choice) }
    }
  }
}

fn conditions_of(fact: Fact, facts: [Fact], names: Names) -> List<Test> fails TableError {
  proved require are_well_named(facts) and names.are_of(facts)
  claim succeeds == are_sound_conditions(fact.only_if, facts)
  claim if fails TableError(mistake) { mistake.is_in_conditions_of(fact, facts) }
  claim if succeeds { are_tests_of(result, fact.only_if, facts) }

  tests_of(fact.only_if, facts, names) catch mistake { fail mistake.in_fact(fact.name) }
}

fn prerequisites_of(fact: Fact, conditions: [Test], facts: [Fact], names: Names) -> List<Size>
    fails TableError {
  proved require are_well_named(facts) and names.are_of(facts)
  proved require are_tests_of(conditions, fact.only_if, facts)
  claim succeeds == fact.has_known_prerequisites(facts)
  claim if succeeds { are_prerequisites_of(result, fact, facts) }

  listed = fact.after.map(name => {
    names.facts.get(name) else fail TableError.unknown_prerequisite(fact.name, name)
  })

  listed + conditions.map(condition => condition.fact)
}

fn order_of(facts: [Fact], prerequisites: [List<Size>]) -> List<Size> fails TableError {
  proved require are_well_named(facts) and prerequisites.size == facts.size
  proved require every at, fact in facts { are_prerequisites_of(prerequisites[at], fact, facts) }
  claim succeeds == can_be_ordered(facts)
  claim if succeeds { cycles.is_sorted(result, prerequisites) }
  claim if fails TableError(mistake) { mistake.is_in_facts(facts) }

  // An order of the names is the same thing as levels for their positions.
  prove every levels: List<Size> {
    is_order(levels, facts) == cycles.are_levels(levels, prerequisites)
  }

  cycle = match cycles.sort_facts(prerequisites) {
    :order(order) => return order
    :cycle(found) => found
  }

  // A table is only rejected if no order of asking would do.
  prove every levels: List<Size> { not is_order(levels, facts) } by {
    cycles.cycle_has_no_levels(cycle, levels, prerequisites)
  }

  fail :circular_prerequisites(cycle.map(fact => facts[fact].name))
}

fn pattern_of(row: Row, number: Int, facts: [Fact], names: Names) -> Pattern fails TableError {
  proved require are_well_named(facts) and names.are_of(facts)
  claim succeeds == row.is_sound(facts)
  claim if fails TableError(mistake) { mistake.is_in_row(row, number, facts) }
  claim if succeeds { stands_for(result, row, facts) }

  tests = tests_of(row.when, facts, names) catch mistake { fail mistake.in_row(number) }
  Pattern.new(tests)
}

fn tests_of(conditions: [Condition], facts: [Fact], names: Names) -> List<Test>
    fails ConditionError {
  proved require are_well_named(facts) and names.are_of(facts)
  claim succeeds == are_sound_conditions(conditions, facts)
  claim if fails ConditionError(mistake) { mistake.is_in(conditions, facts) }
  claim if succeeds { are_tests_of(result, conditions, facts) }

  var tests = List<Test>()
  for at, condition in conditions {
    invariant tests.size == at
    invariant every i in 0..at {
      is_test_of(tests[i], conditions[i], facts)
        and is_sound_condition(conditions[i], facts)
        and every above in 0..i { conditions[above].0 != conditions[i].0 }
    }

    next = test_of(condition, facts, names)

    // The author may have meant "either", and we'd silently read it as "both".
    if tests.any(other => other.fact == next.fact) { fail :repeated(condition.0) }
    tests.push(next)
  }

  tests
}

fn test_of(condition: Condition, facts: [Fact], names: Names) -> Test fails ConditionError {
  proved require are_well_named(facts) and names.are_of(facts)
  claim succeeds == is_sound_condition(condition, facts)
  claim if succeeds { is_test_of(result, condition, facts) }

  (name, accepted) = condition
  fact = names.facts.get(name) else fail :unknown_fact(name)

  // The author may have meant "any choice", and the condition would silently never be satisfied.
  if accepted.is_empty() { fail :empty(name) }

  var choices = BitSet.new()
  for at, choice in accepted {
    invariant every n: Size {
      choices.has(n)
        == (n < facts[fact].choices.size and accepted[..at].has(facts[fact].choices[n]))
    }

    choices.add(names.choices[fact].get(choice) else fail :unknown_choice(name, choice))
  }

  Test.new(fact, choices)
}

// The claims are written in terms of these definitions, which are never compiled.

// Whether a table has none of the mistakes that a TableError reports.
pub spec fn is_sound(facts: [Fact], rows: [Row]) -> Bool {
  is_well_formed(facts, rows) and has_no_conflict(facts)
}

pub spec fn has_no_conflict(facts: [Fact]) -> Bool {
  every fact in 0..facts.size {
    every tested in 0..facts.size { not leaves_no_choice(fact, tested, facts) }
  }
}

spec fn is_well_formed(facts: [Fact], rows: [Row]) -> Bool {
  are_well_named(facts)
    and (every fact in facts { fact.cost >= 0 and fact.has_known_prerequisites(facts) })
    and (every fact in facts { are_sound_conditions(fact.only_if, facts) })
    and can_be_ordered(facts)
    and every row in rows { row.is_sound(facts) }
}

// Every fact has a choice, and no name is ambiguous.
spec fn are_well_named(facts: [Fact]) -> Bool {
  (every j in 0..facts.size {
    every i in 0..j { facts[i].name != facts[j].name }
  })
    and every fact in facts {
      fact.choices.size > 0 and every j in 0..fact.choices.size {
        every i in 0..j { fact.choices[i] != fact.choices[j] }
      }
    }
}

spec fn Fact.has_known_prerequisites(self, facts: [Fact]) -> Bool {
  every name in @after {
    any fact in facts { fact.name == name }
  }
}

spec fn can_be_ordered(facts: [Fact]) -> Bool {
  any levels: List<Size> { is_order(levels, facts) }
}

// Whether asking the facts from the lowest level up would put each after those that it waits for.
pub spec fn is_order(levels: [Size], facts: [Fact]) -> Bool {
  levels.size == facts.size and every later, fact in facts {
    every earlier, other in facts {
      if fact.comes_after(other.name) { levels[earlier] < levels[later] }
    }
  }
}

spec fn Row.is_sound(self, facts: [Fact]) -> Bool { are_sound_conditions(@when, facts) }

spec fn are_sound_conditions(conditions: [Condition], facts: [Fact]) -> Bool {
  every j, condition in conditions {
    is_sound_condition(condition, facts) and every i in 0..j { conditions[i].0 != condition.0 }
  }
}

spec fn is_sound_condition(condition: Condition, facts: [Fact]) -> Bool {
  condition.1.size > 0 and any fact in facts {
    fact.name == condition.0 and every choice in condition.1 { fact.choices.has(choice) }
  }
}
