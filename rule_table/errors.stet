// The mistakes that a table can have, and what each error says about it.

part of rule_table

// Rows are numbered from 0.
pub type TableError =
  | repeated_fact(fact: Text)
  | no_choices(fact: Text)
  | repeated_choice(fact: Text, choice: Text)
  | negative_cost(fact: Text)
  | unknown_prerequisite(fact: Text, prerequisite: Text)
  | circular_prerequisites(facts: List<Text>)
  | unknown_fact(row: Int, fact: Text)
  | unknown_choice(row: Int, fact: Text, choice: Text)
  | empty_condition(row: Int, fact: Text)
  | repeated_condition(row: Int, fact: Text)
  | unknown_required_fact(fact: Text, tested: Text)
  | unknown_required_choice(fact: Text, tested: Text, choice: Text)
  | empty_requirement(fact: Text, tested: Text)
  | repeated_requirement(fact: Text, tested: Text)
  | conflicting_requirements(fact: Text, tested: Text)

TableError is Shown {
  fn text(self) -> Text {
    match self {
      :repeated_fact(fact) => "two facts are named {fact}"
      :no_choices(fact) => "{fact} has no choices"
      :repeated_choice(fact, choice) => "{fact} has the choice {choice} twice"
      :negative_cost(fact) => "{fact} has a negative cost"
      :unknown_prerequisite(fact, other) => "{fact} comes after {other}, which isn't a fact"
      :circular_prerequisites(facts) => "these facts wait for each other: {facts.join(", ")}"
      :unknown_fact(row, fact) => "row {row} tests {fact}, which isn't a fact"
      :unknown_choice(row, fact, choice) => "row {row} has {choice}, which isn't a choice of {fact}"
      :empty_condition(row, fact) => "row {row} accepts no choice of {fact}"
      :repeated_condition(row, fact) => "row {row} tests {fact} twice"
      :unknown_required_fact(fact, tested) => "{fact} tests {tested}, which isn't a fact"
      :unknown_required_choice(fact, tested, choice) =>
        "{fact} accepts {choice}, which isn't a choice of {tested}"
      :empty_requirement(fact, tested) => "{fact} accepts no choice of {tested}"
      :repeated_requirement(fact, tested) => "{fact} tests {tested} twice"
      :conflicting_requirements(fact, tested) =>
        "{fact} could never be asked, since its requirements leave {tested} no choice"
    }
  }
}

// A mistake in a list of conditions, whoever they belong to.
type ConditionError =
  | unknown_fact(tested: Text)
  | unknown_choice(tested: Text, choice: Text)
  | empty(tested: Text)
  | repeated(tested: Text)

fn ConditionError.in_row(self, row: Int) -> TableError {
  match self {
    :unknown_fact(tested) => :unknown_fact(row, tested)
    :unknown_choice(tested, choice) => :unknown_choice(row, tested, choice)
    :empty(tested) => :empty_condition(row, tested)
    :repeated(tested) => :repeated_condition(row, tested)
  }
}

fn ConditionError.in_fact(self, fact: Str) -> TableError {
  match self {
    :unknown_fact(tested) => :unknown_required_fact(fact, tested)
    :unknown_choice(tested, choice) => :unknown_required_choice(fact, tested, choice)
    :empty(tested) => :empty_requirement(fact, tested)
    :repeated(tested) => :repeated_requirement(fact, tested)
  }
}

// The claims are written in terms of these definitions, which are never compiled.

// Whether the table really has this mistake, in the place that it names.
pub spec fn TableError.is_in(self, facts: [Fact], rows: [Row]) -> Bool {
  @is_in_facts(facts)
    or (any fact in facts { @is_in_conditions_of(fact, facts) })
    or any number, row in rows { @is_in_row(row, number, facts) }
}

spec fn TableError.is_in_facts(self, facts: [Fact]) -> Bool {
  match self {
    :repeated_fact(name) => any j, fact in facts {
      fact.name == name and any i in 0..j { facts[i].name == name }
    }
    :no_choices(name) => any fact in facts { fact.name == name and fact.choices.size == 0 }
    :repeated_choice(name, choice) => any fact in facts {
      fact.name == name and any j, each in fact.choices {
        each == choice and any i in 0..j { fact.choices[i] == choice }
      }
    }
    :negative_cost(name) => any fact in facts { fact.name == name and fact.cost < 0 }
    :unknown_prerequisite(name, earlier) => (any fact in facts {
      fact.name == name and fact.after.has(earlier)
    }) and every fact in facts { fact.name != earlier }
    :circular_prerequisites(names) => names.size > 0
      and comes_after(names[names.size - 1], names[0], facts)
      and every at in 1..names.size { comes_after(names[at - 1], names[at], facts) }
    :conflicting_requirements(name, other) => any at, fact in facts {
      fact.name == name
        and any tested, each in facts { each.name == other and leaves_no_choice(at, tested, facts) }
    }
    else => false
  }
}

spec fn comes_after(later: Str, earlier: Str, facts: [Fact]) -> Bool {
  any fact in facts { fact.name == later and fact.comes_after(earlier) }
}

spec fn TableError.is_in_conditions_of(self, fact: Fact, facts: [Fact]) -> Bool {
  match self {
    :unknown_required_fact(name, tested) =>
      name == fact.name and tests_unknown_fact(fact.only_if, tested, facts)
    :unknown_required_choice(name, tested, choice) =>
      name == fact.name and accepts_unknown_choice(fact.only_if, tested, choice, facts)
    :empty_requirement(name, tested) => name == fact.name and accepts_nothing(fact.only_if, tested)
    :repeated_requirement(name, tested) => name == fact.name and tests_twice(fact.only_if, tested)
    else => false
  }
}

spec fn TableError.is_in_row(self, row: Row, number: Int, facts: [Fact]) -> Bool {
  match self {
    :unknown_fact(n, tested) => n == number and tests_unknown_fact(row.when, tested, facts)
    :unknown_choice(n, tested, choice) =>
      n == number and accepts_unknown_choice(row.when, tested, choice, facts)
    :empty_condition(n, tested) => n == number and accepts_nothing(row.when, tested)
    :repeated_condition(n, tested) => n == number and tests_twice(row.when, tested)
    else => false
  }
}

spec fn ConditionError.is_in(self, conditions: [Condition], facts: [Fact]) -> Bool {
  match self {
    :unknown_fact(tested) => tests_unknown_fact(conditions, tested, facts)
    :unknown_choice(tested, choice) => accepts_unknown_choice(conditions, tested, choice, facts)
    :empty(tested) => accepts_nothing(conditions, tested)
    :repeated(tested) => tests_twice(conditions, tested)
  }
}

spec fn tests_unknown_fact(conditions: [Condition], tested: Str, facts: [Fact]) -> Bool {
  (any condition in conditions { condition.0 == tested })
    and every fact in facts { fact.name != tested }
}

spec fn accepts_unknown_choice(
  conditions: [Condition],
  tested: Str,
  choice: Str,
  facts: [Fact],
) -> Bool {
  (any condition in conditions { condition.0 == tested and condition.1.has(choice) })
    and any fact in facts { fact.name == tested and not fact.choices.has(choice) }
}

spec fn accepts_nothing(conditions: [Condition], tested: Str) -> Bool {
  any condition in conditions { condition.0 == tested and condition.1.size == 0 }
}

spec fn tests_twice(conditions: [Condition], tested: Str) -> Bool {
  any j, condition in conditions {
    condition.0 == tested and any i in 0..j { conditions[i].0 == tested }
  }
}
