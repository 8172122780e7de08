// What a table means, in terms of its rows and names as they were written. The claims are written
// in terms of these definitions, which are never compiled.

part of rule_table

// Rows and outcomes.

// Whether this world gives the fact that the condition names one of the choices that it names.
pub spec fn satisfies(world: [Size], condition: Condition, facts: [Fact]) -> Bool {
  any at, fact in facts {
    fact.name == condition.0
      and at < world.size
      and world[at] < fact.choices.size
      and condition.1.has(fact.choices[world[at]])
  }
}

pub spec fn Row.matches(self, world: [Size], facts: [Fact]) -> Bool {
  opaque

  every condition in @when { satisfies(world, condition, facts) }
}

// The position of the first row that matches, or the number of rows if none does.
pub spec fn RuleTable.first_match(self, world: [Size]) -> Int {
  @rows.find_where(row => row.matches(world, @facts)) else @rows.size
}

// What the table gives when every question has been answered.
pub spec fn RuleTable.outcome_in(self, world: [Size]) -> Text? {
  @rows.get(@first_match(world))?.outcome
}

// Chains.

spec fn Fact.comes_after(self, earlier: Str) -> Bool {
  @after.has(earlier) or any condition in @only_if { condition.0 == earlier }
}

// Whether the earlier fact is in the later one's *chain*: the facts that it comes after, the facts
// that those come after, and so on.
spec fn is_in_chain(earlier: Int, later: Int, facts: [Fact]) -> Bool {
  opaque

  any steps: Steps {
    steps.count > 0 and depends_on(later, earlier, steps.count, facts)
  }
}

// An `any` over Int would stop at 64 bits.
spec data Steps { count: Int }

// Whether this many links of a chain lead from the goal to the fact.
spec fn depends_on(goal: Int, fact: Int, steps: Int, facts: [Fact]) -> Bool {
  decreases steps

  if steps <= 0 { return goal == fact }
  0 <= goal < facts.size and any first in 0..facts.size {
    facts[goal].comes_after(facts[first].name) and depends_on(first, fact, steps - 1, facts)
  }
}

pub spec fn RuleTable.waits_for(self, later: Int, earlier: Int) -> Bool {
  is_in_chain(earlier, later, @facts)
}

// Whether the earlier fact is the later one, or is in its chain.
pub spec fn RuleTable.leads_to(self, earlier: Int, later: Int) -> Bool {
  earlier == later or @waits_for(later, earlier)
}

// Requirements and bars.

// Whether this choice for the tested fact fails one of this fact's own conditions.
pub spec fn Fact.rejects(self, tested: Int, choice: Int, facts: [Fact]) -> Bool {
  0 <= tested < facts.size
    and 0 <= choice < facts[tested].choices.size
    and any condition in @only_if {
      condition.0 == facts[tested].name and not condition.1.has(facts[tested].choices[choice])
    }
}

// Whether this choice for the tested fact fails one of the other fact's *requirements*: its own
// conditions, and those of every fact in its chain.
spec fn fails_requirement(tested: Int, choice: Int, fact: Int, facts: [Fact]) -> Bool {
  any at, owner in facts {
    (at == fact or is_in_chain(at, fact, facts)) and owner.rejects(tested, choice, facts)
  }
}

pub spec fn RuleTable.bars(self, tested: Int, choice: Int, fact: Int) -> Bool {
  fails_requirement(tested, choice, fact, @facts)
}

// Whether every choice for the tested fact fails one of the other fact's requirements.
pub spec fn leaves_no_choice(fact: Int, tested: Int, facts: [Fact]) -> Bool {
  0 <= tested < facts.size and every choice in 0..facts[tested].choices.size {
    fails_requirement(tested, choice, fact, facts)
  }
}
