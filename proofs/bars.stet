// Ties a fact's numbered conditions to its requirements as the table's author wrote them.

part of bars

// One of this fact's own conditions fails on this choice.
spec fn rejects(owner: Int, tested: Int, choice: Int, rules: RuleTable) -> Bool {
  0 <= owner < rules.conditions.size and any condition in rules.conditions[owner] {
    condition.fact == tested and not condition.choices.has(choice)
  }
}

proof fn bars_by_number(tested: Int, choice: Int, fact: Int, rules: RuleTable) {
  require 0 <= tested < rules.facts.size, 0 <= choice < rules.facts[tested].choices.size
  claim rules.bars(tested, choice, fact) == any owner in 0..rules.facts.size {
    rules.leads_to(owner, fact) and rejects(owner, tested, choice, rules)
  }
}

// Whatever bars a fact bars those that wait for it.
pub proof fn bars_pass_down(later: Int, earlier: Int, rules: RuleTable, answers: [Size?]) {
  require rules.waits_for(later, earlier), is_barred(earlier, rules, answers)
  claim is_barred(later, rules, answers)

  prove every owner in 0..rules.facts.size {
    if rules.waits_for(earlier, owner) { rules.waits_for(later, owner) }
  } by {
    rules.chains_join(later, earlier, owner)
  }
}

// Only a fact in the goal's chain can bar it.
pub proof fn threat_is_in_chain(fact: Size, goal: Size, rules: RuleTable, known: Region) {
  require is_threat(fact, goal, rules, known)
  claim rules.waits_for(goal, fact)

  prove every owner in 0..rules.facts.size {
    if rules.leads_to(owner, goal) and rules.prerequisites[owner].has(fact) {
      rules.waits_for(goal, fact)
    }
  } by {
    rules.prerequisite_is_in_chain(owner, fact)
    rules.chains_join(goal, owner, fact)
  }
}

proof fn barred_below_failures(fact: Int, failing: [Bool], rules: RuleTable, answers: [Size?]) {
  require are_answers(answers, rules), failing.size == rules.facts.size
  require every owner, has_failed in failing {
    has_failed == any condition in rules.conditions[owner] {
      answers[condition.fact] is some(choice) and not condition.choices.has(choice)
    }
  }

  claim is_barred(fact, rules, answers) == chains.is_at_or_below(fact, failing, rules)

  prove every tested in 0..answers.size {
    every choice in 0..rules.facts[tested].choices.size {
      rules.bars(tested, choice, fact) == any owner in 0..rules.facts.size {
        rules.leads_to(owner, fact) and rejects(owner, tested, choice, rules)
      }
    }
  } by {
    bars_by_number(tested, choice, fact, rules)
  }
}

// One of these conditions tests the fact, and may fail.
spec fn may_fail_on(fact: Int, conditions: [Test], known: Region) -> Bool {
  0 <= fact < known.choices.size and any condition in conditions {
    condition.fact == fact and not condition.choices.has_all(known.choices[fact])
  }
}

proof fn threat_by_number(fact: Size, goal: Size, rules: RuleTable, known: Region) {
  require live.is_region_of(known, rules), fact < rules.facts.size
  claim is_threat(fact, goal, rules, known) == any owner in 0..rules.facts.size {
    rules.leads_to(owner, goal) and may_fail_on(fact, rules.conditions[owner], known)
  }

  prove every choice: Size {
    if known.choices[fact].has(choice) {
      rules.bars(fact, choice, goal) == any owner in 0..rules.facts.size {
        rules.leads_to(owner, goal) and rejects(owner, fact, choice, rules)
      }
    }
  }

  prove every owner in 0..rules.facts.size {
    may_fail_on(fact, rules.conditions[owner], known) == any choice: Size {
      known.choices[fact].has(choice) and rejects(owner, fact, choice, rules)
    }
  }
}

spec fn passes_all(tested: Int, choice: Int, rules: RuleTable) -> Bool {
  every owner in 0..rules.conditions.size { not rejects(owner, tested, choice, rules) }
}

proof fn harmless_choice_leaves_room(tested: Size, choice: Size, rules: RuleTable) {
  require tested < rules.facts.size, choice < rules.facts[tested].choices.size
  require passes_all(tested, choice, rules)
  claim every fact in 0..rules.facts.size { not leaves_no_choice(fact, tested, rules.facts) }

  prove every fact in 0..rules.facts.size { not rules.bars(tested, choice, fact) }
}
