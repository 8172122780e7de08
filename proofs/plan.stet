// What follows from holdups. Each proof climbs a chain, which ends since facts can't wait for each
// other.

part of plan

// A prerequisite's holdups hold up the fact too, and so does the prerequisite unless it's clear.
proof fn holdups_pass_down(
  fact: Size,
  earlier: Size,
  above: [Size],
  rules: RuleTable,
  standings: [Standing],
) {
  require standings.size == rules.facts.size, fact < standings.size
  require rules.prerequisites[fact].has(earlier), are_holdups(above, earlier, rules, standings)
  claim every holdup in above { is_holdup(holdup, fact, rules, standings) }
  claim if standings[earlier] != :answered or above.size > 0 {
    is_holdup(earlier, fact, rules, standings)
  }

  rules.prerequisite_is_in_chain(fact, earlier)
  prove every holdup in above { rules.waits_for(fact, holdup) } by {
    rules.chains_join(fact, earlier, holdup)
  }

  ready_without_holdups(above, earlier, rules, standings)
}

// A fact's chain is its prerequisites and their chains.
proof fn prerequisites_cover_the_chain(
  found: [Size],
  fact: Size,
  rules: RuleTable,
  standings: [Standing],
) {
  require standings.size == rules.facts.size, fact < standings.size
  require every holdup in found { is_holdup(holdup, fact, rules, standings) }
  require every earlier in rules.prerequisites[fact] { covers(found, earlier, rules, standings) }
  claim are_holdups(found, fact, rules, standings)
}

// A walk that has followed every holdup has met every unanswered fact in the goal's chain.
proof fn walk_finds_all(
  reached: [Size],
  goal: Size,
  rules: RuleTable,
  standings: [Standing],
  holdups: [List<Size>],
) {
  require are_all_holdups(holdups, rules, standings), reached.has(goal)
  require is_closed(reached, holdups)
  claim every step: Size {
    if is_step_to(goal, step, rules, standings) { reached.has(step) }
  }

  prove every levels: List<Size> {
    every step: Size {
      if is_order(levels, rules.facts) and is_step_to(goal, step, rules, standings) {
        reached.has(step)
      }
    }
  } by {
    climb_to(step, goal, levels, reached, rules, standings, holdups)
  }
}

spec fn is_closed(reached: [Size], holdups: [List<Size>]) -> Bool {
  every fact in reached {
    fact < holdups.size and every earlier in holdups[fact] { reached.has(earlier) }
  }
}

proof fn climb_to(
  step: Size,
  from: Size,
  levels: [Size],
  reached: [Size],
  rules: RuleTable,
  standings: [Standing],
  holdups: [List<Size>],
) {
  require are_all_holdups(holdups, rules, standings), is_order(levels, rules.facts)
  require is_closed(reached, holdups), reached.has(from), is_step_to(from, step, rules, standings)
  claim reached.has(step)
  decreases levels[from]

  if holdups[from].first_where(it => is_step_to(it, step, rules, standings)) is some(holdup) {
    rules.chain_goes_down(from, holdup, levels)
    climb_to(step, holdup, levels, reached, rules, standings, holdups)
  }
}

// A fact has no holdups just when its whole chain is answered.
pub proof fn ready_without_holdups(
  holdups: [Size],
  fact: Size,
  rules: RuleTable,
  standings: [Standing],
) {
  require are_holdups(holdups, fact, rules, standings)
  claim (holdups.size == 0) == is_ready(fact, rules, standings)

  if holdups.first() is some(holdup) {
    prove every step: Size {
      if rules.waits_for(holdup, step) { rules.waits_for(fact, step) }
    } by {
      rules.chains_join(fact, holdup, step)
    }
  }
}

// A plan always has somewhere to start, on the way to any of its steps.
pub proof fn plan_has_a_start(step: Size, plan: [Size], rules: RuleTable, standings: [Standing]) {
  require standings.size == rules.facts.size, is_exact_plan(plan, rules, standings), plan.has(step)
  claim any fact in plan {
    is_ready(fact, rules, standings) and rules.leads_to(fact, step)
  }

  prove every levels: List<Size> {
    if is_order(levels, rules.facts) {
      any fact in plan {
        is_ready(fact, rules, standings) and rules.leads_to(fact, step)
      }
    }
  } by {
    climb_to_a_start(step, levels, plan, rules, standings)
  }
}

proof fn climb_to_a_start(
  from: Size,
  levels: [Size],
  plan: [Size],
  rules: RuleTable,
  standings: [Standing],
) {
  require standings.size == rules.facts.size, is_exact_plan(plan, rules, standings), plan.has(from)
  require is_order(levels, rules.facts)
  claim any fact in plan {
    is_ready(fact, rules, standings) and rules.leads_to(fact, from)
  }

  decreases levels[from]

  if plan.first_where(it => rules.waits_for(from, it)) is some(earlier) {
    rules.chain_goes_down(from, earlier, levels)
    climb_to_a_start(earlier, levels, plan, rules, standings)
    prove every fact in plan {
      if rules.waits_for(earlier, fact) { rules.waits_for(from, fact) }
    } by {
      rules.chains_join(from, earlier, fact)
    }
  } else {
    prove every earlier in 0..standings.size {
      if rules.waits_for(from, earlier) { rules.waits_for(plan[0], earlier) }
    } by {
      rules.chains_join(plan[0], from, earlier)
    }
  }
}
