// Works out what has to be asked before a fact can be.

import bitset { BitSet }

import ./rule_table { RuleTable }

// A fact that has an answer counts as answered, even if it has been refused too.
pub type Standing = open | answered | refused

// The goal, followed by the unanswered facts that it waits for, directly or through each other.
// It's none if any of those can't be asked.
pub fn plan_for(goal: Size, rules: RuleTable, standings: [Standing]) -> List<Size>? {
  claim if result is some(plan) { is_plan(plan, rules, standings) and plan[0] == goal }

  if standings[goal] != :open { return none }

  var plan: List<Size> = [goal], planned = BitSet.of([goal]), at: Size = 0
  while at < plan.size {
    invariant is_plan(plan, rules, standings) and plan[0] == goal

    later = plan[at]
    for earlier in rules.prerequisites[later] {
      // The chain that led to the later fact gets one step longer.
      prove every steps in 0..plan.size {
        if rules.depends_on(goal, later, steps) { rules.depends_on(goal, earlier, steps + 1) }
      }

      match standings[earlier] {
        :open => if planned.add(earlier) { plan.push(earlier) }
        :answered => {}
        :refused => return none
      }
    }

    at += 1
  }

  plan
}

pub fn is_ready(fact: Size, rules: RuleTable, standings: [Standing]) -> Bool {
  rules.prerequisites[fact].all(earlier => standings[earlier] == :answered)
}

// Every step is open, and is the goal or something that the goal depends on.
pub spec fn is_plan(plan: [Size], rules: RuleTable, standings: [Standing]) -> Bool {
  plan.size > 0 and every fact in plan {
    standings.get(fact) == :open
      and any steps in 0..plan.size { rules.depends_on(plan[0], fact, steps) }
  }
}
