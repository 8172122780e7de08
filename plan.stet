// Works out what has to be asked before a fact can be.

import bitset { BitSet }

import ./rule_table { RuleTable }

// A fact that has an answer counts as answered, even if it has been refused too.
pub type Standing = open | answered | refused

// The goal, followed by the unanswered facts that it waits for, directly or through each other.
// It's none if any of those can't be asked.
pub fn plan_for(goal: Size, rules: RuleTable, standings: [Standing]) -> List<Size>? {
  if standings[goal] != :open { return none }

  var plan: List<Size> = [goal], planned = BitSet.of([goal]), at: Size = 0
  while at < plan.size {
    for earlier in rules.prerequisites[plan[at]] {
      match standings[earlier] {
        :open => if planned.add(earlier) { plan.push(earlier) }
        :answered => {}
        :refused => return none
      }
    }

    at += 1
  }

  plan
}

pub fn is_ready(fact: Size, rules: RuleTable, standings: [Standing]) -> Bool {
  rules.prerequisites[fact].all(earlier => standings[earlier] == :answered)
}
