// Passes marks along the chains of facts. Each pass meets every link once, however many are marked.

import ./rule_table { RuleTable }

// Also marks every fact that waits for a marked one.
pub fn spread_down(take marks: List<Bool>, rules: RuleTable) -> List<Bool> {
  proved require marks.size == rules.facts.size
  claim result.size == rules.facts.size
  claim every fact, is_marked in result { is_marked == is_at_or_below(fact, old marks, rules) }
  claim never panics

  if not marks.has(true) { return marks }
  for fact in rules.order {
    if rules.prerequisites[fact].any(earlier => marks[earlier]) { marks[fact] = true }
  }

  marks
}

// Also marks every fact that a marked one waits for.
pub fn spread_up(take marks: List<Bool>, rules: RuleTable) -> List<Bool> {
  proved require marks.size == rules.facts.size
  claim result.size == rules.facts.size
  claim every fact, is_marked in result { is_marked == is_at_or_above(fact, old marks, rules) }
  claim never panics

  if not marks.has(true) { return marks }
  for fact in reverse rules.order {
    if not marks[fact] { continue }
    for earlier in rules.prerequisites[fact] { marks[earlier] = true }
  }

  marks
}

// Marks one fact and its chain.
pub fn leading_to(goal: Size, rules: RuleTable) -> List<Bool> {
  proved require goal < rules.facts.size
  claim result.size == rules.facts.size
  claim every fact, is_marked in result { is_marked == rules.leads_to(fact, goal) }
  claim never panics

  spread_up(List.filled_by(rules.facts.size, fact => fact == goal), rules)
}

// The claims are written in terms of these definitions, which are never compiled.

pub spec fn is_at_or_below(fact: Int, marks: [Bool], rules: RuleTable) -> Bool {
  any marked, is_marked in marks { is_marked and rules.leads_to(marked, fact) }
}

pub spec fn is_at_or_above(fact: Int, marks: [Bool], rules: RuleTable) -> Bool {
  any marked, is_marked in marks { is_marked and rules.leads_to(fact, marked) }
}
