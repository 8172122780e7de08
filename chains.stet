// Passes marks along the chains of facts. Each pass meets every link once, however many are marked.

import ./rule_table { RuleTable }

// Also marks every fact that waits for a marked one.
pub fn spread_down(take marks: List<Bool>, rules: RuleTable) -> List<Bool> {
  proved require marks.size == rules.facts.size
  claim result.size == rules.facts.size
  claim every fact, is_marked in result { is_marked == is_at_or_below(fact, old marks, rules) }
  claim never panics

  if not marks.has(true) { return marks }
  for fact in rules.order {
    if rules.prerequisites[fact].any(earlier => marks[earlier]) { marks[fact] = true }
  }

  marks
}

// The claims are written in terms of these definitions, which are never compiled.

pub spec fn is_at_or_below(fact: Int, marks: [Bool], rules: RuleTable) -> Bool {
  any marked, is_marked in marks { is_marked and rules.leads_to(marked, fact) }
}
