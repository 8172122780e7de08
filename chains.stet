// Passes marks along the chains of facts. Each pass meets every link once, however many are marked.

import ./rule_table { RuleTable, is_order }

part proofs/chains

// Also marks every fact that waits for a marked one.
pub fn spread_down(take marks: List<Bool>, rules: RuleTable) -> List<Bool> {
  proved require marks.size == rules.facts.size
  claim result.size == rules.facts.size
  claim every fact, is_marked in result { is_marked == is_at_or_below(fact, old marks, rules) }
  claim never panics

  if not marks.has(true) { return marks }
  for at, fact in rules.order {
    invariant every other, is_marked in marks {
      if is_marked { is_at_or_below(other, old marks, rules) } else { not (old marks)[other] }
    }

    invariant every i in 0..at {
      marks[rules.order[i]] == is_at_or_below(rules.order[i], old marks, rules)
    }

    proof below_by_one_link(fact, old marks, rules)
    if rules.prerequisites[fact].any(earlier => marks[earlier]) { marks[fact] = true }
  }

  marks
}

// Also marks every fact that a marked one waits for.
pub fn spread_up(take marks: List<Bool>, rules: RuleTable) -> List<Bool> {
  proved require marks.size == rules.facts.size
  claim result.size == rules.facts.size
  claim every fact, is_marked in result { is_marked == is_at_or_above(fact, old marks, rules) }
  claim never panics

  if not marks.has(true) { return marks }
  for at, fact in reverse rules.order {
    invariant are_from_below(marks, old marks, rules)
    invariant are_passed_up(marks, rules.order[..at], rules)

    if not marks[fact] { continue }
    spec before = marks
    for done, earlier in rules.prerequisites[fact] {
      invariant marks.size == before.size and every other, is_marked in marks {
        is_marked == (before[other] or rules.prerequisites[fact][..done].has(other))
      }

      marks[earlier] = true
    }

    prove every earlier in rules.prerequisites[fact] {
      is_at_or_above(earlier, old marks, rules)
    } by {
      above_by_one_link(fact, earlier, old marks, rules)
    }
  }

  proof marks_reach_the_top(marks, rules)
  marks
}

// Marks one fact and its chain.
pub fn leading_to(goal: Size, rules: RuleTable) -> List<Bool> {
  proved require goal < rules.facts.size
  claim result.size == rules.facts.size
  claim every fact, is_marked in result { is_marked == rules.leads_to(fact, goal) }
  claim never panics

  spread_up(List.filled_by(rules.facts.size, fact => fact == goal), rules)
}

// The claims are written in terms of these definitions, which are never compiled.

pub spec fn is_at_or_below(fact: Int, marks: [Bool], rules: RuleTable) -> Bool {
  any marked, is_marked in marks { is_marked and rules.leads_to(marked, fact) }
}

pub spec fn is_at_or_above(fact: Int, marks: [Bool], rules: RuleTable) -> Bool {
  any marked, is_marked in marks { is_marked and rules.leads_to(fact, marked) }
}
