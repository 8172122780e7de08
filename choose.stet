// Picks the next question.

import ./live
import ./narrowing
import ./plan { Standing, is_plan, is_ready, plan_for }
import ./region { Region }
import ./relevance
import ./rule_table { RuleTable }

// The fact to ask, and the one that it's asked for, which may be the same.
pub data Proposal { fact: Size, goal: Size }

// Finds the fact that promises the most narrowing for its cost, counting the cost of all that it
// waits for, and proposes a first step toward it. It returns none if no question can help.
pub fn propose(
  rules: RuleTable,
  known: Region,
  live_rows: [Size],
  standings: [Standing],
) -> Proposal? {
  proved require live.are_live_rows(live_rows, known, rules) and standings.size == rules.facts.size
  claim if result is some(Proposal { fact, goal }) {
    standings.get(fact) == :open
      and standings.get(goal) == :open
      and fact < rules.facts.size
      and (every earlier in rules.prerequisites[fact] { standings.get(earlier) == :answered })
      and relevance.is_tested(goal, rules, live_rows)
      and any steps: Size { rules.depends_on(goal, fact, steps) }
  }

  gains = narrowing.total_narrowing(rules, known, live_rows)
  var plans = List<List<Size>>()
  for goal, gain in gains {
    invariant every plan in plans { is_plan(plan, rules, standings) }

    if gain > 0 and plan_for(goal, rules, standings) is some(plan) { plans.push(plan) }
  }

  for plan in plans.sorted_by(plan => rank(plan, rules, gains)) {
    // This takes a search, so it's left until last.
    if not relevance.matters(plan[0], rules, known, live_rows) { continue }

    ready = plan.filter(fact => is_ready(fact, rules, standings))
    fact = ready.min_by(fact => rank([fact], rules, gains)) else panic("a table has no cycles")
    return Proposal { fact, goal: plan[0] }
  }

  none
}

// A key that sorts the best plan first: by its goal's narrowing for each unit of cost, then by that
// narrowing, then by cost, and then by the table's order. Floats keep large costs from overflowing,
// and dividing only once makes equal ratios tie.
fn rank(plan: [Size], rules: RuleTable, gains: [Int]) -> (F64, F64, F64, Size) {
  goal = plan[0]
  gain = F64(gains[goal])
  choice_count = F64(rules.facts[goal].choices.size)
  cost = plan.sum(fact => F64(rules.facts[fact].cost))
  value = if gain == 0.0 { 0.0 } else { gain / (choice_count * cost) }  // Infinite if it's free.
  (-value, -gain / choice_count, cost, goal)
}
