// Picks the next question.

import ./live
import ./narrowing
import ./plan { Standing, is_plan, is_ready, is_route, plan_for, route_has_a_start }
import ./region { Region }
import ./relevance
import ./rule_table { RuleTable }

// The fact to ask, and the one that it's asked for, which may be the same.
pub data Proposal { fact: Size, goal: Size }

type Rank = (F64, F64, F64, Size)
data Offer { rank: Rank, plan: List<Size> }

// Finds the fact that promises the most narrowing for its cost, counting the cost of all that it
// waits for, and proposes a first step toward it. It returns none if no question can help.
pub fn propose(
  rules: RuleTable,
  known: Region,
  live_rows: [Size],
  standings: [Standing],
) -> Proposal? {
  proved require live.are_live_rows(live_rows, known, rules) and standings.size == rules.facts.size
  claim if result is some(Proposal { fact, goal }) {
    standings.get(fact) == :open
      and standings.get(goal) == :open
      and fact < rules.facts.size
      and (every earlier in rules.prerequisites[fact] { standings.get(earlier) == :answered })
      and relevance.is_tested(goal, rules, live_rows)
      and any steps: Size { rules.depends_on(goal, fact, steps) }
  }

  gains = narrowing.doubt_removed(rules, known, live_rows)
  var offers = List<Offer>()
  for goal, gain in gains {
    invariant every offer in offers {
      is_plan(offer.plan, rules, standings) and is_route(offer.plan, rules, standings)
    }

    if gain.any(pairs => pairs > 0) and plan_for(goal, rules, standings) is some(plan) {
      offers.push(Offer { rank: rank(plan, rules, gains), plan })
    }
  }

  for offer in offers.sorted_by(offer => offer.rank) {
    plan = offer.plan

    // This takes a search, so it's left until last.
    if not relevance.matters(plan[0], rules, known, live_rows) { continue }

    return Proposal { fact: first_step(plan, rules, standings, gains), goal: plan[0] }
  }

  none
}

// The best of a plan's facts that can be asked now.
fn first_step(plan: [Size], rules: RuleTable, standings: [Standing], gains: [List<i128>]) -> Size {
  proved require standings.size == rules.facts.size and gains.size == rules.facts.size
  proved require plan.size > 0 and is_route(plan, rules, standings)
  claim result < rules.facts.size and plan.has(result) and is_ready(result, rules, standings)
  claim never panics

  proof route_has_a_start(plan, rules, standings)
  ready = plan.filter(fact => is_ready(fact, rules, standings))
  prove ready.size > 0
  prove every fact in ready {
    fact < rules.facts.size and plan.has(fact) and is_ready(fact, rules, standings)
  }

  ranks = ready.map(fact => rank([fact], rules, gains))
  ready[ranks.find_min_by(it => it) else panic("a table has no cycles")]
}

// A key that sorts the best plan first: by its goal's narrowing for each unit of cost, then by that
// narrowing, then by cost, and then by the table's order. Floats keep large costs from overflowing,
// and dividing only once makes equal ratios tie.
fn rank(plan: [Size], rules: RuleTable, gains: [List<i128>]) -> Rank {
  proved require gains.size == rules.facts.size
  proved require plan.size > 0 and every fact in plan { fact < rules.facts.size }
  claim never panics

  goal = plan[0]
  gain = gains[goal].sum(pairs => F64(pairs))
  choice_count = F64(rules.facts[goal].choices.size)
  cost = plan.sum(fact => F64(rules.facts[fact].cost))
  value = if gain == 0.0 { 0.0 } else { gain / (choice_count * cost) }  // Infinite if it's free.
  (-value, -gain / choice_count, cost, goal)
}
