// Picks the next question.

import ./bars
import ./chains
import ./live
import ./narrowing { Narrowing }
import ./plan {
  Standing, are_all_holdups, find_holdups, is_exact_plan, is_ready, is_step_to, is_within_reach,
  plan_for, plan_has_a_start, ready_without_holdups,
}
import ./region { Region }
import ./relevance
import ./rule_table { RuleTable }

// The fact to ask, and the one that it's asked for, which may be the same.
pub data Proposal { fact: Size, goal: Size }

pub type Pick =
  | ask(Proposal)
  | on_hold  // Some facts are useful, but all of those are held.
  | stuck    // No fact is useful.

type Rank = (F64, F64, F64, Size)
data Offer { goal: Size, rank: Rank }

// Finds the fact that promises the most narrowing for its cost, counting the cost of all that it
// waits for, and proposes a first step toward it. It passes over the facts that are `held`.
pub fn propose(
  rules: RuleTable,
  known: Region,
  live_rows: [Size],
  standings: [Standing],
  held: [Bool],
) -> Pick {
  proved require live.are_live_rows(live_rows, known, rules) and standings.size == rules.facts.size
  proved require held.size == rules.facts.size
  claim if result is :ask(Proposal { fact, goal }) {
    standings.get(fact) == :open
      and standings.get(goal) == :open
      and fact < rules.facts.size
      and is_ready(fact, rules, standings)
      and relevance.is_tested(goal, rules, live_rows)
  }

  claim match result {
    :ask(Proposal { fact, goal }) => is_useful(goal, rules, known, standings)
      and not held[goal]
      and is_step_to(goal, fact, rules, standings)
    :on_hold => (any goal in 0..standings.size { is_useful(goal, rules, known, standings) })
      and every goal, is_held in held { is_held or not is_useful(goal, rules, known, standings) }
    :stuck => every goal in 0..standings.size { not is_useful(goal, rules, known, standings) }
  }

  claim if result is :ask(Proposal { fact, goal }) {
    puts_threats_first(fact, goal, rules, known, standings)
  }

  claim never panics

  Narrowing { gains, candidates } = narrowing.measure(rules, known, live_rows)
  holdups = find_holdups(rules, standings)
  goals = best_first(candidates, rules, standings, held, holdups, gains)
  for at, goal in goals {
    invariant every done in 0..at { not is_useful(goals[done], rules, known, standings) }

    plan = plan_for(goal, rules, standings, holdups) else continue

    // This takes a search, so it's left until last.
    if not relevance.matters(goal, rules, known, live_rows) { continue }
    if held[goal] { return :on_hold }

    fact = first_step(plan, rules, known, standings, holdups, gains)
    return :ask(Proposal { fact, goal })
  }

  :stuck
}

// The order in which to try these facts as goals. It may leave out any that's out of reach. Those
// that are held come last, and needn't be priced, since none of them will be asked for.
fn best_first(
  candidates: [Size],
  rules: RuleTable,
  standings: [Standing],
  held: [Bool],
  holdups: [List<Size>],
  gains: [List<i128>],
) -> List<Size> {
  proved require are_all_holdups(holdups, rules, standings) and gains.size == rules.facts.size
  proved require held.size == rules.facts.size and every goal in candidates { goal < held.size }
  claim every goal in result { goal < held.size }
  claim every goal in candidates {
    if is_within_reach(goal, rules, standings) { result.has(goal) }
  }

  claim every later, goal in result {
    every earlier in 0..later { held[goal] or not held[result[earlier]] }
  }

  claim never panics

  var offers = List<Offer>()
  for at, goal in candidates {
    invariant every offer in offers { offer.goal < held.size and not held[offer.goal] }
    invariant every done in candidates[..at] {
      if is_within_reach(done, rules, standings) and not held[done] {
        any offer in offers { offer.goal == done }
      }
    }

    if not held[goal] and plan_for(goal, rules, standings, holdups) is some(plan) {
      offers.push(Offer { goal, rank: rank(plan, rules, gains) })
    }
  }

  offers.sort_by(offer => offer.rank)
  ranked = offers.map(offer => offer.goal)
  prove every goal in ranked { goal < held.size and not held[goal] }
  ranked + candidates.filter(goal => held[goal])
}

// The best of a plan's facts that can be asked now. Those that could bar its goal go first, with
// their chains, so that nobody pays to prepare for a fact that turns out not to be allowed.
fn first_step(
  plan: [Size],
  rules: RuleTable,
  known: Region,
  standings: [Standing],
  holdups: [List<Size>],
  gains: [List<i128>],
) -> Size {
  proved require are_all_holdups(holdups, rules, standings) and gains.size == rules.facts.size
  proved require is_exact_plan(plan, rules, standings) and live.is_region_of(known, rules)
  claim plan.has(result) and is_ready(result, rules, standings)
  claim puts_threats_first(result, plan[0], rules, known, standings)
  claim never panics

  proof plan_has_a_start(plan[0], plan, rules, standings)
  prove every fact in plan {
    (holdups[fact].size == 0) == is_ready(fact, rules, standings)
  } by {
    ready_without_holdups(holdups[fact], fact, rules, standings)
  }

  ready = plan.filter(fact => holdups[fact].is_empty())
  prove ready.size > 0
  prove every fact in ready {
    fact < rules.facts.size and plan.has(fact) and is_ready(fact, rules, standings)
  }

  goes_first = chains.spread_up(bars.find_threats(plan[0], rules, known), rules)
  firsts = ready.filter(fact => goes_first[fact])

  // An unanswered threat is a step of the plan, so something on the way to it is ready.
  prove every threat, standing in standings {
    if standing != :answered and bars.is_threat(threat, plan[0], rules, known) {
      any fact in ready { goes_first[fact] }
    }
  } by {
    bars.threat_is_in_chain(threat, plan[0], rules, known)
    plan_has_a_start(threat, plan, rules, standings)
  }

  group = if firsts.is_empty() { ready } else { firsts }
  ranks = group.map(fact => rank([fact], rules, gains))
  group[ranks.find_min_by(it => it) else never]
}

// A key that sorts the best plan first: by its goal's narrowing for each unit of cost, then by that
// narrowing, then by cost, and then by the table's order. Floats keep large costs from overflowing,
// and dividing only once makes equal ratios tie.
fn rank(plan: [Size], rules: RuleTable, gains: [List<i128>]) -> Rank {
  proved require gains.size == rules.facts.size
  proved require plan.size > 0 and every fact in plan { fact < rules.facts.size }
  claim never panics

  goal = plan[0]
  gain = gains[goal].sum(pairs => F64(pairs))
  choice_count = F64(rules.facts[goal].choices.size)
  cost = plan.sum(fact => F64(rules.facts[fact].cost))
  value = if gain == 0.0 { 0.0 } else { gain / (choice_count * cost) }  // Infinite if it's free.
  (-value, -gain / choice_count, cost, goal)
}

// Whether this fact could change the outcome, and no refusal or bar stands in the way of asking it.
pub spec fn is_useful(goal: Size, rules: RuleTable, known: Region, standings: [Standing]) -> Bool {
  relevance.could_change_outcome(goal, known, rules) and is_within_reach(goal, rules, standings)
}

// While an unanswered fact is a threat to the goal, this one is a threat too, or is in one's chain.
pub spec fn puts_threats_first(
  fact: Size,
  goal: Size,
  rules: RuleTable,
  known: Region,
  standings: [Standing],
) -> Bool {
  every waiting, standing in standings {
    if standing != :answered and bars.is_threat(waiting, goal, rules, known) {
      any threat in 0..standings.size {
        bars.is_threat(threat, goal, rules, known) and rules.leads_to(fact, threat)
      }
    }
  }
}
