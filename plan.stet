// Works out what has to be asked before a fact can be.

import bitset { BitSet }

import ./rule_table { RuleTable, is_order }

// A fact that has an answer counts as answered, even if it has been refused too.
pub type Standing = open | answered | refused

// The goal, followed by the unanswered facts that it waits for, directly or through each other.
// It's none if any of those can't be asked.
pub fn plan_for(goal: Size, rules: RuleTable, standings: [Standing]) -> List<Size>? {
  proved require standings.size == rules.facts.size and goal < standings.size
  claim match result {
    some(plan) => is_exact_plan(plan, rules, standings) and plan[0] == goal
    none => not is_within_reach(goal, rules, standings)
  }

  claim never panics
  claim terminates

  if standings[goal] != :open { return none }

  var plan: List<Size> = [goal], planned = BitSet.of([goal]), at: Size = 0
  while at < plan.size {
    decreases standings.size - at
    invariant is_unavoidable(plan, rules, standings)
    invariant at <= plan.size and plan.all_distinct(fact => fact)
    invariant every fact: Size { planned.has(fact) == plan.has(fact) }
    invariant every done in 0..at { is_provided_for(plan[done], plan, rules, standings) }

    proof pigeonhole_in_range(plan, fact => fact, 0, standings.size)
    later = plan[at]
    for position, earlier in rules.prerequisites[later] {
      invariant is_plan(plan, rules, standings) and plan[0] == goal
      invariant is_unavoidable(plan, rules, standings) and plan.all_distinct(fact => fact)
      invariant every fact: Size { planned.has(fact) == plan.has(fact) }
      invariant every i in 0..position {
        standings[rules.prerequisites[later][i]] == :answered
          or plan.has(rules.prerequisites[later][i])
      }

      // The chain that led to the later fact gets one step longer.
      prove every steps in 0..plan.size {
        if rules.depends_on(goal, later, steps) { rules.depends_on(goal, earlier, steps + 1) }
      }

      proof prerequisite_is_unavoidable(plan, later, earlier, rules, standings)
      match standings[earlier] {
        :open => if planned.add(earlier) { plan.push(earlier) }
        :answered => {}
        :refused => return none
      }
    }

    at += 1
  }

  plan
}

pub fn is_ready(fact: Size, rules: RuleTable, standings: [Standing]) -> Bool {
  proved require standings.size == rules.facts.size and fact < standings.size
  claim result == waits_for_nothing(fact, rules, standings)

  rules.prerequisites[fact].all(earlier => standings[earlier] == :answered)
}

proof fn prerequisite_is_unavoidable(
  plan: [Size],
  later: Size,
  earlier: Size,
  rules: RuleTable,
  standings: [Standing],
) {
  require plan.size > 0,
    is_unavoidable(plan, rules, standings),
    plan.has(later),
    later < rules.facts.size
  require rules.prerequisites[later].has(earlier)
  claim if standings.get(earlier) == :open { is_unavoidable(plan + [earlier], rules, standings) }
  claim if standings.get(earlier) == :refused { not is_within_reach(plan[0], rules, standings) }
}

// Since facts can't wait for each other, a route always has somewhere to start.
pub proof fn route_has_a_start(route: [Size], rules: RuleTable, standings: [Standing]) {
  require standings.size == rules.facts.size, route.size > 0, is_route(route, rules, standings)
  claim any fact in route { waits_for_nothing(fact, rules, standings) }

  prove every levels: List<Size> {
    if is_order(levels, rules.facts) {
      any fact in route { waits_for_nothing(fact, rules, standings) }
    }
  } by {
    descend(route[0], levels, route, rules, standings)
  }
}

proof fn descend(
  from: Size,
  levels: [Size],
  route: [Size],
  rules: RuleTable,
  standings: [Standing],
) {
  require standings.size == rules.facts.size, is_route(route, rules, standings), route.has(from)
  require is_order(levels, rules.facts)
  claim any fact in route { waits_for_nothing(fact, rules, standings) }
  decreases levels[from]

  if rules.prerequisites[from].first_where(it => standings[it] != :answered) is some(earlier) {
    descend(earlier, levels, route, rules, standings)
  }
}

// The claims are written in terms of these definitions, which are never compiled.

// It has all that's needed to reach its goal and nothing else, and has each fact once.
pub spec fn is_exact_plan(plan: [Size], rules: RuleTable, standings: [Standing]) -> Bool {
  is_plan(plan, rules, standings)
    and is_route(plan, rules, standings)
    and is_unavoidable(plan, rules, standings)
    and plan.all_distinct(fact => fact)
}

// A *route* is some open facts that wait for nothing but answered facts and each other, so that all
// of them could be asked.
pub spec fn is_route(route: [Size], rules: RuleTable, standings: [Standing]) -> Bool {
  every fact in route {
    standings.get(fact) == :open and is_provided_for(fact, route, rules, standings)
  }
}

spec fn is_provided_for(
  fact: Size,
  route: [Size],
  rules: RuleTable,
  standings: [Standing],
) -> Bool {
  fact < rules.facts.size and every earlier in rules.prerequisites[fact] {
    standings.get(earlier) == :answered or route.has(earlier)
  }
}

pub spec fn waits_for_nothing(fact: Size, rules: RuleTable, standings: [Standing]) -> Bool {
  fact < rules.facts.size
    and every earlier in rules.prerequisites[fact] { standings.get(earlier) == :answered }
}

pub spec fn is_within_reach(goal: Size, rules: RuleTable, standings: [Standing]) -> Bool {
  any route: List<Size> { route.has(goal) and is_route(route, rules, standings) }
}

// Every route to the plan's goal has all of its steps.
spec fn is_unavoidable(plan: [Size], rules: RuleTable, standings: [Standing]) -> Bool {
  opaque

  plan.size > 0 and every route: List<Size> {
    if route.has(plan[0]) and is_route(route, rules, standings) {
      every fact in plan { route.has(fact) }
    }
  }
}

// Every step is open, and is the goal or something that the goal depends on.
spec fn is_plan(plan: [Size], rules: RuleTable, standings: [Standing]) -> Bool {
  plan.size > 0 and every fact in plan {
    standings.get(fact) == :open
      and any steps in 0..plan.size { rules.depends_on(plan[0], fact, steps) }
  }
}
