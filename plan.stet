// Works out what has to be asked before a fact can be: every fact in its chain that has no answer,
// even one that's above a fact that has.

import bitset { BitSet }

import ./rule_table { RuleTable, is_order }

part proofs/plan

// A fact is closed if it's refused or barred, unless it has an answer.
pub type Standing = open | answered | closed

// A fact's *holdups* are its prerequisites, with the answered stretches of its chain skipped, so
// that each plan needn't walk them again. It has none just when its whole chain is answered.
pub fn find_holdups(rules: RuleTable, standings: [Standing]) -> List<List<Size>> {
  proved require standings.size == rules.facts.size
  claim are_all_holdups(result, rules, standings)
  claim never panics

  var holdups = List.filled(standings.size, List<Size>())
  for at, fact in rules.order {
    invariant every i in 0..at {
      are_holdups(holdups[rules.order[i]], rules.order[i], rules, standings)
    }

    holdups[fact] = holdups_of(fact, rules, standings, holdups)
  }

  holdups
}

fn holdups_of(
  fact: Size,
  rules: RuleTable,
  standings: [Standing],
  holdups: [List<Size>],
) -> List<Size> {
  proved require standings.size == rules.facts.size and holdups.size == standings.size
  proved require fact < standings.size and every earlier in rules.prerequisites[fact] {
    are_holdups(holdups[earlier], earlier, rules, standings)
  }

  claim are_holdups(result, fact, rules, standings)
  claim never panics

  var found = List<Size>()
  for at, earlier in rules.prerequisites[fact] {
    // What's found leads to all that's unanswered at or above each prerequisite that's done.
    invariant every i in 0..at {
      covers(found, rules.prerequisites[fact][i], rules, standings)
    }

    proof holdups_pass_down(fact, earlier, holdups[earlier], rules, standings)

    // An answered fact isn't skipped if it has several holdups. Copying those to every fact below
    // it could take memory by the square of a chain's length.
    if standings[earlier] == :answered and holdups[earlier].size <= 1 {
      found.extend(holdups[earlier])
    } else {
      found.push(earlier)
    }
  }

  proof prerequisites_cover_the_chain(found, fact, rules, standings)
  found.dedup()
  found
}

// The goal, followed by the unanswered facts in its chain. It's none if any of those can't be
// asked.
pub fn plan_for(
  goal: Size,
  rules: RuleTable,
  standings: [Standing],
  holdups: [List<Size>],
) -> List<Size>? {
  proved require are_all_holdups(holdups, rules, standings) and goal < standings.size
  claim match result {
    some(plan) => is_exact_plan(plan, rules, standings) and plan[0] == goal
    none => not is_within_reach(goal, rules, standings)
  }

  claim never panics
  claim terminates

  if standings[goal] != :open { return none }

  var reached: List<Size> = [goal], seen = BitSet.of([goal]), at: Size = 0
  while at < reached.size {
    decreases standings.size - at
    invariant is_walk(reached, goal, rules, standings) and at <= reached.size
    invariant every fact: Size { seen.has(fact) == reached.has(fact) }

    // Every holdup of the facts that are done has been reached, so at the end none is missed.
    invariant every done in 0..at {
      every earlier in holdups[reached[done]] { reached.has(earlier) }
    }

    proof pigeonhole_in_range(reached, fact => fact, 0, standings.size)
    later = reached[at]
    for position, earlier in holdups[later] {
      invariant is_walk(reached, goal, rules, standings)
      invariant every i in 0..position { reached.has(holdups[later][i]) }

      proof rules.chains_join(goal, later, earlier)
      if standings[earlier] == :closed { return none }
      if seen.add(earlier) { reached.push(earlier) }
    }

    at += 1
  }

  proof walk_finds_all(reached, goal, rules, standings, holdups)
  reached.filter(fact => standings[fact] == :open)
}

// The claims are written in terms of these definitions, which are never compiled.

// Whether the fact has no answer, and is either the goal or in the goal's chain.
pub spec fn is_step_to(goal: Size, fact: Size, rules: RuleTable, standings: [Standing]) -> Bool {
  fact < standings.size
    and standings[fact] != :answered
    and (fact == goal or rules.waits_for(goal, fact))
}

// It starts with its goal, and has each step to that once and nothing else. None is closed.
pub spec fn is_exact_plan(plan: [Size], rules: RuleTable, standings: [Standing]) -> Bool {
  plan.size > 0
    and (every fact: Size {
      plan.has(fact) == is_step_to(plan[0], fact, rules, standings)
    })
    and (every fact in plan { standings.get(fact) == :open })
    and plan.all_distinct(fact => fact)
}

pub spec fn is_ready(fact: Size, rules: RuleTable, standings: [Standing]) -> Bool {
  every earlier: Size {
    if earlier < standings.size and rules.waits_for(fact, earlier) {
      standings[earlier] == :answered
    }
  }
}

pub spec fn is_within_reach(goal: Size, rules: RuleTable, standings: [Standing]) -> Bool {
  standings.get(goal) == :open and every earlier, standing in standings {
    if rules.waits_for(goal, earlier) { standing != :closed }
  }
}

pub spec fn are_all_holdups(
  holdups: [List<Size>],
  rules: RuleTable,
  standings: [Standing],
) -> Bool {
  standings.size == rules.facts.size
    and holdups.size == standings.size
    and every fact in 0..holdups.size { are_holdups(holdups[fact], Size(fact), rules, standings) }
}

// Each is a holdup, and between them they lead to all the unanswered facts in the fact's chain.
spec fn are_holdups(holdups: [Size], fact: Size, rules: RuleTable, standings: [Standing]) -> Bool {
  (every holdup in holdups { is_holdup(holdup, fact, rules, standings) }) and every step: Size {
    if step < standings.size and standings[step] != :answered and rules.waits_for(fact, step) {
      any holdup in holdups { is_step_to(holdup, step, rules, standings) }
    }
  }
}

// It's in the fact's chain, and is unanswered or waits for a fact that is.
spec fn is_holdup(holdup: Size, fact: Size, rules: RuleTable, standings: [Standing]) -> Bool {
  holdup < standings.size
    and rules.waits_for(fact, holdup)
    and any step: Size { is_step_to(holdup, step, rules, standings) }
}

// Between them, these lead to every step to the goal.
spec fn covers(holdups: [Size], goal: Size, rules: RuleTable, standings: [Standing]) -> Bool {
  every step: Size {
    if is_step_to(goal, step, rules, standings) {
      any holdup in holdups { is_step_to(holdup, step, rules, standings) }
    }
  }
}

// It starts at the goal, stays in its chain, and meets no fact twice and none that's closed.
spec fn is_walk(reached: [Size], goal: Size, rules: RuleTable, standings: [Standing]) -> Bool {
  reached.size > 0
    and reached[0] == goal
    and reached.all_distinct(fact => fact)
    and every fact in reached {
      fact < standings.size
        and standings[fact] != :closed
        and (fact == goal or rules.waits_for(goal, fact))
    }
}
