// Ties what's proved of regions and plans to the words of an interview's claims.

part of interview

proof fn unsettled_by(interview: Interview, one: Int, other: Int) {
  require interview.is_live(one), interview.is_live(other)
  require interview.rules.outcomes[one] != interview.rules.outcomes[other]
  claim interview.is_unsettled()
}

proof fn live_rows_agree(interview: Interview, known: Region) {
  require every world: World { known.has(world) == interview.allows(world) }
  claim every row: Size {
    interview.is_live(row) == live.is_live(row, known, interview.rules.patterns)
  }
}

proof fn standings_agree(interview: Interview, standings: [Standing]) {
  require interview.has_standings(standings)
  claim every fact: Size {
    interview.is_within_reach(fact) == plan.is_within_reach(fact, interview.rules, standings)
  }

  prove every fact: Size {
    every earlier in 0..standings.size {
      if interview.rules.waits_for(fact, earlier) and interview.is_barred(earlier) {
        interview.is_barred(fact)
      }
    }
  } by {
    bars.bars_pass_down(fact, earlier, interview.rules, interview.answers)
  }
}

// A threat either has an answer that bars the goal, or has none and could bar it.
proof fn threats_agree(interview: Interview, goal: Size, known: Region) {
  require interview.is_known(known)
  claim every fact in 0..interview.answers.size {
    bars.is_threat(fact, goal, interview.rules, known)
      == (interview.has_answer_that_bars(fact, goal) or interview.could_bar(fact, goal))
  }
}

proof fn answered_facts_change_nothing(interview: Interview) {
  claim every fact, answer in interview.answers {
    if answer is not none { not interview.could_change_outcome(fact) }
  }
}

proof fn changes_agree(interview: Interview, known: Region) {
  require every world: World { known.has(world) == interview.allows(world) }
  claim every fact in 0..interview.answers.size {
    interview.could_change_outcome(fact)
      == relevance.could_change_outcome(fact, known, interview.rules)
  }
}

// Some fact could change an unsettled outcome, and only a refusal or a bar can block it.
proof fn stuck_takes_a_refusal_or_bar(interview: Interview) {
  require interview.is_unsettled(), interview.has_no_useful_fact()
  claim interview.has_standing_refusal() or interview.has_barred_fact()

  some_fact_matters(interview)
}

pub proof fn stuck_blocks_all_that_matters(interview: Interview, list: [Blocked]) {
  require interview.is_unsettled(), interview.has_no_useful_fact()
  require interview.is_all_that_is_blocked(list)
  claim list.size > 0 and interview.is_all_that_matters(list)

  some_fact_matters(interview)
  prove every fact in 0..interview.answers.size {
    interview.is_blocked(fact) == interview.could_change_outcome(fact)
  }
}

pub proof fn nothing_matters_once_settled(interview: Interview, list: [Blocked]) {
  require not interview.is_unsettled(), interview.is_all_that_is_blocked(list)
  claim list.size == 0

  prove every fact: Size { not interview.is_blocked(fact) }
}

proof fn some_fact_matters(interview: Interview) {
  require interview.is_unsettled()
  claim has_fact_that_matters(interview)

  prove every one: World {
    every other: World {
      if interview.allows(one)
          and interview.allows(other)
          and interview.rules.outcome_in(one) != interview.rules.outcome_in(other) {
        has_fact_that_matters(interview)
      }
    }
  } by {
    change_one_at_a_time(interview, one, other, one.size)
  }
}

spec fn has_fact_that_matters(interview: Interview) -> Bool {
  any fact, answer in interview.answers { answer is none and interview.could_change_outcome(fact) }
}

// Turns one world into the other a fact at a time. The outcome has to change on the way.
proof fn change_one_at_a_time(interview: Interview, one: World, other: World, same_from: Size) {
  require interview.allows(one), interview.allows(other), same_from <= one.size
  require interview.rules.outcome_in(one) != interview.rules.outcome_in(other)
  require every at in same_from..one.size { one[at] == other[at] }
  claim has_fact_that_matters(interview)
  decreases same_from

  if same_from > 0 {
    fact = same_from - 1
    between = one.with_item_at(fact, other[fact])
    prove interview.allows(between) and differ_only_in(fact, one, between)
    if interview.rules.outcome_in(between) == interview.rules.outcome_in(one) {
      change_one_at_a_time(interview, between, other, fact)
    } else {
      prove if interview.answers[fact] is not none { between == one }
    }
  }
}

pub proof fn one_fewer_open(before: Interview, after: Interview, closed: Size) {
  require after.is_about(before.rules), before.is_open(closed), not after.is_open(closed)
  require every fact in 0..before.answers.size {
    fact == closed or after.is_open(fact) == before.is_open(fact)
  }

  claim after.open_count() == before.open_count() - 1

  count_differs_at(
    range_list(0, before.rules.facts.size),
    closed,
    fact => before.is_open(fact),
    fact => after.is_open(fact),
  )
}
