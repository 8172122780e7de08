// The next step of an interview, and what makes a question the right one to ask.

part of interview

// `needed_for` is the fact that a live row needs. It's either `fact`, or one that waits for `fact`.
pub data Question { fact: Text, choices: List<Text>, cost: Int, needed_for: Text }

pub type Step =
  | ask(Question)
  | settled(outcome: Text)  // The table gives this, however the other questions are answered.
  | no_match                // No row matches, however the other questions are answered.
  | stuck(Remaining)        // Refusals or bars block every question that could matter.
  | on_hold(Remaining)      // Every question that's left is put off, or waits for one that is.

// Says what to ask, or else how the interview has ended or why it can't go on. It changes nothing.
pub fn Interview.next(self) -> Step {
  // An early outcome is the one that the table gives however the other questions are answered, and
  // it's returned as soon as there is one.
  claim match result {
    :settled(outcome) => every world: World {
      if @allows(world) { @rules.outcome_in(world) == outcome }
    }
    :no_match => every world: World {
      if @allows(world) { @rules.outcome_in(world) is none }
    }
    :ask(_) => @is_unsettled()
    :stuck(remaining) | :on_hold(remaining) => @is_unsettled() and @is_described_by(remaining)
  }

  // A question is asked whenever one that isn't held could help, and only then.
  claim if result is :ask(question) { @may_ask(question.fact) and @is_needed(question) }
  claim if result is :ask(question) { @is_worth_asking(question) and @is_as_in_table(question) }
  claim if result is :stuck(_) { @has_no_useful_fact() }
  claim if result is :on_hold(_) { @is_on_hold() }

  // No question is asked while it's held, or the fact that it's needed for is.
  claim if result is :ask(question) {
    @is_not_held(question.fact) and @is_not_held(question.needed_for)
  }

  // No question is asked while an answer bars it, or bars the fact that it's needed for.
  claim if result is :ask(question) {
    @is_allowed(question.fact) and @is_allowed(question.needed_for)
  }

  // Nothing is prepared for a fact until it's known to be allowed, except to find that out.
  claim if result is :ask(question) { @is_in_turn(question) }

  // Only a refusal or a bar can leave an interview stuck.
  claim if result is :stuck(_) { @has_standing_refusal() or @has_barred_fact() }

  live_rows = @live_rows()
  outcome = @rules.outcomes[live_rows[0]]
  if live_rows.all(row => @rules.outcomes[row] == outcome) {
    return if outcome is some(text) { :settled(text) } else { :no_match }
  }

  // Two live rows that disagree come from two worlds that disagree.
  prove every row in live_rows {
    if @rules.outcomes[row] != outcome { @is_unsettled() }
  } by {
    unsettled_by(self, row, live_rows[0])
  }

  known = @known()
  standings = @standings()
  proof live_rows_agree(self, known)
  proof standings_agree(self, standings)
  proof changes_agree(self, known)
  match choose.propose(@rules, known, live_rows, standings, @held()) {
    :ask(proposal) => {
      prove @is_useful(proposal.goal) and @is_step_to(proposal.goal, proposal.fact)
      proof threats_agree(self, proposal.goal, known)
      prove @is_next_for(proposal.goal, proposal.fact)
      :ask(@question_for(proposal))
    }
    :on_hold => :on_hold(@describe(live_rows))
    :stuck => {
      proof stuck_takes_a_refusal_or_bar(self)
      :stuck(@describe(live_rows))
    }
  }
}

fn Interview.question_for(self, proposal: Proposal) -> Question {
  proved require proposal.fact < @rules.facts.size and proposal.goal < @rules.facts.size

  fact = @rules.facts[proposal.fact]
  needed_for = @rules.facts[proposal.goal].name
  Question { fact: fact.name, choices: fact.choices, cost: fact.cost, needed_for }
}

// The claims are written in terms of these definitions, which are never compiled.

// The fact hasn't been answered or refused, and every fact in its chain has an answer.
pub spec fn Interview.may_ask(self, name: Str) -> Bool {
  any at, fact in @rules.facts {
    fact.name == name
      and @answers[at] is none
      and not @refused[at]
      and every earlier, answer in @answers {
        if @rules.waits_for(at, earlier) { answer is not none }
      }
  }
}

pub spec fn Interview.is_as_in_table(self, question: Question) -> Bool {
  every fact in @rules.facts {
    if fact.name == question.fact {
      question.choices == fact.choices and question.cost == fact.cost
    }
  }
}

// A live row tests the fact that the question is needed for, which could still be asked, and which
// either is the question's own fact or depends on it.
pub spec fn Interview.is_needed(self, question: Question) -> Bool {
  any goal, wanted in @rules.facts {
    wanted.name == question.needed_for
      and @answers[goal] is none
      and not @refused[goal]
      and (any at, row in @rules.rows {
        @is_live(at) and any condition in row.when { condition.0 == wanted.name }
      })
      and any at, fact in @rules.facts {
        fact.name == question.fact and (at == goal or @rules.waits_for(goal, at))
      }
  }
}

// The fact that the question is needed for is useful, and can't be reached without asking it.
pub spec fn Interview.is_worth_asking(self, question: Question) -> Bool {
  any goal, wanted in @rules.facts {
    wanted.name == question.needed_for
      and @is_useful(goal)
      and any at, fact in @rules.facts { fact.name == question.fact and @is_step_to(goal, at) }
  }
}

// The fact has no answer, and is either the goal or in the goal's chain.
spec fn Interview.is_step_to(self, goal: Size, fact: Size) -> Bool {
  fact < @answers.size and @answers[fact] is none and (fact == goal or @rules.waits_for(goal, fact))
}

// While some fact could bar the one that the question is needed for, the question is about such a
// fact, or one in its chain.
pub spec fn Interview.is_in_turn(self, question: Question) -> Bool {
  every goal, wanted in @rules.facts {
    every at, fact in @rules.facts {
      if wanted.name == question.needed_for and fact.name == question.fact {
        @is_next_for(goal, at)
      }
    }
  }
}

spec fn Interview.is_next_for(self, goal: Int, fact: Int) -> Bool {
  (every other in 0..@answers.size { not @could_bar(other, goal) })
    or any other in 0..@answers.size { @could_bar(other, goal) and @rules.leads_to(fact, other) }
}
