// What's known so far about one case, and what follows from it.

import bitset { BitSet }

import ./bars
import ./chains
import ./choose { Proposal }
import ./live
import ./narrowing
import ./plan { Standing }
import ./region { Region, World }
import ./relevance { differ_only_in }
import ./rule_table { RuleTable, find_choice, find_fact }

part interview/putting_off, interview/remaining, proofs/interview

// Everything else is worked out from these when it's wanted, so a retraction has nothing to undo.
pub type Interview {
  rules: RuleTable,
  answers: List<Size?>,
  refused: List<Bool>,
  put_off: List<Bool>,  // Which facts are put off, whether or not they have answers.
}
  claim @answers.size == @rules.facts.size and @refused.size == @rules.facts.size
  claim @put_off.size == @rules.facts.size
  claim every at, answer in @answers {
    if answer is some(choice) { choice < @rules.facts[at].choices.size }
  }
  // The table never changes, and nothing takes back a refusal.
  claim every method {
    identical(@rules, old @rules) and every at, was_refused in old @refused {
      if was_refused { @refused[at] }
    }
  }

// `needed_for` is the fact that a live row needs. It's either `fact`, or one that waits for `fact`.
pub data Question { fact: Text, choices: List<Text>, cost: Int, needed_for: Text }

pub type Step =
  | ask(Question)
  | settled(outcome: Text)  // The table gives this, however the other questions are answered.
  | no_match                // No row matches, however the other questions are answered.
  | stuck(Remaining)        // Refusals or bars block every question that could matter.
  | on_hold(Remaining)      // Every question that's left is put off, or waits for one that is.

// A fact that could change the outcome, but can't be asked. `refused` has the refused facts with no
// answer, among itself and its chain. `barred_by` has the facts whose answers fail its conditions,
// or those of a fact in its chain. Both are in the table's order.
pub data Blocked { fact: Text, refused: List<Text>, barred_by: List<Text> }

pub type AnswerError = unknown_fact(fact: Text) | unknown_choice(fact: Text, choice: Text)

AnswerError is Shown {
  fn text(self) -> Text {
    match self {
      :unknown_fact(fact) => "{fact} isn't a fact"
      :unknown_choice(fact, choice) => "{choice} isn't a choice of {fact}"
    }
  }
}

// Starts with nothing known.
pub fn Interview.new(take rules: RuleTable) -> Interview {
  claim identical(result.rules, old rules)
  claim result.answers.all(answer => answer is none) and not result.refused.has(true)
  claim not result.put_off.has(true)

  answers: List<Size?> = List.filled(rules.facts.size, none)
  refused = List.filled(rules.facts.size, false)
  put_off = List.filled(rules.facts.size, false)
  Interview { rules, answers, refused, put_off }
}

// Records an answer, in place of any earlier one. The question needn't have been proposed.
pub fn Interview.answer(edit self, fact: Str, choice: Str) fails AnswerError {
  claim succeeds == any each in @rules.facts { each.name == fact and each.choices.has(choice) }
  claim if fails {
    if any each in @rules.facts { each.name == fact } {
      fails :unknown_choice(fact, choice)
    } else {
      fails :unknown_fact(fact)
    }
  }

  claim @refused == old @refused and @put_off == old @put_off
  claim every at, each in @rules.facts {
    if succeeds and each.name == fact {
      @answers[at] is some(given) and each.choices[given] == choice
    } else {
      @answers[at] == (old @answers)[at]
    }
  }

  at = @position_of(fact)
  @answers[at] = find_choice(@rules.facts[at], choice) else fail :unknown_choice(fact, choice)
}

// Forgets this fact's answer, if it has one. All the other answers stay.
pub fn Interview.retract(edit self, fact: Str) fails AnswerError {
  claim succeeds == any each in @rules.facts { each.name == fact }
  claim if fails { fails :unknown_fact(fact) }
  claim @refused == old @refused and @put_off == old @put_off
  claim every at, each in @rules.facts {
    @answers[at] == if each.name == fact { none } else { (old @answers)[at] }
  }

  at = @position_of(fact)
  @answers[at] = none
}

// Stops this question from ever being proposed. It can still be answered, and an answer that it
// already has stays until it's retracted.
pub fn Interview.refuse(edit self, fact: Str) fails AnswerError {
  claim succeeds == any each in @rules.facts { each.name == fact }
  claim if fails { fails :unknown_fact(fact) }
  claim @answers == old @answers and @put_off == old @put_off
  claim every at, each in @rules.facts { @refused[at] == (each.name == fact or (old @refused)[at]) }

  at = @position_of(fact)
  @refused[at] = true
}

pub fn Interview.is_refused(self, fact: Str) -> Bool fails AnswerError {
  claim succeeds == any each in @rules.facts { each.name == fact }
  claim if fails { fails :unknown_fact(fact) }
  claim if succeeds { result == @has_refused(fact) }

  @refused[@position_of(fact)]
}

// The choice that was given for a fact, or none if it has no answer.
pub fn Interview.answer_to(self, fact: Str) -> Text? fails AnswerError {
  claim succeeds == any each in @rules.facts { each.name == fact }
  claim if fails { fails :unknown_fact(fact) }
  claim every at, each in @rules.facts {
    if succeeds and each.name == fact {
      match @answers[at] {
        some(given) => result == each.choices[given]
        none => result is none
      }
    }
  }

  at = @position_of(fact)
  @rules.facts[at].choices[try @answers[at]]
}

// Each unanswered fact that could change the outcome, but is refused, cut off by a refusal or
// barred, in the table's order. It changes nothing.
pub fn Interview.blocked(self) -> List<Blocked> {
  claim @is_all_that_is_blocked(result)

  known = @known()
  @blocked_facts(known).map(fact => @with_causes(fact, known))
}

// Says what to ask, or else how the interview has ended or why it can't go on. It changes nothing.
pub fn Interview.next(self) -> Step {
  // An early outcome is the one that the table gives however the other questions are answered, and
  // it's returned as soon as there is one.
  claim match result {
    :settled(outcome) => every world: World {
      if @allows(world) { @rules.outcome_in(world) == outcome }
    }
    :no_match => every world: World {
      if @allows(world) { @rules.outcome_in(world) is none }
    }
    :ask(_) => @is_unsettled()
    :stuck(remaining) | :on_hold(remaining) => @is_unsettled() and @is_described_by(remaining)
  }

  // A question is asked whenever one that isn't held could help, and only then.
  claim if result is :ask(question) { @may_ask(question.fact) and @is_needed(question) }
  claim if result is :ask(question) { @is_worth_asking(question) and @is_as_in_table(question) }
  claim if result is :stuck(_) { @has_no_useful_fact() }
  claim if result is :on_hold(_) { @is_on_hold() }

  // No question is asked while it's held, or the fact that it's needed for is.
  claim if result is :ask(question) {
    @is_not_held(question.fact) and @is_not_held(question.needed_for)
  }

  // No question is asked while an answer bars it, or bars the fact that it's needed for.
  claim if result is :ask(question) {
    @is_allowed(question.fact) and @is_allowed(question.needed_for)
  }

  // Nothing is prepared for a fact until it's known to be allowed, except to find that out.
  claim if result is :ask(question) { @is_in_turn(question) }

  // Only a refusal or a bar can leave an interview stuck.
  claim if result is :stuck(_) { @has_standing_refusal() or @has_barred_fact() }

  live_rows = @live_rows()
  outcome = @rules.outcomes[live_rows[0]]
  if live_rows.all(row => @rules.outcomes[row] == outcome) {
    return if outcome is some(text) { :settled(text) } else { :no_match }
  }

  // Two live rows that disagree come from two worlds that disagree.
  prove every row in live_rows {
    if @rules.outcomes[row] != outcome { @is_unsettled() }
  } by {
    unsettled_by(self, row, live_rows[0])
  }

  known = @known()
  standings = @standings()
  proof live_rows_agree(self, known)
  proof standings_agree(self, standings)
  proof changes_agree(self, known)
  match choose.propose(@rules, known, live_rows, standings, @held()) {
    :ask(proposal) => {
      prove @is_useful(proposal.goal) and @is_step_to(proposal.goal, proposal.fact)
      proof threats_agree(self, proposal.goal, known)
      prove @is_next_for(proposal.goal, proposal.fact)
      :ask(@question_for(proposal))
    }
    :on_hold => :on_hold(@describe(live_rows))
    :stuck => {
      proof stuck_takes_a_refusal_or_bar(self)
      :stuck(@describe(live_rows))
    }
  }
}

fn Interview.blocked_facts(self, known: Region) -> List<Size> {
  proved require @is_known(known)
  claim every fact: Size { result.has(fact) == @is_blocked(fact) }
  claim live.is_ascending(result)

  standings = @standings()
  out_of_reach = chains.spread_down(standings.map(standing => standing == :closed), @rules)
  proof standings_agree(self, standings)
  proof answered_facts_change_nothing(self)
  prove every fact, answer in @answers {
    if answer is none {
      out_of_reach[fact] == not plan.is_within_reach(fact, @rules, standings)
    }
  }

  if not out_of_reach.has(true) { return [] }

  live_rows = @live_rows()
  proof live_rows_agree(self, known)
  proof changes_agree(self, known)
  candidates = narrowing.measure(@rules, known, live_rows).candidates
  var blocked = List<Size>()
  for at, fact in candidates {
    invariant every other: Size {
      blocked.has(other) == (candidates[..at].has(other) and @is_blocked(other))
    }

    invariant live.is_ascending(blocked)

    if @answers[fact] is not none or not out_of_reach[fact] { continue }
    if relevance.matters(fact, @rules, known, live_rows) { blocked.push(fact) }
  }

  blocked
}

fn Interview.with_causes(self, fact: Size, known: Region) -> Blocked {
  proved require @is_known(known) and fact < @answers.size
  claim @has_causes(fact, result)

  in_chain = chains.leading_to(fact, @rules)
  threats = bars.find_threats(fact, @rules, known)
  proof threats_agree(self, fact, known)
  var refused = List<Text>(), barred_by = List<Text>()
  for at, other in @rules.facts {
    invariant refused == @refused_among(at, fact) and barred_by == @barring_among(at, fact)

    if @answers[at] is none {
      if in_chain[at] and @refused[at] { refused.push(other.name) }
    } else if threats[at] {
      barred_by.push(other.name)
    }
  }

  Blocked { fact: @rules.facts[fact].name, refused, barred_by }
}

fn Interview.standings(self) -> List<Standing> {
  claim @has_standings(result)

  barred = bars.find_barred(@rules, @answers)
  List.filled_by(@answers.size, fact => {
    if @answers[fact] is not none { return :answered }
    if @refused[fact] or barred[fact] { :closed } else { :open }
  })
}

fn Interview.question_for(self, proposal: Proposal) -> Question {
  proved require proposal.fact < @rules.facts.size and proposal.goal < @rules.facts.size

  fact = @rules.facts[proposal.fact]
  needed_for = @rules.facts[proposal.goal].name
  Question { fact: fact.name, choices: fact.choices, cost: fact.cost, needed_for }
}

fn Interview.position_of(self, fact: Str) -> Size fails AnswerError {
  find_fact(@rules.facts, fact) else fail :unknown_fact(fact)
}

// The claims are written in terms of these definitions, which are never compiled.

pub spec fn Interview.is_about(self, rules: RuleTable) -> Bool { identical(@rules, rules) }

// How many facts have been neither answered nor refused.
pub spec fn Interview.open_count(self) -> Int {
  claim 0 <= result <= @rules.facts.size

  range_list(0, @rules.facts.size).count(fact => @is_open(fact))
}

spec fn Interview.is_open(self, fact: Int) -> Bool {
  0 <= fact < @answers.size and @answers[fact] is none and not @refused[fact]
}

pub spec fn Interview.has_refused(self, name: Str) -> Bool {
  any at, fact in @rules.facts { fact.name == name and @refused[at] }
}

// The fact hasn't been answered or refused, and every fact in its chain has an answer.
pub spec fn Interview.may_ask(self, name: Str) -> Bool {
  any at, fact in @rules.facts {
    fact.name == name
      and @answers[at] is none
      and not @refused[at]
      and every earlier, answer in @answers {
        if @rules.waits_for(at, earlier) { answer is not none }
      }
  }
}

// No answer bars the fact.
pub spec fn Interview.is_allowed(self, name: Str) -> Bool {
  every at, fact in @rules.facts {
    if fact.name == name { not @is_barred(at) }
  }
}

spec fn Interview.is_barred(self, fact: Int) -> Bool { bars.is_barred(fact, @rules, @answers) }

spec fn Interview.has_standings(self, standings: [Standing]) -> Bool {
  standings.size == @answers.size and every fact, standing in standings {
    (standing == :answered) == (@answers[fact] is not none)
      and (standing == :open) == (@is_open(fact) and not @is_barred(fact))
  }
}

// A live row tests the fact that the question is needed for, which could still be asked, and which
// either is the question's own fact or depends on it.
pub spec fn Interview.is_needed(self, question: Question) -> Bool {
  any goal, wanted in @rules.facts {
    wanted.name == question.needed_for
      and @answers[goal] is none
      and not @refused[goal]
      and (any at, row in @rules.rows {
        @is_live(at) and any condition in row.when { condition.0 == wanted.name }
      })
      and any at, fact in @rules.facts {
        fact.name == question.fact and (at == goal or @rules.waits_for(goal, at))
      }
  }
}

// The fact that the question is needed for is useful, and can't be reached without asking it.
pub spec fn Interview.is_worth_asking(self, question: Question) -> Bool {
  any goal, wanted in @rules.facts {
    wanted.name == question.needed_for
      and @is_useful(goal)
      and any at, fact in @rules.facts { fact.name == question.fact and @is_step_to(goal, at) }
  }
}

// While some fact could bar the one that the question is needed for, the question is about such a
// fact, or one in its chain.
pub spec fn Interview.is_in_turn(self, question: Question) -> Bool {
  every goal, wanted in @rules.facts {
    every at, fact in @rules.facts {
      if wanted.name == question.needed_for and fact.name == question.fact {
        @is_next_for(goal, at)
      }
    }
  }
}

spec fn Interview.is_next_for(self, goal: Int, fact: Int) -> Bool {
  (every other in 0..@answers.size { not @could_bar(other, goal) })
    or any other in 0..@answers.size { @could_bar(other, goal) and @rules.leads_to(fact, other) }
}

// The fact has no answer, and one of its choices fails one of the goal's requirements.
spec fn Interview.could_bar(self, fact: Int, goal: Int) -> Bool {
  0 <= fact < @answers.size
    and @answers[fact] is none
    and any choice in 0..@rules.facts[fact].choices.size { @rules.bars(fact, choice, goal) }
}

pub spec fn Interview.is_as_in_table(self, question: Question) -> Bool {
  every fact in @rules.facts {
    if fact.name == question.fact {
      question.choices == fact.choices and question.cost == fact.cost
    }
  }
}

pub spec fn Interview.has_no_useful_fact(self) -> Bool {
  every fact in 0..@rules.facts.size { not @is_useful(fact) }
}

pub spec fn Interview.has_standing_refusal(self) -> Bool {
  any at, answer in @answers { answer is none and @refused[at] }
}

pub spec fn Interview.has_barred_fact(self) -> Bool {
  any at, answer in @answers { answer is none and @is_barred(at) }
}

// The fact could change the outcome, and no refusal or bar stands in the way of asking it.
spec fn Interview.is_useful(self, fact: Size) -> Bool {
  @could_change_outcome(fact) and @is_within_reach(fact)
}

// The fact isn't answered, refused or barred, and each refused fact in its chain has an answer.
spec fn Interview.is_within_reach(self, fact: Size) -> Bool {
  @is_open(fact) and not @is_barred(fact) and every earlier, answer in @answers {
    if @rules.waits_for(fact, earlier) and @refused[earlier] { answer is not none }
  }
}

// The fact has no answer, and is either the goal or in the goal's chain.
spec fn Interview.is_step_to(self, goal: Size, fact: Size) -> Bool {
  fact < @answers.size and @answers[fact] is none and (fact == goal or @rules.waits_for(goal, fact))
}

// The fact could change the outcome, which means that it has no answer, but it can't be asked.
spec fn Interview.is_blocked(self, fact: Size) -> Bool {
  fact < @answers.size and @could_change_outcome(fact) and not @is_within_reach(fact)
}

pub spec fn Interview.is_all_that_is_blocked(self, list: [Blocked]) -> Bool {
  any facts: List<Size> {
    live.is_ascending(facts)
      and (every fact: Size { facts.has(fact) == @is_blocked(fact) })
      and facts.size == list.size
      and every at, fact in facts { @has_causes(fact, list[at]) }
  }
}

// The list names every fact that could change the outcome, and no other.
pub spec fn Interview.is_all_that_matters(self, list: [Blocked]) -> Bool {
  every at, fact in @rules.facts {
    @could_change_outcome(at) == any blocked in list { blocked.fact == fact.name }
  }
}

spec fn Interview.has_causes(self, fact: Size, blocked: Blocked) -> Bool {
  blocked.fact == @name_of(fact)
    and blocked.refused == @refused_among(@answers.size, fact)
    and blocked.barred_by == @barring_among(@answers.size, fact)
}

// Of the table's first so many facts, those whose refusals stand in this one's way.
spec fn Interview.refused_among(self, count: Size, fact: Int) -> [Text] {
  range_list(0, count)
    .filter(at => @rules.leads_to(at, fact) and @is_standing_refusal(at))
    .map(at => @name_of(at))
}

// Of the table's first so many facts, those whose answers bar this one.
spec fn Interview.barring_among(self, count: Size, fact: Int) -> [Text] {
  range_list(0, count).filter(at => @has_answer_that_bars(at, fact)).map(at => @name_of(at))
}

spec fn Interview.is_standing_refusal(self, fact: Int) -> Bool {
  0 <= fact < @answers.size and @refused[fact] and @answers[fact] is none
}

spec fn Interview.has_answer_that_bars(self, tested: Int, fact: Int) -> Bool {
  0 <= tested < @answers.size
    and @answers[tested] is some(choice)
    and @rules.bars(tested, choice, fact)
}

spec fn Interview.name_of(self, fact: Int) -> Text {
  if 0 <= fact < @rules.facts.size { @rules.facts[fact].name } else { "" }
}
