// Refusals and bars, and the facts that they put out of reach.

part of interview

// A fact that could change the outcome, but can't be asked. `refused` has the refused facts with no
// answer, among itself and its chain. `barred_by` has the facts whose answers fail its conditions,
// or those of a fact in its chain. Both are in the table's order.
pub data Blocked { fact: Text, refused: List<Text>, barred_by: List<Text> }

// Stops this question from ever being proposed. It can still be answered, and an answer that it
// already has stays until it's retracted.
pub fn Interview.refuse(edit self, fact: Str) fails AnswerError {
  claim succeeds == any each in @rules.facts { each.name == fact }
  claim if fails { fails :unknown_fact(fact) }
  claim @answers == old @answers and @put_off == old @put_off
  claim every at, each in @rules.facts { @refused[at] == (each.name == fact or (old @refused)[at]) }

  at = @position_of(fact)
  @refused[at] = true
}

pub fn Interview.is_refused(self, fact: Str) -> Bool fails AnswerError {
  claim succeeds == any each in @rules.facts { each.name == fact }
  claim if fails { fails :unknown_fact(fact) }
  claim if succeeds { result == @has_refused(fact) }

  @refused[@position_of(fact)]
}

// Each unanswered fact that could change the outcome, but is refused, cut off by a refusal or
// barred, in the table's order. It changes nothing.
pub fn Interview.blocked(self) -> List<Blocked> {
  claim @is_all_that_is_blocked(result)

  known = @known()
  @blocked_facts(known).map(fact => @with_causes(fact, known))
}

fn Interview.blocked_facts(self, known: Region) -> List<Size> {
  proved require @is_known(known)
  claim every fact: Size { result.has(fact) == @is_blocked(fact) }
  claim live.is_ascending(result)

  standings = @standings()
  out_of_reach = chains.spread_down(standings.map(standing => standing == :closed), @rules)
  proof standings_agree(self, standings)
  proof answered_facts_change_nothing(self)

  // The marks only mean this for a fact that has no answer.
  prove every fact, answer in @answers {
    if answer is none {
      out_of_reach[fact] == not plan.is_within_reach(fact, @rules, standings)
    }
  }

  if not out_of_reach.has(true) { return [] }

  live_rows = @live_rows()
  proof live_rows_agree(self, known)
  proof changes_agree(self, known)
  candidates = narrowing.measure(@rules, known, live_rows).candidates
  var blocked = List<Size>()
  for at, fact in candidates {
    invariant every other: Size {
      blocked.has(other) == (candidates[..at].has(other) and @is_blocked(other))
    }

    if @answers[fact] is not none or not out_of_reach[fact] { continue }
    if relevance.matters(fact, @rules, known, live_rows) { blocked.push(fact) }
  }

  blocked
}

fn Interview.with_causes(self, fact: Size, known: Region) -> Blocked {
  proved require @is_known(known) and fact < @answers.size
  claim @has_causes(fact, result)

  in_chain = chains.leading_to(fact, @rules)
  threats = bars.find_threats(fact, @rules, known)
  proof threats_agree(self, fact, known)
  var refused = List<Text>(), barred_by = List<Text>()
  for at, other in @rules.facts {
    invariant refused == @refused_among(at, fact) and barred_by == @barring_among(at, fact)

    if @answers[at] is none {
      if in_chain[at] and @refused[at] { refused.push(other.name) }
    } else if threats[at] {
      barred_by.push(other.name)
    }
  }

  Blocked { fact: @rules.facts[fact].name, refused, barred_by }
}

fn Interview.standings(self) -> List<Standing> {
  claim @has_standings(result)

  barred = bars.find_barred(@rules, @answers)
  List.filled_by(@answers.size, fact => {
    if @answers[fact] is not none { return :answered }
    if @refused[fact] or barred[fact] { :closed } else { :open }
  })
}

// The claims are written in terms of these definitions, which are never compiled.

// Refusals.

pub spec fn Interview.has_refused(self, name: Str) -> Bool {
  any at, fact in @rules.facts { fact.name == name and @refused[at] }
}

spec fn Interview.is_standing_refusal(self, fact: Int) -> Bool {
  0 <= fact < @answers.size and @refused[fact] and @answers[fact] is none
}

pub spec fn Interview.has_standing_refusal(self) -> Bool {
  any at, answer in @answers { answer is none and @refused[at] }
}

// Of the table's first so many facts, those whose refusals stand in this one's way.
spec fn Interview.refused_among(self, count: Size, fact: Int) -> [Text] {
  range_list(0, count)
    .filter(at => @rules.leads_to(at, fact) and @is_standing_refusal(at))
    .map(at => @name_of(at))
}

// Bars.

spec fn Interview.is_barred(self, fact: Int) -> Bool { bars.is_barred(fact, @rules, @answers) }

// No answer bars the fact.
pub spec fn Interview.is_allowed(self, name: Str) -> Bool {
  every at, fact in @rules.facts {
    if fact.name == name { not @is_barred(at) }
  }
}

pub spec fn Interview.has_barred_fact(self) -> Bool {
  any at, answer in @answers { answer is none and @is_barred(at) }
}

spec fn Interview.has_answer_that_bars(self, tested: Int, fact: Int) -> Bool {
  0 <= tested < @answers.size
    and @answers[tested] is some(choice)
    and @rules.bars(tested, choice, fact)
}

// The fact has no answer, and one of its choices fails one of the goal's requirements.
spec fn Interview.could_bar(self, fact: Int, goal: Int) -> Bool {
  0 <= fact < @answers.size
    and @answers[fact] is none
    and any choice in 0..@rules.facts[fact].choices.size { @rules.bars(fact, choice, goal) }
}

// Of the table's first so many facts, those whose answers bar this one.
spec fn Interview.barring_among(self, count: Size, fact: Int) -> [Text] {
  range_list(0, count).filter(at => @has_answer_that_bars(at, fact)).map(at => @name_of(at))
}

// What the two do together.

spec fn Interview.has_standings(self, standings: [Standing]) -> Bool {
  standings.size == @answers.size and every fact, standing in standings {
    (standing == :answered) == (@answers[fact] is not none)
      and (standing == :open) == (@is_open(fact) and not @is_barred(fact))
  }
}

// The fact isn't answered, refused or barred, and each refused fact in its chain has an answer.
spec fn Interview.is_within_reach(self, fact: Size) -> Bool {
  @is_open(fact) and not @is_barred(fact) and every earlier, answer in @answers {
    if @rules.waits_for(fact, earlier) and @refused[earlier] { answer is not none }
  }
}

// The fact could change the outcome, and no refusal or bar stands in the way of asking it.
spec fn Interview.is_useful(self, fact: Size) -> Bool {
  @could_change_outcome(fact) and @is_within_reach(fact)
}

pub spec fn Interview.has_no_useful_fact(self) -> Bool {
  every fact in 0..@rules.facts.size { not @is_useful(fact) }
}

// The fact could change the outcome, which means that it has no answer, but it can't be asked.
spec fn Interview.is_blocked(self, fact: Size) -> Bool {
  fact < @answers.size and @could_change_outcome(fact) and not @is_within_reach(fact)
}

pub spec fn Interview.is_all_that_is_blocked(self, list: [Blocked]) -> Bool {
  any facts: List<Size> {
    live.is_ascending(facts)
      and (every fact: Size { facts.has(fact) == @is_blocked(fact) })
      and facts.size == list.size
      and every at, fact in facts { @has_causes(fact, list[at]) }
  }
}

// The list names every fact that could change the outcome, and no other.
pub spec fn Interview.is_all_that_matters(self, list: [Blocked]) -> Bool {
  every at, fact in @rules.facts {
    @could_change_outcome(at) == any blocked in list { blocked.fact == fact.name }
  }
}

spec fn Interview.has_causes(self, fact: Size, blocked: Blocked) -> Bool {
  blocked.fact == @name_of(fact)
    and blocked.refused == @refused_among(@answers.size, fact)
    and blocked.barred_by == @barring_among(@answers.size, fact)
}

spec fn Interview.name_of(self, fact: Int) -> Text {
  if 0 <= fact < @rules.facts.size { @rules.facts[fact].name } else { "" }
}
