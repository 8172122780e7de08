// Questions that are put off for now. A fact is *held* while it, or one in its chain, is put off
// and has no answer.

part of interview

// Puts this question off until it's taken up. It can still be answered, and while it has an answer,
// being put off holds nothing up.
pub fn Interview.put_off(edit self, fact: Str) fails AnswerError {
  claim succeeds == any each in @rules.facts { each.name == fact }
  claim if fails { fails :unknown_fact(fact) }
  claim @answers == old @answers and @refused == old @refused
  claim every at, each in @rules.facts { @put_off[at] == (each.name == fact or (old @put_off)[at]) }

  at = @position_of(fact)
  @put_off[at] = true
}

// Stops putting this question off, if it was put off.
pub fn Interview.take_up(edit self, fact: Str) fails AnswerError {
  claim succeeds == any each in @rules.facts { each.name == fact }
  claim if fails { fails :unknown_fact(fact) }
  claim @answers == old @answers and @refused == old @refused
  claim every at, each in @rules.facts {
    @put_off[at] == (each.name != fact and (old @put_off)[at])
  }

  at = @position_of(fact)
  @put_off[at] = false
}

// Whether this fact itself is put off. Waiting for one that is doesn't count.
pub fn Interview.is_put_off(self, fact: Str) -> Bool fails AnswerError {
  claim succeeds == any each in @rules.facts { each.name == fact }
  claim if fails { fails :unknown_fact(fact) }
  claim if succeeds { result == @has_put_off(fact) }

  @put_off[@position_of(fact)]
}

// For each fact, whether it's held.
fn Interview.held(self) -> List<Bool> {
  claim result.size == @answers.size and every fact, is_held in result { is_held == @is_held(fact) }

  marks = List.filled_by(@answers.size, fact => @put_off[fact] and @answers[fact] is none)
  chains.spread_down(marks, @rules)
}

// The claims are written in terms of these definitions, which are never compiled.

pub spec fn Interview.has_put_off(self, name: Str) -> Bool {
  any at, fact in @rules.facts { fact.name == name and @put_off[at] }
}

spec fn Interview.is_held(self, fact: Int) -> Bool {
  any earlier, answer in @answers {
    answer is none and @put_off[earlier] and @rules.leads_to(earlier, fact)
  }
}

pub spec fn Interview.is_not_held(self, name: Str) -> Bool {
  every at, fact in @rules.facts {
    if fact.name == name { not @is_held(at) }
  }
}

// Some facts are useful, but all of those are held.
pub spec fn Interview.is_on_hold(self) -> Bool {
  not @has_no_useful_fact() and every fact in 0..@rules.facts.size {
    if @is_useful(fact) { @is_held(fact) }
  }
}

// The two are the same, except perhaps in whether this one fact is put off.
pub spec fn Interview.differs_only_in_putting_off(self, name: Str, other: Interview) -> Bool {
  @has_same_replies(other)
    and every at, fact in @rules.facts { fact.name == name or @put_off[at] == other.put_off[at] }
}

// The two are the same, except perhaps in what's put off.
pub spec fn Interview.has_same_replies(self, other: Interview) -> Bool {
  identical(@rules, other.rules) and @answers == other.answers and @refused == other.refused
}
