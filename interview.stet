// What's known so far about one case, and the calls that give and retract its answers. Each other
// subject has a part in interview/, with its own calls and definitions.

import bitset { BitSet }

import ./bars
import ./chains
import ./choose { Proposal }
import ./live
import ./narrowing
import ./plan { Standing }
import ./region { Region, World }
import ./relevance { differ_only_in }
import ./rule_table { RuleTable, find_choice, find_fact }

part interview/blocking
part interview/next
part interview/putting_off
part interview/remaining
part proofs/interview

// Everything else is worked out from these when it's wanted, so a retraction has nothing to undo.
pub type Interview {
  rules: RuleTable,
  answers: List<Size?>,
  refused: List<Bool>,
  put_off: List<Bool>,  // Which facts are put off, whether or not they have answers.
}
  claim @answers.size == @rules.facts.size and @refused.size == @rules.facts.size
  claim @put_off.size == @rules.facts.size
  claim every at, answer in @answers {
    if answer is some(choice) { choice < @rules.facts[at].choices.size }
  }
  // The table never changes, and nothing takes back a refusal.
  claim every method {
    identical(@rules, old @rules) and every at, was_refused in old @refused {
      if was_refused { @refused[at] }
    }
  }

pub type AnswerError = unknown_fact(fact: Text) | unknown_choice(fact: Text, choice: Text)

AnswerError is Shown {
  fn text(self) -> Text {
    match self {
      :unknown_fact(fact) => "{fact} isn't a fact"
      :unknown_choice(fact, choice) => "{choice} isn't a choice of {fact}"
    }
  }
}

// Starts with nothing known.
pub fn Interview.new(take rules: RuleTable) -> Interview {
  claim identical(result.rules, old rules)
  claim result.answers.all(answer => answer is none) and not result.refused.has(true)
  claim not result.put_off.has(true)

  answers: List<Size?> = List.filled(rules.facts.size, none)
  refused = List.filled(rules.facts.size, false)
  put_off = List.filled(rules.facts.size, false)
  Interview { rules, answers, refused, put_off }
}

// Records an answer, in place of any earlier one. The question needn't have been proposed.
pub fn Interview.answer(edit self, fact: Str, choice: Str) fails AnswerError {
  claim succeeds == any each in @rules.facts { each.name == fact and each.choices.has(choice) }
  claim if fails {
    if any each in @rules.facts { each.name == fact } {
      fails :unknown_choice(fact, choice)
    } else {
      fails :unknown_fact(fact)
    }
  }

  claim @refused == old @refused and @put_off == old @put_off
  claim every at, each in @rules.facts {
    if succeeds and each.name == fact {
      @answers[at] is some(given) and each.choices[given] == choice
    } else {
      @answers[at] == (old @answers)[at]
    }
  }

  at = @position_of(fact)
  @answers[at] = find_choice(@rules.facts[at], choice) else fail :unknown_choice(fact, choice)
}

// Forgets this fact's answer, if it has one. All the other answers stay.
pub fn Interview.retract(edit self, fact: Str) fails AnswerError {
  claim succeeds == any each in @rules.facts { each.name == fact }
  claim if fails { fails :unknown_fact(fact) }
  claim @refused == old @refused and @put_off == old @put_off
  claim every at, each in @rules.facts {
    @answers[at] == if each.name == fact { none } else { (old @answers)[at] }
  }

  at = @position_of(fact)
  @answers[at] = none
}

// The choice that was given for a fact, or none if it has no answer.
pub fn Interview.answer_to(self, fact: Str) -> Text? fails AnswerError {
  claim succeeds == any each in @rules.facts { each.name == fact }
  claim if fails { fails :unknown_fact(fact) }
  claim every at, each in @rules.facts {
    if succeeds and each.name == fact {
      match @answers[at] {
        some(given) => result == each.choices[given]
        none => result is none
      }
    }
  }

  at = @position_of(fact)
  @rules.facts[at].choices[try @answers[at]]
}

fn Interview.position_of(self, fact: Str) -> Size fails AnswerError {
  find_fact(@rules.facts, fact) else fail :unknown_fact(fact)
}

// The claims are written in terms of these definitions, which are never compiled.

pub spec fn Interview.is_about(self, rules: RuleTable) -> Bool { identical(@rules, rules) }

// How many facts have been neither answered nor refused.
pub spec fn Interview.open_count(self) -> Int {
  claim 0 <= result <= @rules.facts.size

  range_list(0, @rules.facts.size).count(fact => @is_open(fact))
}

spec fn Interview.is_open(self, fact: Int) -> Bool {
  0 <= fact < @answers.size and @answers[fact] is none and not @refused[fact]
}
