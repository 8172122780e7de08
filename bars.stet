// A fact's *requirements* are its own conditions and those of every fact in its chain, answered or
// not. It's *barred* while an answer fails one of them.

import bitset { BitSet }

import ./chains
import ./live
import ./region { Region, Test }
import ./rule_table { RuleTable, has_no_conflict, leaves_no_choice }

part proofs/bars

// For each fact, whether these answers bar it.
pub fn find_barred(rules: RuleTable, answers: [Size?]) -> List<Bool> {
  proved require are_answers(answers, rules)
  claim result.size == rules.facts.size
  claim every fact, barred in result { barred == is_barred(fact, rules, answers) }
  claim never panics

  failing = rules.conditions.map(own => own.any(condition => is_failed(condition, answers)))
  prove every fact in 0..failing.size {
    is_barred(fact, rules, answers) == chains.is_at_or_below(fact, failing, rules)
  } by {
    barred_below_failures(fact, failing, rules, answers)
  }

  chains.spread_down(failing, rules)
}

fn is_failed(condition: Test, answers: [Size?]) -> Bool {
  proved require condition.fact < answers.size

  answers[condition.fact] is some(choice) and not condition.choices.has(choice)
}

// For each fact, whether it's a *threat* to the goal: it has been given, or may yet be given, a
// choice that fails one of the goal's requirements.
pub fn find_threats(goal: Size, rules: RuleTable, known: Region) -> List<Bool> {
  proved require goal < rules.facts.size and live.is_region_of(known, rules)
  claim result.size == rules.facts.size
  claim every fact, threatens in result { threatens == is_threat(fact, goal, rules, known) }
  claim never panics

  var threats = List.filled(rules.facts.size, false)
  for owner, is_required in chains.leading_to(goal, rules) {
    invariant threats.size == rules.facts.size and every fact, threatens in threats {
      threatens == any done in 0..owner {
        rules.leads_to(done, goal) and may_fail_on(fact, rules.conditions[done], known)
      }
    }

    if not is_required { continue }
    spec before = threats
    for at, condition in rules.conditions[owner] {
      invariant threats.size == before.size and every fact, threatens in threats {
        threatens == (before[fact] or may_fail_on(fact, rules.conditions[owner][..at], known))
      }

      if known.may_fail(condition) { threats[condition.fact] = true }
    }
  }

  prove every fact, threatens in threats { threatens == is_threat(fact, goal, rules, known) } by {
    threat_by_number(fact, goal, rules, known)
  }

  threats
}

// Finds a fact that could never be asked, and the fact that its requirements leave no choice.
pub fn find_conflict(rules: RuleTable) -> (Size, Size)? {
  claim match result {
    some((fact, tested)) => fact < rules.facts.size and leaves_no_choice(fact, tested, rules.facts)
    none => has_no_conflict(rules.facts)
  }

  claim never panics

  // A fact usually has a choice that passes every condition in the table, and then needs no search.
  for tested, choices in choices_that_bar_nothing(rules) {
    invariant every done in 0..tested {
      every fact in 0..rules.facts.size { not leaves_no_choice(fact, done, rules.facts) }
    }

    prove every choice: Size {
      if choices.has(choice) {
        every fact in 0..rules.facts.size { not leaves_no_choice(fact, tested, rules.facts) }
      }
    } by {
      harmless_choice_leaves_room(tested, choice, rules)
    }

    if choices.is_empty() and barred_by_every_choice(tested, rules) is some(fact) {
      return (fact, tested)
    }
  }

  none
}

fn choices_that_bar_nothing(rules: RuleTable) -> List<BitSet> {
  claim result.size == rules.facts.size and every tested, left in result {
    every choice: Size {
      if left.has(choice) {
        choice < rules.facts[tested].choices.size and passes_all(tested, choice, rules)
      }
    }
  }

  claim never panics

  var choices = rules.facts.map(fact => BitSet.new().complement(fact.choices.size))
  for owner, own in rules.conditions {
    invariant choices.size == rules.facts.size and every tested, left in choices {
      every choice: Size {
        if left.has(choice) {
          choice < rules.facts[tested].choices.size
            and every done in 0..owner { not rejects(done, tested, choice, rules) }
        }
      }
    }

    spec before = choices
    for at, condition in own {
      invariant choices.size == before.size and every tested, left in choices {
        every choice: Size {
          if left.has(choice) {
            before[tested].has(choice)
              and every i in 0..at { own[i].fact != tested or own[i].choices.has(choice) }
          }
        }
      }

      choices[condition.fact].retain_all(condition.choices)
    }
  }

  choices
}

// A fact that's barred however the tested one is answered. It has no other such fact in its chain.
fn barred_by_every_choice(tested: Size, rules: RuleTable) -> Size? {
  proved require tested < rules.facts.size
  claim match result {
    some(fact) => fact < rules.facts.size and leaves_no_choice(fact, tested, rules.facts)
    none => every fact in 0..rules.facts.size { not leaves_no_choice(fact, tested, rules.facts) }
  }

  claim never panics

  var suspects = copy rules.order, answers: List<Size?> = List.filled(rules.facts.size, none)
  for choice in 0..rules.facts[tested].choices.size {
    invariant answers.size == rules.facts.size
    invariant every other, answer in answers { other == tested or answer is none }
    invariant suspects.size > 0 and every fact in suspects { fact < rules.facts.size }
    invariant every fact in 0..rules.facts.size {
      suspects.has(fact) == every done in 0..choice { rules.bars(tested, done, fact) }
    }

    answers[tested] = choice
    barred = find_barred(rules, answers)
    prove every fact, is_out in barred { is_out == rules.bars(tested, choice, fact) }
    suspects.retain(fact => barred[fact])
    if suspects.is_empty() { return none }
  }

  suspects[0]
}

// The claims are written in terms of these definitions, which are never compiled.

pub spec fn is_barred(fact: Int, rules: RuleTable, answers: [Size?]) -> Bool {
  any tested, answer in answers { answer is some(choice) and rules.bars(tested, choice, fact) }
}

pub spec fn is_threat(fact: Int, goal: Int, rules: RuleTable, known: Region) -> Bool {
  0 <= fact < known.choices.size and any choice: Size {
    known.choices[fact].has(choice) and rules.bars(fact, choice, goal)
  }
}

spec fn are_answers(answers: [Size?], rules: RuleTable) -> Bool {
  answers.size == rules.facts.size and every at, answer in answers {
    if answer is some(choice) { choice < rules.facts[at].choices.size }
  }
}
