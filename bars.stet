// A fact's *requirements* are its own conditions and those of every fact in its chain, answered or
// not. It's *barred* while an answer fails one of them.

import bitset { BitSet }

import ./chains
import ./live
import ./region { Region, Test }
import ./rule_table { RuleTable, has_no_conflict, leaves_no_choice }

// For each fact, whether these answers bar it.
pub fn find_barred(rules: RuleTable, answers: [Size?]) -> List<Bool> {
  proved require are_answers(answers, rules)
  claim result.size == rules.facts.size
  claim every fact, barred in result { barred == is_barred(fact, rules, answers) }
  claim never panics

  failing = rules.conditions.map(own => own.any(condition => is_failed(condition, answers)))
  chains.spread_down(failing, rules)
}

fn is_failed(condition: Test, answers: [Size?]) -> Bool {
  proved require condition.fact < answers.size

  answers[condition.fact] is some(choice) and not condition.choices.has(choice)
}

// For each fact, whether it's a *threat* to the goal: it has been given, or may yet be given, a
// choice that fails one of the goal's requirements.
pub fn find_threats(goal: Size, rules: RuleTable, known: Region) -> List<Bool> {
  proved require goal < rules.facts.size and live.is_region_of(known, rules)
  claim result.size == rules.facts.size
  claim every fact, threatens in result { threatens == is_threat(fact, goal, rules, known) }
  claim never panics

  var threats = List.filled(rules.facts.size, false)
  for owner, is_required in chains.leading_to(goal, rules) {
    if not is_required { continue }
    for condition in rules.conditions[owner] {
      if known.may_fail(condition) { threats[condition.fact] = true }
    }
  }

  threats
}

// Finds a fact that could never be asked, and the fact that its requirements leave no choice.
pub fn find_conflict(rules: RuleTable) -> (Size, Size)? {
  claim match result {
    some((fact, tested)) => fact < rules.facts.size and leaves_no_choice(fact, tested, rules.facts)
    none => has_no_conflict(rules.facts)
  }

  claim never panics

  // A fact usually has a choice that passes every condition in the table, and then needs no search.
  for tested, choices in choices_that_bar_nothing(rules) {
    if choices.is_empty() and barred_by_every_choice(tested, rules) is some(fact) {
      return (fact, tested)
    }
  }

  none
}

fn choices_that_bar_nothing(rules: RuleTable) -> List<BitSet> {
  var choices = rules.facts.map(fact => BitSet.new().complement(fact.choices.size))
  for own in rules.conditions {
    for condition in own { choices[condition.fact].retain_all(condition.choices) }
  }

  choices
}

// A fact that's barred however the tested one is answered. It has no other such fact in its chain.
fn barred_by_every_choice(tested: Size, rules: RuleTable) -> Size? {
  proved require tested < rules.facts.size
  claim match result {
    some(fact) => fact < rules.facts.size and leaves_no_choice(fact, tested, rules.facts)
    none => every fact in 0..rules.facts.size { not leaves_no_choice(fact, tested, rules.facts) }
  }

  var suspects = copy rules.order, answers: List<Size?> = List.filled(rules.facts.size, none)
  for choice in 0..rules.facts[tested].choices.size {
    answers[tested] = choice
    barred = find_barred(rules, answers)
    suspects.retain(fact => barred[fact])
    if suspects.is_empty() { return none }
  }

  suspects[0]
}

// The claims are written in terms of these definitions, which are never compiled.

pub spec fn is_barred(fact: Int, rules: RuleTable, answers: [Size?]) -> Bool {
  any tested, answer in answers { answer is some(choice) and rules.bars(tested, choice, fact) }
}

pub spec fn is_threat(fact: Int, goal: Int, rules: RuleTable, known: Region) -> Bool {
  0 <= fact < known.choices.size and any choice: Size {
    known.choices[fact].has(choice) and rules.bars(fact, choice, goal)
  }
}

spec fn are_answers(answers: [Size?], rules: RuleTable) -> Bool {
  answers.size == rules.facts.size and every at, answer in answers {
    if answer is some(choice) { choice < rules.facts[at].choices.size }
  }
}
