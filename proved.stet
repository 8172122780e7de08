// Rules about several calls, each written as a function that makes them. This file is only here for
// its proofs, and the package's users can't import it.

// This covers the whole package, since this file imports nextquestion.stet. If the line were in
// that file, `stet add` would warn of an unproved guard.
must terminate

import ./interview { nothing_matters_once_settled, one_fewer_open, stuck_blocks_all_that_matters }
import ./nextquestion { Blocked, Interview, RuleTable, Step }
import ./rule_table { find_fact }

pub type Change =
  | answer(fact: Text, choice: Text)
  | refuse(fact: Text)
  | retract(fact: Text)
  | put_off(fact: Text)
  | take_up(fact: Text)

// A caller may carry on after a change that failed.
fn apply(edit interview: Interview, change: Change) {
  match change {
    :answer(fact, choice) => interview.answer(fact, choice) catch _ {}
    :refuse(fact) => interview.refuse(fact) catch _ {}
    :retract(fact) => interview.retract(fact) catch _ {}
    :put_off(fact) => interview.put_off(fact) catch _ {}
    :take_up(fact) => interview.take_up(fact) catch _ {}
  }
}

// A refused question is never proposed again, whatever happens in between.
pub fn next_after_refusal(take interview: Interview, refused: Str, changes: [Change]) -> Step {
  claim if succeeds and result is :ask(question) { question.fact != refused }

  interview.refuse(refused)
  for change in changes {
    invariant interview.has_refused(refused)

    apply(edit interview, change)
  }

  interview.next()
}

// Until a question that's put off is taken up, it isn't proposed, and nothing is asked for its
// sake.
pub fn next_after_putting_off(take interview: Interview, fact: Str, changes: [Change]) -> Step {
  proved require not changes.has(:take_up(fact))
  claim if succeeds and result is :ask(question) {
    question.fact != fact and question.needed_for != fact
  }

  interview.put_off(fact)
  for change in changes {
    invariant interview.has_put_off(fact)

    apply(edit interview, change)
  }

  interview.next()
}

// Once a question is taken up, the interview is just what it would be if that had never been put
// off, whatever happened in between. The second interview is the one in which it never was.
pub fn put_off_and_take_up(
  take interview: Interview,
  fact: Str,
  changes: [Change],
) -> (Interview, Interview) {
  proved require not interview.has_put_off(fact)
  claim if succeeds { identical(result.0, result.1) }

  var twin = copy interview
  interview.put_off(fact)
  for change in changes {
    invariant interview.differs_only_in_putting_off(fact, twin) and not twin.has_put_off(fact)

    apply(edit interview, change)
    if change != :put_off(fact) { apply(edit twin, change) }
  }

  interview.take_up(fact)
  (interview, twin)
}

// Whatever is put off, the same rows remain and the same facts are blocked.
pub proof fn putting_off_changes_no_list(one: Interview, other: Interview) {
  require one.has_same_replies(other)
  claim one.remaining() == other.remaining()
  claim one.blocked() == other.blocked()
}

// Whatever is put off, an interview ends in the same way, or else hasn't ended.
pub proof fn putting_off_changes_no_ending(one: Interview, other: Interview) {
  require one.has_same_replies(other)
  claim match one.next() {
    :settled(_) | :no_match | :stuck(_) => other.next() == one.next()
    :ask(_) | :on_hold(_) => other.next() is :ask(_) | :on_hold(_)
  }
}

// An answer that's retracted leaves no trace.
pub fn answer_and_retract(edit interview: Interview, fact: Str, choice: Str) {
  claim if succeeds and (old interview).answer_to(fact) is none {
    identical(interview, old interview)
  }

  interview.answer(fact, choice)
  interview.retract(fact)
}

// An answer reads back as it was given, and every other fact reads as it did before.
pub fn answer_and_read(take interview: Interview, fact: Str, choice: Str, asked: Str) -> Text? {
  claim if succeeds {
    if asked == fact { result == choice } else { result == (old interview).answer_to(asked) }
  }

  interview.answer(fact, choice)
  interview.answer_to(asked)
}

// A refusal reads back too, and only for its own fact.
pub fn refuse_and_read(take interview: Interview, fact: Str, asked: Str) -> Bool {
  claim if succeeds {
    result == (asked == fact or (old interview).is_refused(asked))
  }

  interview.refuse(fact)
  interview.is_refused(asked)
}

// So do putting off and taking up.
pub fn put_off_and_read(take interview: Interview, fact: Str, asked: Str) -> Bool {
  claim if succeeds {
    result == (asked == fact or (old interview).is_put_off(asked))
  }

  interview.put_off(fact)
  interview.is_put_off(asked)
}

pub fn take_up_and_read(take interview: Interview, fact: Str, asked: Str) -> Bool {
  claim if succeeds {
    result == (asked != fact and (old interview).is_put_off(asked))
  }

  interview.take_up(fact)
  interview.is_put_off(asked)
}

// An interview that's stuck can list exactly the questions that could change its outcome, and there
// is at least one. Once the outcome is settled, nothing is blocked.
pub fn next_and_blocked(interview: Interview) -> (Step, List<Blocked>) {
  claim match result.0 {
    :stuck(_) => result.1.size > 0 and interview.is_all_that_matters(result.1)
    :settled(_) | :no_match => result.1.size == 0
    :ask(_) | :on_hold(_) => true
  }

  claim never panics

  step = interview.next()
  blocked = interview.blocked()
  match step {
    :stuck(_) => {
      proof stuck_blocks_all_that_matters(interview, blocked)
    }
    :settled(_) | :no_match => {
      proof nothing_matters_once_settled(interview, blocked)
    }
    :ask(_) | :on_hold(_) => {}
  }

  (step, blocked)
}

// A whole interview, with someone who knows the truth and refuses to tell the secrets. Every reply
// is accepted, there are no more questions than facts, and the truth's own outcome is the only one
// that it can end on. With no secrets, it's only stuck if the truth bars some fact.
pub fn interview_to_the_end(rules: RuleTable, truth: [Size], secrets: [Text]) -> (Step, Int) {
  proved require truth.size == rules.facts.size
  proved require every at, fact in rules.facts { truth[at] < fact.choices.size }
  claim succeeds and result.1 <= rules.facts.size
  claim succeeds and match result.0 {
    :settled(outcome) => rules.outcome_in(truth) == outcome
    :no_match => rules.outcome_in(truth) is none
    :stuck(_) => secrets.size > 0 or any fact in 0..truth.size {
      any tested, choice in truth { rules.bars(tested, choice, fact) }
    }
    :ask(_) | :on_hold(_) => false
  }

  claim never panics

  var interview = Interview.new(rules), questions = 0
  loop {
    decreases interview.open_count()
    invariant interview.is_about(rules) and interview.allows(truth)
    invariant 0 <= questions and questions + interview.open_count() <= rules.facts.size
    invariant every fact in rules.facts {
      if interview.has_refused(fact.name) { secrets.has(fact.name) }
    }

    step = interview.next()
    :ask(question) = step else return (step, questions)
    at = find_fact(rules.facts, question.fact) else never
    spec before = interview
    if secrets.has(question.fact) {
      interview.refuse(question.fact)
    } else {
      interview.answer(question.fact, question.choices[truth[at]])
    }

    proof one_fewer_open(before, interview, at)
    questions += 1
  }
}
