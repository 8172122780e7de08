// Rules about several calls, each written as a function that makes them. This file is only here for
// its proofs, and the package's users can't import it.

// This covers interviews. In nextquestion.stet, it has `stet add` warn of an unproved guard.
must terminate

import ./interview { Interview, Step }

pub type Change = answer(fact: Text, choice: Text) | refuse(fact: Text) | retract(fact: Text)

// A refused question is never proposed again, whatever happens in between.
pub fn next_after_refusal(take interview: Interview, refused: Str, changes: [Change]) -> Step {
  claim if succeeds and result is :ask(question) { question.fact != refused }

  interview.refuse(refused)
  for change in changes {
    invariant interview.has_refused(refused)

    // A caller may carry on after a change that failed.
    match change {
      :answer(fact, choice) => interview.answer(fact, choice) catch _ {}
      :refuse(fact) => interview.refuse(fact) catch _ {}
      :retract(fact) => interview.retract(fact) catch _ {}
    }
  }

  interview.next()
}

// An answer that's retracted leaves no trace.
pub fn answer_and_retract(edit interview: Interview, fact: Str, choice: Str) {
  claim if succeeds and (old interview).answer_to(fact) is none {
    identical(interview, old interview)
  }

  interview.answer(fact, choice)
  interview.retract(fact)
}

// An answer reads back as it was given, and every other fact reads as it did before.
pub fn answer_and_read(take interview: Interview, fact: Str, choice: Str, asked: Str) -> Text? {
  claim if succeeds {
    if asked == fact { result == choice } else { result == (old interview).answer_to(asked) }
  }

  interview.answer(fact, choice)
  interview.answer_to(asked)
}

// A refusal reads back too, and only for its own fact.
pub fn refuse_and_read(take interview: Interview, fact: Str, asked: Str) -> Bool {
  claim if succeeds {
    result == (asked == fact or (old interview).is_refused(asked))
  }

  interview.refuse(fact)
  interview.is_refused(asked)
}
