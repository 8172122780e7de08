// An interview and its model, which are given the same changes and must always agree.

import nextquestion { Interview, Question }

import ./model { Model }
import ./samples { start }

pub type Paired { interview: Interview, model: Model }

// The interview begins with the model's answers.
pub fn Paired.new(take model: Model) -> Paired {
  var interview = start(model.facts, model.rows)
  for fact, choice in model.answers { interview.answer(fact, choice) }
  Paired { interview, model }
}

pub fn Paired.answer(edit self, fact: Str, choice: Str) {
  @interview.answer(fact, choice)
  @model.answers[fact] = choice
}

pub fn Paired.retract(edit self, fact: Str) {
  @interview.retract(fact)
  _ = @model.answers.swap_remove(fact)
}

pub fn Paired.refuse(edit self, fact: Str) {
  @interview.refuse(fact)
  @model.refused.add(fact)
}

pub fn Paired.put_off(edit self, fact: Str) {
  @interview.put_off(fact)
  @model.put_off.add(fact)
}

pub fn Paired.take_up(edit self, fact: Str) {
  @interview.take_up(fact)
  _ = @model.put_off.swap_remove(fact)
}

// Compares all that a caller can read.
pub fn Paired.compare(self) {
  expect @interview.remaining() == @model.remaining()
  expect @interview.next() == @model.next()
  expect @interview.blocked() == @model.blocked()
  for fact in @model.facts {
    expect @interview.is_refused(fact.name) == @model.refused.has(fact.name)
    expect @interview.answer_to(fact.name) == @model.answers.get(fact.name)
    expect @interview.is_put_off(fact.name) == @model.put_off.has(fact.name)
  }
}

// Compares them at each step, until there are no more questions. A reply of none is a refusal.
pub fn Paired.follow(edit self, reply: fn(Question) -> Text?) {
  loop {
    @compare()
    :ask(question) = @interview.next() else return
    match reply(question) {
      some(choice) => @answer(question.fact, choice)
      none => @refuse(question.fact)
    }
  }
}
