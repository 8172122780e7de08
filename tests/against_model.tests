import nextquestion { Interview }
import random

import ./model { Model }
import ./samples { random_facts, random_rows, start }

// Makes the same random change to both.
fn change_both(edit interview: Interview, edit model: Model, edit rng: random.Rng) {
  fact = model.facts[rng.below(model.facts.size)]
  match rng.below(5) {
    0 | 1 => {
      choice = fact.choices[rng.below(fact.choices.size)]
      interview.answer(fact.name, choice)
      model.answers[fact.name] = choice
    }
    2 => {
      interview.refuse(fact.name)
      model.refused.add(fact.name)
    }
    else => {
      interview.retract(fact.name)
      _ = model.answers.swap_remove(fact.name)
    }
  }
}

test "after any changes, an interview agrees with the model" (seed: u64) {
  var rng = random.new(seed)
  facts = random_facts(edit rng)
  rows = random_rows(edit rng, facts)
  var interview = start(facts, rows), model = Model { facts, rows }
  for _ in 0..8 {
    expect interview.remaining() == model.remaining()
    expect interview.next() == model.next()
    for fact in facts {
      expect interview.is_refused(fact.name) == model.refused.has(fact.name)
      expect interview.answer_to(fact.name) == model.answers.get(fact.name)
    }

    change_both(edit interview, edit model, edit rng)
  }
}
