import nextquestion { Fact, Interview }
import random

import ./model { Model }
import ./samples { random_facts, random_rows, row, start, yes_or_no }

// Makes the same random change to both.
fn change_both(edit interview: Interview, edit model: Model, edit rng: random.Rng) {
  fact = model.facts[rng.below(model.facts.size)]
  match rng.below(5) {
    0 | 1 => {
      choice = fact.choices[rng.below(fact.choices.size)]
      interview.answer(fact.name, choice)
      model.answers[fact.name] = choice
    }
    2 => {
      interview.refuse(fact.name)
      model.refused.add(fact.name)
    }
    else => {
      interview.retract(fact.name)
      _ = model.answers.swap_remove(fact.name)
    }
  }
}

test "after any changes, an interview agrees with the model" (seed: u64) {
  set_time_limit(120s)
  var rng = random.new(seed)
  for _ in 0..20 { compare_on_a_random_table(edit rng) }
}

fn compare_on_a_random_table(edit rng: random.Rng) {
  facts = random_facts(edit rng)
  rows = random_rows(edit rng, facts)
  var interview = start(facts, rows), model = Model { facts, rows }
  for _ in 0..8 {
    expect interview.remaining() == model.remaining()
    expect interview.next() == model.next()
    for fact in facts {
      expect interview.is_refused(fact.name) == model.refused.has(fact.name)
      expect interview.answer_to(fact.name) == model.answers.get(fact.name)
    }

    change_both(edit interview, edit model, edit rng)
  }
}

// Each fact comes after some of the three before it, so chains are deep, and they fork and join.
fn random_chains(edit rng: random.Rng) -> List<Fact> {
  var facts = List<Fact>()
  for number in 0..12 {
    after = facts.last_items(3).filter(_ => rng.below(2) == 0).map(fact => fact.name)
    facts.push(yes_or_no("f{number}", rng.below(6), after))
  }

  rng.shuffle(edit facts)
  facts
}

test "with gaps anywhere in its chains, an interview agrees with the model" (seed: u64) {
  set_time_limit(120s)
  var rng = random.new(seed)
  facts = random_chains(edit rng)
  rows = [row("f11=no", "x"), row("f10=no", "y"), row("f{rng.below(10)}=no", "x")]
  var interview = start(facts, rows), model = Model { facts, rows }
  for fact in facts {
    if rng.below(10) == 0 {
      interview.refuse(fact.name)
      model.refused.add(fact.name)
    }

    if fact.name != "f11" and rng.below(3) > 0 {
      interview.answer(fact.name, "yes")
      model.answers[fact.name] = "yes"
    }
  }

  loop {
    step = interview.next()
    expect step == model.next()
    :ask(question) = step else return
    interview.answer(question.fact, "yes")
    model.answers[question.fact] = "yes"
  }
}

// This one knows nothing of how questions are chosen. It only watches for harm.
test "a whole interview repeats no question, and ends on the truth" (seed: u64) {
  var rng = random.new(seed)
  facts = random_facts(edit rng)
  rows = random_rows(edit rng, facts)
  for truth in Model { facts, rows }.worlds() {
    var interview = start(facts, rows), asked = Set<Text>(), answered = Set<Text>()
    while interview.next() is :ask(question) {
      expect asked.add(question.fact)
      expect facts.all(fact => fact.name != question.fact or fact.after.all(it => answered.has(it)))
      if rng.below(6) == 0 {
        interview.refuse(question.fact)
      } else {
        interview.answer(question.fact, truth[question.fact])
        answered.add(question.fact)
      }
    }

    outcome = Model { facts, rows }.outcome_in(truth)
    match interview.next() {
      :settled(early) => expect outcome == early
      :no_match => expect outcome is none
      :stuck(remaining) => {
        expect asked != answered
        expect if outcome is some(it) {
          remaining.outcomes.has(it)
        } else {
          remaining.may_match_nothing
        }
      }
      :ask(_) => panic("the questions have ended")
    }
  }
}
