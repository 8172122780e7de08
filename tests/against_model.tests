import nextquestion { Fact, Row, RuleTable }
import random

import ./model { Model }
import ./paired { Paired }
import ./samples { random_facts, random_facts_with_conditions, random_rows, row, start, yes_or_no }

fn change_at_random(edit both: Paired, facts: [Fact], edit rng: random.Rng) {
  fact = facts[rng.below(facts.size)]
  match rng.below(5) {
    0 | 1 => both.answer(fact.name, fact.choices[rng.below(fact.choices.size)])
    2 => both.refuse(fact.name)
    else => both.retract(fact.name)
  }
}

fn put_off_or_take_up(edit both: Paired, facts: [Fact], edit rng: random.Rng) {
  name = facts[rng.below(facts.size)].name
  if rng.below(2) == 0 { both.put_off(name) } else { both.take_up(name) }
}

test "after any changes, an interview agrees with the model" (seed: u64) {
  set_time_limit(120s)
  var rng = random.new(seed)
  for _ in 0..20 {
    facts = random_facts(edit rng)
    compare_through_changes(facts, random_rows(edit rng, facts), edit rng)
  }
}

test "with conditions on its facts, an interview agrees with the model" (seed: u64) {
  set_time_limit(120s)
  var rng = random.new(seed)
  for _ in 0..10 {
    facts = random_facts_with_conditions(edit rng)

    // The facts that no row tests are only asked on the way to others.
    rows = random_rows(edit rng, facts.filter(fact => fact.name >= "f2" or rng.below(2) == 0))
    if Model { facts, rows }.can_ask_every_fact() { compare_through_changes(facts, rows, edit rng) }
  }
}

test "with facts put off and taken up, an interview agrees with the model" (seed: u64) {
  set_time_limit(120s)
  var rng = random.new(seed)
  for _ in 0..10 {
    facts = random_facts_with_conditions(edit rng)
    rows = random_rows(edit rng, facts.filter(fact => fact.name >= "f2" or rng.below(2) == 0))
    if Model { facts, rows }.can_ask_every_fact() {
      compare_through_changes(facts, rows, edit rng, puts_off: true)
    }
  }
}

test "a table is rejected just when the model has a fact that could never be asked" (seed: u64) {
  var rng = random.new(seed)
  for _ in 0..20 {
    model = Model { facts: random_facts_with_conditions(edit rng), rows: [] }
    expect is_accepted(model) == model.can_ask_every_fact()
  }
}

fn is_accepted(model: Model) -> Bool {
  _ = RuleTable.new(model.facts, model.rows) catch :conflicting_requirements(fact, tested) {
    by_name = Map.of(model.facts, each => (each.name, each))
    expect model.leaves_no_choice(by_name[fact], by_name[tested])
    return false
  }

  true
}

fn compare_through_changes(
  facts: [Fact],
  rows: [Row],
  edit rng: random.Rng,
  puts_off: Bool = false,
) {
  var both = Paired.new(Model { facts, rows })
  for _ in 0..8 {
    both.compare()
    change_at_random(edit both, facts, edit rng)
    if puts_off { put_off_or_take_up(edit both, facts, edit rng) }
  }
}

// Each fact comes after some of the three before it, so chains are deep, and they fork and join.
fn random_chains(edit rng: random.Rng) -> List<Fact> {
  var facts = List<Fact>()
  for number in 0..12 {
    after = facts.last_items(3).filter(_ => rng.below(2) == 0).map(fact => fact.name)
    facts.push(yes_or_no("f{number}", rng.below(6), after))
  }

  rng.shuffle(edit facts)
  facts
}

test "with gaps anywhere in its chains, an interview agrees with the model" (seed: u64) {
  set_time_limit(120s)
  var rng = random.new(seed)
  compare_with_gaps(random_chains(edit rng), edit rng)
}

test "with conditions anywhere in its chains, an interview agrees with the model" (seed: u64) {
  set_time_limit(120s)
  var rng = random.new(seed)
  var facts = random_chains(edit rng)
  for edit fact in facts {
    tested = fact.after.filter(_ => rng.below(3) == 0)
    fact.only_if = tested.map(name => (name, ["yes"]))
    fact.after.retain(name => not tested.has(name) or rng.below(2) == 0)
  }

  compare_with_gaps(facts, edit rng, noes: rng.below(3))
}

test "with facts put off anywhere in its chains, an interview agrees with the model" (seed: u64) {
  set_time_limit(120s)
  var rng = random.new(seed)
  compare_with_gaps(random_chains(edit rng), edit rng, puts_off: true)
}

// Answers most of the facts yes, and up to `noes` of them no, and then follows the interview.
fn compare_with_gaps(facts: [Fact], edit rng: random.Rng, noes: Int = 0, puts_off: Bool = false) {
  rows = [row("f11=no", "x"), row("f10=no", "y"), row("f{rng.below(10)}=no", "x")]
  var both = Paired.new(Model { facts, rows })
  for fact in facts {
    if rng.below(10) == 0 { both.refuse(fact.name) }
    if puts_off and rng.below(4) == 0 { both.put_off(fact.name) }
    if fact.name != "f11" and rng.below(3) > 0 { both.answer(fact.name, "yes") }
  }

  for _ in 0..noes { both.answer("f{rng.below(10)}", "no") }
  both.follow(_ => some("yes"))
}

// This one knows nothing of how questions are chosen. It only watches for harm.
test "a whole interview repeats no question, and ends on the truth" (seed: u64) {
  var rng = random.new(seed)
  facts = random_facts(edit rng)
  rows = random_rows(edit rng, facts)
  for truth in Model { facts, rows }.worlds() {
    var interview = start(facts, rows), asked = Set<Text>(), answered = Set<Text>()
    while interview.next() is :ask(question) {
      expect asked.add(question.fact)
      expect facts.all(fact => fact.name != question.fact or fact.after.all(it => answered.has(it)))
      if rng.below(6) == 0 {
        interview.refuse(question.fact)
      } else {
        interview.answer(question.fact, truth[question.fact])
        answered.add(question.fact)
      }
    }

    outcome = Model { facts, rows }.outcome_in(truth)
    match interview.next() {
      :settled(early) => expect outcome == early
      :no_match => expect outcome is none
      :stuck(remaining) => {
        expect asked != answered
        expect if outcome is some(it) {
          remaining.outcomes.has(it)
        } else {
          remaining.may_match_nothing
        }
      }
      :ask(_) => panic("the questions have ended")
      :on_hold(_) => panic("nothing was put off")
    }
  }
}

// This one only watches for harm too, on tables with conditions.
test "nothing is asked against an earlier answer, and being stuck has a reason" (seed: u64) {
  var rng = random.new(seed)
  facts = random_facts_with_conditions(edit rng)
  model = Model { facts, rows: random_rows(edit rng, facts) }
  if not is_accepted(model) { return }

  for truth in model.worlds() {
    var interview = start(facts, model.rows), answered = Set<Text>()
    while interview.next() is :ask(question) {
      for fact in facts {
        for (tested, accepted) in fact.only_if {
          is_failed = answered.has(tested) and not accepted.has(truth[tested])
          if fact.name == question.fact { expect answered.has(tested) and not is_failed }
          if fact.name == question.needed_for { expect not is_failed }
        }
      }

      expect answered.add(question.fact)
      interview.answer(question.fact, truth[question.fact])
    }

    // Answering what's listed is always enough to reach the true outcome.
    blocked = interview.blocked()
    expect blocked.is_empty() == (interview.next() is not :stuck(_))
    for each in blocked {
      expect each.refused.is_empty() and not each.barred_by.is_empty()
      interview.answer(each.fact, truth[each.fact])
    }

    expect interview.next()
      == if model.outcome_in(truth) is some(outcome) { :settled(outcome) } else { :no_match }
  }
}

// This one compares an interview with a twin that gets the same replies, but puts nothing off.
test "putting questions off changes no result, and taking them up leaves no trace" (seed: u64) {
  var rng = random.new(seed)
  facts = random_facts_with_conditions(edit rng)
  model = Model { facts, rows: random_rows(edit rng, facts) }
  if not is_accepted(model) { return }

  for truth in model.worlds() {
    var interview = start(facts, model.rows), twin = start(facts, model.rows), later = List<Text>()
    loop {
      expect interview.remaining() == twin.remaining()
      expect interview.blocked() == twin.blocked()
      step = interview.next()
      if later.is_empty() or twin.next() is not :ask(_) { expect step == twin.next() }
      match step {
        :ask(question) => {
          expect not later.has(question.fact) and not later.has(question.needed_for)
          match rng.below(6) {
            0 | 1 => {
              interview.put_off(question.fact)
              later.push(question.fact)
            }
            2 => {
              interview.refuse(question.fact)
              twin.refuse(question.fact)
            }
            else => {
              interview.answer(question.fact, truth[question.fact])
              twin.answer(question.fact, truth[question.fact])
            }
          }
        }
        :on_hold(_) => interview.take_up(later.remove(rng.below(later.size)))
        else => {
          expect step == twin.next()
          break
        }
      }
    }
  }
}
