// Tries out tables of one kind, with their names, costs and orders mixed up. Every call has to
// return within seconds, and agree with the truth.

import nextquestion { Fact, Row }
import random

import ./samples { Truth }
import ./timed

pub data Table { facts: List<Fact>, rows: List<Row> }

// None of this changes what the table means.
fn Table.mix_up(edit self, edit rng: random.Rng) {
  prefix = "x".repeat(Size(rng.below(20)))
  rng.shuffle(edit @facts)
  for edit fact in @facts {
    fact.name = prefix + fact.name
    fact.cost *= [0, 1, 1, 100][rng.below(4)]
    rng.shuffle(edit fact.choices)
    for edit condition in fact.only_if { condition.0 = prefix + condition.0 }
  }

  // A search can be misled by an order that every row shares, so they aren't always shuffled.
  order = rng.below(3)
  for edit row in @rows {
    if order == 1 { row.when.reverse() } else if order == 2 { rng.shuffle(edit row.when) }
    for edit condition in row.when { condition.0 = prefix + condition.0 }
  }
}

// The first questions are the slowest, so it stops after a few. It refuses one of them.
fn Table.try_out(self, edit rng: random.Rng) {
  truth = Truth.draw(@facts, @rows, edit rng)
  var interview = timed.start(@facts, @rows)
  remaining = timed.remaining(interview)
  is_listed = if truth.row is some(at) {
    remaining.rows.has(at)
  } else {
    remaining.may_match_nothing
  }

  if not is_listed { panic("the true row doesn't remain") }

  // This has to find out whether each fact matters, whatever it costs.
  var unwilling = copy interview
  for fact in @facts { unwilling.refuse(fact.name) }
  _ = timed.in_time("blocked()", () => unwilling.blocked())

  for turn in 0..3 {
    match timed.next(interview) {
      :ask(question) if turn == 1 => interview.refuse(question.fact)
      :ask(question) => interview.answer(question.fact, truth.answers[question.fact])
      :settled(early) => if truth.outcome != early { panic("it settled on the wrong outcome") }
      :no_match => if truth.outcome is not none { panic("a row does match") }
      :stuck(_) | :on_hold(_) => {}
    }
  }
}

pub fn try_kind(title: Str, draws: Int, draw: fn(edit random.Rng) -> Table) {
  for seed in 0..draws {
    var rng = random.new(u64(seed))
    var drawn = draw(edit rng)
    drawn.mix_up(edit rng)
    Console.print("{title}, seed {seed}: {drawn.facts.size} facts and {drawn.rows.size} rows")
    drawn.try_out(edit rng)
  }
}
