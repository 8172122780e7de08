// Times a whole interview on large tables of several shapes, and checks how each one ends. It has
// no limit, and the gate doesn't run it. README.md's "Speed" takes times from it.

import nextquestion { Condition, Fact, Interview, Row, RuleTable, Step }
import random

import ./samples { Truth, any_choice, numbered }

fn facts_of(count: Size, choice_count: Size, edit rng: random.Rng) -> List<Fact> {
  List.filled_by(count, n => numbered("f{n}", choice_count, cost: 1 + rng.below(20)))
}

// A row for every combination of choices, as in a price list.
fn grid(fact_count: Size, choice_count: Size, edit rng: random.Rng) -> RuleTable {
  rows = List.filled_by(Size(choice_count.pow(fact_count)), row => Row {
    when: List.filled_by(fact_count, n => ("f{n}", ["{row / choice_count.pow(n) % choice_count}"])),
    outcome: "{rng.below(20)}",
  })

  RuleTable.new(facts_of(fact_count, choice_count, edit rng), rows)
}

// Reasons to deny, each with two facts of its own, and then a row that allows.
fn checklist(reason_count: Size, edit rng: random.Rng) -> RuleTable {
  var rows = List.filled_by(reason_count, n => Row {
    when: [("f{2 * n}", ["9"]), ("f{2 * n + 1}", ["9"])],
    outcome: "deny",
  })

  rows.push(Row { outcome: "allow" })
  RuleTable.new(facts_of(2 * reason_count, 10, edit rng), rows)
}

// Rows that each test a few facts at random, and so overlap in every way.
fn tangle(facts: [Fact], row_count: Size, width: Size, edit rng: random.Rng) -> RuleTable {
  var shuffled = copy facts, rows = List<Row>()
  for _ in 0..row_count {
    rng.shuffle(edit shuffled)
    when: List<Condition> = shuffled[..width].map(fact => (fact.name, [any_choice(fact, edit rng)]))
    rows.push(Row { when, outcome: "{rng.below(5)}" })
  }

  RuleTable.new(facts, rows)
}

// Many cheap facts that live rows test, but that can't change the outcome, because the row below
// those denies whatever they do.
fn redundant(edit rng: random.Rng) -> RuleTable {
  var facts = facts_of(100, 4, edit rng)
  denials = tangle(facts[..80], 500, 4, edit rng).rows
  others = tangle(facts[80..], 500, 4, edit rng).rows
  facts.push(Fact { name: "banned", choices: ["yes", "no"], cost: 1_000_000 })

  var rows = denials.map(row => Row { when: row.when + [("banned", ["yes"])], outcome: "deny" })
  rows.push(Row { when: [("banned", ["yes"])], outcome: "deny" })
  RuleTable.new(facts, rows + others)
}

fn time(title: Str, rules: RuleTable, edit rng: random.Rng) {
  truth = Truth.draw(rules.facts, rules.rows, edit rng)
  ending: Step = if truth.outcome is some(outcome) { :settled(outcome) } else { :no_match }
  var interview = Interview.new(rules), questions = 0, slowest = 0s
  began = Clock.monotonic()
  loop {
    before = Clock.monotonic()
    step = interview.next()
    slowest = max(slowest, Clock.monotonic() - before)
    :ask(question) = step else {
      if step != ending { panic("the interview ended on the wrong outcome") }
      break
    }

    interview.answer(question.fact, truth.answers[question.fact])
    questions += 1
  }

  Console.print(
    "{title}, {rules.facts.size} facts, {rules.rows.size} rows: {questions} questions "
      + "in {(Clock.monotonic() - began).ms()} ms, the slowest in {slowest.ms()} ms"
  )
  _ = Stdout.flush()
}

fn main() {
  var rng = random.new(1)
  time("tangle", tangle(facts_of(20, 3, edit rng), 100, 3, edit rng), edit rng)
  time("tangle", tangle(facts_of(40, 3, edit rng), 300, 4, edit rng), edit rng)
  time("grid", grid(4, 10, edit rng), edit rng)
  time("grid", grid(1, 2000, edit rng), edit rng)
  time("checklist", checklist(100, edit rng), edit rng)
  time("tangle", tangle(facts_of(100, 4, edit rng), 1000, 4, edit rng), edit rng)
  time("redundant", redundant(edit rng), edit rng)

  // These rows only just cover everything, which is the hardest case for a search.
  time("dense tangle", tangle(facts_of(50, 2, edit rng), 250, 3, edit rng), edit rng)
  time("dense tangle", tangle(facts_of(30, 3, edit rng), 1000, 3, edit rng), edit rng)
}
