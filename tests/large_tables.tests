// Tables that are large in one way at a time, so that a limit on facts, choices, rows or costs
// can't go unnoticed. The model tries every world, so only a few facts are ever left open.

import nextquestion { Condition, Fact, Interview, Row }
import random

import ./model { Model }
import ./paired { Paired }
import ./samples { asked, random_facts, random_rows, row, start, yes_or_no }

// `open` has the number of choices of each fact that's left open. `known` more are answered first.
data Shape { open: List<Size>, known: Size = 0, rows: Size, outcomes: Size }

fn random_table(shape: Shape, edit rng: random.Rng) -> Model {
  var model = Model { facts: [], rows: [] }
  for number, choice_count in shape.open + List.filled(shape.known, Size(2)) {
    model.facts.push(Fact {
      name: "f{number}",
      choices: List.filled_by(choice_count, n => "c{n}"),
      after: model.facts.filter(_ => rng.below(2 * number + 2) == 0).map(fact => fact.name),
    })

    if number >= shape.open.size { model.answers["f{number}"] = "c0" }
  }

  // Costs are near enough to each other for the narrowing to count too.
  unit = 10.pow(rng.below(8))
  for edit fact in model.facts { fact.cost = unit + rng.below(3 * unit) }

  for _ in 0..shape.rows {
    var when = model.facts[..shape.open.size].filter_map(fact => narrow_condition(fact, edit rng))
    if shape.known > 0 {
      when.push(("f{shape.open.size + rng.below(shape.known)}", ["c0"]))
    }

    model.rows.push(Row { when, outcome: "o{rng.below(shape.outcomes)}" })
  }

  rng.shuffle(edit model.facts)
  model
}

// Rows have to be narrow for many of them to be live.
fn narrow_condition(fact: Fact, edit rng: random.Rng) -> Condition? {
  if rng.below(2 * fact.choices.size) == 0 { return none }
  count = Size(1 + rng.below(1 + fact.choices.size / 4))
  (fact.name, List.filled_by(count, _ => fact.choices[rng.below(fact.choices.size)]))
}

fn compare_with_model(shape: Shape, seed: u64) {
  var rng = random.new(seed)
  follow_with_model(random_table(shape, edit rng), edit rng)
}

// Follows an interview to its end. A refusal brings up the next best question, which checks more of
// the ranking than its top.
fn follow_with_model(take model: Model, edit rng: random.Rng) {
  var both = Paired.new(model)
  both.follow(question => {
    if rng.below(3) == 0 { return none }
    some(question.choices[rng.below(question.choices.size)])
  })
}

test "with many facts, an interview agrees with the model" (seed: u64) {
  set_time_limit(120s)
  compare_with_model(Shape { open: [2, 2, 3, 3], known: 70, rows: 12, outcomes: 3 }, seed)
}

test "with many open facts, an interview agrees with the model" (seed: u64) {
  set_time_limit(120s)
  compare_with_model(Shape { open: List.filled(7, 2), rows: 12, outcomes: 3 }, seed)
}

test "with many choices, an interview agrees with the model" (seed: u64) {
  set_time_limit(120s)
  compare_with_model(Shape { open: [4, 5, 7], rows: 12, outcomes: 4 }, seed)
  compare_with_model(Shape { open: [70, 2], rows: 8, outcomes: 4 }, seed)
}

test "with many rows, an interview agrees with the model" (seed: u64) {
  set_time_limit(120s)
  compare_with_model(Shape { open: [3, 4, 4, 2], rows: 50, outcomes: each(2, 30) }, seed)
}

// Three items that share no fact, so that the rows above any one fall into separate parts.
test "with independent items, an interview agrees with the model" (seed: u64) {
  set_time_limit(120s)
  var rng = random.new(seed), model = Model { facts: [], rows: [] }
  for item in 0..3 {
    facts = [numbered("a{item}", 2 + Size(rng.below(2))), numbered("b{item}", 2)]
    model.facts += facts.map(fact => Fact { ..fact, cost: rng.below(3) })
    for _ in 0..3 {
      when: List<Condition> = facts.map(fact => (fact.name, rng.sample(fact.choices, 1)))
      model.rows.push(Row { when, outcome: "o{rng.below(3)}" })
    }
  }

  rng.shuffle(edit model.facts)
  rng.shuffle(edit model.rows)
  follow_with_model(model, edit rng)
}

test "the unit of cost makes no difference" (seed: u64) {
  var rng = random.new(seed)
  facts = random_facts(edit rng)
  rows = random_rows(edit rng, facts)
  for unit in [1000, 1 << 31, 1 << 60] {
    scaled = facts.map(fact => Fact { ..fact, cost: fact.cost * unit })
    expect asked(start(scaled, rows)) == asked(start(facts, rows))
  }
}

fn numbered(name: Str, count: Size) -> Fact {
  Fact { name, choices: List.filled_by(count, n => "{n}") }
}

test "the only fact that's tested is asked, wherever it's listed" {
  facts = List.filled_by(300, n => yes_or_no("f{n}"))
  for at in [0, 8, 64, 299] {
    expect asked(start(facts, [row("f{at}=yes", "x")])) == "f{at}"
  }
}

test "every choice counts toward a fact's narrowing" {
  // There are 3 pairs of rows. On average, code removes 2 + 1/200 of them, and flag removes 2.
  rows = [row("code={each(0, 3, 64, 199)}", "x"), row("flag=yes", "y"), row("", "z")]
  for (cost, best) in [(2004, "code"), (2006, "flag")] {
    code = Fact { ..numbered("code", 200), cost }
    expect asked(start([code, yes_or_no("flag", 2000)], rows)) == best
  }
}

test "any number of cheap facts that can't change the outcome are passed over" {
  facts = List.filled_by(100, n => yes_or_no("f{n}", 0)) + [yes_or_no("paid", 9)]
  rows = List.filled_by(100, n => row("f{n}=yes paid=yes", "enter")) + [row("paid=yes", "enter")]
  expect asked(start(facts, rows)) == "paid"
}

test "a fact matters, however far apart the rows that it decides between are" {
  between = List.filled_by(200, n => row("flag=no code={n}", "x"))
  rows = [row("flag=yes", "x")] + between + [row("", "y")]
  var interview = start([yes_or_no("flag"), numbered("code", 201)], rows)
  interview.refuse("code")
  expect asked(interview) == "flag"
}

test "a fact matters, however far down the first row that tests it is" {
  rows = List.filled_by(200, n => row("code={n}", "x")) + [row("flag=yes", "y")]
  var interview = start([yes_or_no("flag"), numbered("code", 201)], rows)
  interview.refuse("code")
  expect asked(interview) == "flag"
}

// A goal at the end of a chain of 200 steps that cost 1 each, and a rival that's just as useful.
fn long_chain(rival_cost: Int) -> Interview {
  chain = List.filled_by(200, n => yes_or_no("f{n}", 1, if n < 199 { ["f{n + 1}"] } else { [] }))
  start(chain + [yes_or_no("rival", rival_cost)], [row("f0=yes", "x"), row("rival=yes", "x")])
}

test "all of a long chain of prerequisites is paid for, and a refusal at its far end blocks it" {
  expect asked(long_chain(199)) == "rival"
  var interview = long_chain(201)
  expect asked(interview) == "f199"
  interview.refuse("f199")
  expect asked(interview) == "rival"
}

test "of any number of prerequisites that are ready, the cheapest goes first" {
  cheapest = each(0, 8, 99)
  forms = List.filled_by(100, n => yes_or_no("f{n}", if n == cheapest { 1 } else { 2 }))
  lab = yes_or_no("lab", after: forms.map(form => form.name))
  expect asked(start(forms + [lab], [row("lab=yes", "treat")])) == "f{cheapest}"
}

test "costs that only differ in their fifteenth digit are told apart" {
  facts = [yes_or_no("dear", 10.pow(14) + 1), yes_or_no("cheap", 10.pow(14))]
  expect asked(start(facts, [row("dear=yes", "x"), row("cheap=yes", "x")])) == "cheap"
}
