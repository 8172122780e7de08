// Shorthand for writing large tables, and for checking what an interview on one says.

import nextquestion { Fact, Row, Step }
import random

pub fn numbers(from: Int, to: Int) -> List<Text> {
  List.filled_by(Size(to - from), n => "{from + n}")
}

pub fn numbered(name: Str, choice_count: Int, cost: Int = 1) -> Fact {
  Fact { name, choices: numbers(0, choice_count), cost }
}

pub fn yes_or_no(name: Str, cost: Int = 1, after: [Text] = []) -> Fact {
  Fact { name, choices: ["yes", "no"], cost, after }
}

pub fn any_choice(fact: Fact, edit rng: random.Rng) -> Text {
  fact.choices[rng.below(fact.choices.size)]
}

// Checks that this fact is asked, or with none, that nothing is.
pub fn check_asks(step: Step, expected: Str?) {
  asked: Str? = if step is :ask(question) { question.fact } else { none }
  if asked != expected {
    panic("it asked {asked else "nothing"}, not {expected else "nothing"}")
  }
}

pub fn check_asks_something(step: Step) {
  if step is not :ask(_) { panic("this table needs a question") }
}

// An answer for every fact, and the row and outcome that those give, unless no row matches.
pub data Truth { answers: Map<Text, Text>, row: Size?, outcome: Text? }

pub fn Truth.draw(facts: [Fact], rows: [Row], edit rng: random.Rng) -> Truth {
  answers = Map.of(facts, fact => (fact.name, any_choice(fact, edit rng)))
  first = rows.find_where(row => row.when.all(((fact, choices)) => choices.has(answers[fact])))
  Truth { answers, row: first.map(at => Size(at)), outcome: first.map(at => rows[at].outcome) }
}
