// Shorthand for writing tables, and random ones.

import nextquestion { Condition, Fact, Interview, Remaining, Row, RuleTable }
import random

pub fn yes_or_no(name: Str, cost: Int = 1, after: [Text] = []) -> Fact {
  Fact { name, choices: ["yes", "no"], cost, after }
}

// Reads conditions such as "rain=yes wind=low|high".
pub fn conditions(text: Str) -> List<Condition> {
  var when = List<Condition>()
  for word in text.words() {
    (fact, choices) = word.cut('=')
    when.push((fact, (choices else panic("no =")).split('|').map(choice => Text(choice))))
  }

  when
}

pub fn row(when: Str, outcome: Str) -> Row { Row { when: conditions(when), outcome } }

pub fn start(facts: [Fact], rows: [Row]) -> Interview { Interview.new(RuleTable.new(facts, rows)) }

pub fn finding(name: Str, cost: Int, after: [Text] = []) -> Fact {
  Fact { name, choices: ["positive", "negative"], cost, after }
}

// What remains of a table of findings, while these rows leave both of its outcomes open.
pub fn treat_or_home(rows: [Size]) -> Remaining {
  Remaining { rows, outcomes: ["treat", "home"], may_match_nothing: false }
}

// Up to five facts, whose prerequisites may come earlier or later in the list.
pub fn random_facts(edit rng: random.Rng) -> List<Fact> {
  var facts = List<Fact>()
  for number in 0..2 + rng.below(4) {
    facts.push(Fact {
      name: "f{number}",
      choices: List.filled_by(
        Size(if rng.below(8) == 0 { 1 } else { 2 + rng.below(2) }),
        n => "c{n}",
      ),
      cost: rng.below(6),
      after: facts.filter(_ => rng.below(4) == 0).map(fact => fact.name),
    })
  }

  rng.shuffle(edit facts)
  facts
}

// Three to six facts with conditions, some on their prerequisites and some that any choice passes.
// The conditions in a chain may contradict each other.
pub fn random_facts_with_conditions(edit rng: random.Rng) -> List<Fact> {
  var facts = List<Fact>()
  for number in 0..3 + rng.below(4) {
    var only_if = List<Condition>()
    for earlier in facts {
      accepted = earlier.choices.filter(_ => rng.below(3) > 0)
      if not accepted.is_empty() and rng.below(3) == 0 { only_if.push((earlier.name, accepted)) }
    }

    rng.shuffle(edit only_if)
    facts.push(Fact {
      name: "f{number}",
      choices: List.filled_by(Size([1, 2, 2, 2, 2, 3][rng.below(6)]), n => "c{n}"),
      cost: rng.below(6),
      after: facts.filter(_ => rng.below(4) == 0).map(fact => fact.name),
      only_if,
    })
  }

  rng.shuffle(edit facts)
  facts
}

// Up to eight rows that overlap and share outcomes, and sometimes a last one that always matches.
pub fn random_rows(edit rng: random.Rng, facts: [Fact]) -> List<Row> {
  var rows = List<Row>()
  for _ in 0..rng.below(9) {
    var when = List<Condition>()
    for fact in facts {
      choices = fact.choices.filter(_ => rng.below(2) == 0)
      if not choices.is_empty() and rng.below(4) > 0 { when.push((fact.name, choices)) }
    }

    // A row with no conditions would hide all the rest, and leave little to test.
    if when.is_empty() { continue }
    rng.shuffle(edit when)
    rows.push(Row { when, outcome: "o{rng.below(3)}" })
  }

  if rng.below(2) == 0 { rows.push(Row { outcome: "o{rng.below(3)}" }) }
  rows
}

// The fact that's proposed, or none if the interview is over.
pub fn asked(interview: Interview) -> Text? {
  if interview.next() is :ask(question) { question.fact } else { none }
}

pub fn asks(interview: Interview, fact: Str, needed_for: Str) -> Bool {
  interview.next() is :ask(question) and question.fact == fact and question.needed_for == needed_for
}
