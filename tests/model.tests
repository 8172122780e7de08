// A slow, plain version of the package, which tries every way of answering. It works on names, and
// calls none of the package's code.

import nextquestion { Fact, Remaining, Row }

pub type Answers = Map<Text, Text>

pub data Model { facts: List<Fact>, rows: List<Row>, answers: Answers = Map() }

// Every way to answer the questions that are still open.
pub fn Model.worlds(self) -> List<Answers> {
  var worlds: List<Answers> = [@answers]
  for fact in @facts {
    if @answers.has(fact.name) { continue }
    worlds = worlds.flat_map(world => fact.choices.map(choice => changed(world, fact.name, choice)))
  }

  worlds
}

fn changed(answers: Answers, fact: Str, choice: Str) -> Answers {
  var result = copy answers
  result[fact] = choice
  result
}

fn Model.first_match(self, world: Answers) -> Int? {
  @rows.find_where(row => row.when.all(((fact, choices)) => choices.has(world[fact])))
}

pub fn Model.remaining(self) -> Remaining {
  firsts = @worlds().map(world => @first_match(world))
  var rows = List<Size>(), outcomes = List<Text>()
  for at, row in @rows {
    if not firsts.has(at) { continue }
    rows.push(at)
    if not outcomes.has(row.outcome) { outcomes.push(row.outcome) }
  }

  Remaining { rows, outcomes, may_match_nothing: firsts.has(none) }
}
