// A slow, plain version of the package, which tries every way of answering. It works on names, and
// calls none of the package's code.

import nextquestion { Blocked, Condition, Fact, Question, Remaining, Row, Step }

pub type Answers = Map<Text, Text>

pub data Model {
  facts: List<Fact>,
  rows: List<Row>,
  answers: Answers = Map(),
  refused: Set<Text> = Set(),
  put_off: Set<Text> = Set(),
}

// Every way to answer the questions that are still open.
pub fn Model.worlds(self) -> List<Answers> {
  var worlds: List<Answers> = [@answers]
  for fact in @facts {
    if @answers.has(fact.name) { continue }
    worlds = worlds.flat_map(world => fact.choices.map(choice => changed(world, fact.name, choice)))
  }

  worlds
}

fn changed(answers: Answers, fact: Str, choice: Str) -> Answers {
  var result = copy answers
  result[fact] = choice
  result
}

fn Model.first_match(self, world: Answers) -> Int? {
  @rows.find_where(row => row.when.all(((fact, choices)) => choices.has(world[fact])))
}

pub fn Model.remaining(self) -> Remaining {
  firsts = @worlds().map(world => @first_match(world))
  var rows = List<Size>(), outcomes = List<Text>()
  for at, row in @rows {
    if not firsts.has(at) { continue }
    rows.push(at)
    if not outcomes.has(row.outcome) { outcomes.push(row.outcome) }
  }

  Remaining { rows, outcomes, may_match_nothing: firsts.has(none) }
}

// The outcome of each live row, with a none if it may be that no row matches.
fn Model.live_outcomes(self) -> List<Text?> {
  remaining = @remaining()
  var outcomes: List<Text?> = remaining.rows.map(at => some(@rows[at].outcome))
  if remaining.may_match_nothing { outcomes.push(none) }
  outcomes
}

fn Model.doubt(self) -> Int {
  outcomes = @live_outcomes()
  outcomes.sum(a => outcomes.count(b => a != b)) / 2
}

// The doubt that an answer would remove, added up over the fact's choices.
fn Model.doubt_removed(self, fact: Fact) -> Int {
  now = @doubt()
  fact.choices.sum(choice => {
    now - Model { ..self, answers: changed(@answers, fact.name, choice) }.doubt()
  })
}

pub fn Model.outcome_in(self, world: Answers) -> Text? { @rows[try @first_match(world)].outcome }

fn Model.matters(self, fact: Fact) -> Bool {
  @worlds().any(world => {
    @outcome_in(changed(world, fact.name, fact.choices[0])) != @outcome_in(world)
  })
}

// The facts that this one comes after, the facts that those come after, and so on.
fn Model.chain_of(self, fact: Fact) -> List<Text> {
  @facts
    .filter(earlier => fact.after.has(earlier.name) or fact.only_if.any(it => it.0 == earlier.name))
    .flat_map(earlier => { [earlier.name] + @chain_of(earlier) })
}

// All that has to be asked to find a fact out, including itself.
fn Model.steps_to(self, fact: Fact) -> List<Fact> {
  chain = @chain_of(fact)
  @facts.filter(other => other == fact or (chain.has(other.name) and not @answers.has(other.name)))
}

// A fact's own conditions, and those of every fact in its chain.
fn Model.requirements(self, fact: Fact) -> List<Condition> {
  chain = @chain_of(fact)
  @facts.filter(other => other == fact or chain.has(other.name)).flat_map(other => other.only_if)
}

// The facts whose answers fail one of this fact's requirements.
fn Model.barred_by(self, fact: Fact) -> List<Text> {
  failed = @requirements(fact).filter(((tested, accepted)) => {
    @answers.get(tested) is some(choice) and not accepted.has(choice)
  })

  @facts.map(other => other.name).filter(name => failed.any(condition => condition.0 == name))
}

fn Model.could_bar(self, fact: Fact, goal: Fact) -> Bool {
  not @answers.has(fact.name) and @requirements(goal).any(((tested, accepted)) => {
    tested == fact.name and fact.choices.any(choice => not accepted.has(choice))
  })
}

// Whether this fact, or one that it waits for, is put off and has no answer.
fn Model.is_passed_over(self, fact: Fact) -> Bool {
  ([fact.name] + @chain_of(fact)).any(name => @put_off.has(name) and not @answers.has(name))
}

// Whether this fact's requirements leave the tested one no choice.
pub fn Model.leaves_no_choice(self, fact: Fact, tested: Fact) -> Bool {
  on_tested = @requirements(fact).filter(condition => condition.0 == tested.name)
  not tested.choices.any(choice => on_tested.all(condition => condition.1.has(choice)))
}

pub fn Model.can_ask_every_fact(self) -> Bool {
  not @facts.any(fact => @facts.any(tested => @leaves_no_choice(fact, tested)))
}

data Offer { fact: Fact, removed: Int, cost: Int }

// Narrowing is a mean over the choices. Both are multiplied by both counts, to keep them whole.
fn is_as_good(a: Offer, b: Offer) -> Bool {
  of_a = a.removed * b.fact.choices.size
  of_b = b.removed * a.fact.choices.size
  (of_a * b.cost, of_a, -a.cost) >= (of_b * a.cost, of_b, -b.cost)
}

// The most narrowing for its cost, then the most narrowing, then the cheapest, and then the first.
fn Model.best(self, facts: [Fact]) -> Fact? {
  offers = facts.map(fact => {
    Offer { fact, removed: @doubt_removed(fact), cost: @steps_to(fact).sum(step => step.cost) }
  })

  offers.first_where(a => offers.all(b => is_as_good(a, b)))?.fact
}

pub fn Model.next(self) -> Step {
  if @doubt() == 0 {
    return if @live_outcomes()[0] is some(outcome) { :settled(outcome) } else { :no_match }
  }

  useful = @facts.filter(fact => {
    not @answers.has(fact.name)
      and @matters(fact)
      and not @steps_to(fact).any(step => @refused.has(step.name))
      and @barred_by(fact).is_empty()
  })

  if useful.is_empty() { return :stuck(@remaining()) }
  goal = @best(useful.filter(fact => not @is_passed_over(fact))) else return :on_hold(@remaining())
  could_bar = @facts.filter(other => @could_bar(other, goal))
  group = if could_bar.is_empty() {
    @steps_to(goal)
  } else {
    @facts.filter(step => could_bar.any(other => @steps_to(other).has(step)))
  }

  ready = group.filter(step => @chain_of(step).all(name => @answers.has(name)))
  fact = @best(ready) else panic("the facts wait for each other")
  :ask(Question { fact: fact.name, choices: fact.choices, cost: fact.cost, needed_for: goal.name })
}

pub fn Model.blocked(self) -> List<Blocked> {
  @facts.filter_map(fact => {
    if @answers.has(fact.name) or not @matters(fact) { return none }
    refused = @steps_to(fact).map(step => step.name).filter(name => @refused.has(name))
    barred_by = @barred_by(fact)
    if refused.is_empty() and barred_by.is_empty() { return none }
    some(Blocked { fact: fact.name, refused, barred_by })
  })
}
