// A long chain should add little to the time for a question, wherever its gaps are, and even with a
// condition on every link. This times each interview against one on the same table with no chain.
// Walking the chain again for each of its facts, or for each lab test below it, takes tens of times
// as long.

import nextquestion { Fact, Interview, Row, RuleTable }

import ../speed/samples { check_asks, check_asks_something, yes_or_no }
import ../speed/timed

const step_count = 10_000
const most_slowdown = 8

// Each step comes after the two before it and a form of its own, and the lab tests come last.
fn facts_with(lab_count: Size) -> List<Fact> {
  var facts: List<Fact> = [
    yes_or_no("step0", after: ["form0"]),
    yes_or_no("step1", after: ["step0", "form1"]),
  ]
  for n in 2..step_count {
    facts.push(yes_or_no("step{n}", after: ["step{n - 1}", "step{n - 2}", "form{n}"]))
  }

  facts += List.filled_by(step_count, n => yes_or_no("form{n}"))
  facts + List.filled_by(lab_count, n => yes_or_no("lab{n}", after: ["step{step_count - 1}"]))
}

fn with_conditions(fact: Fact) -> Fact {
  Fact { ..fact, after: [], only_if: fact.after.map(earlier => (earlier, ["yes"])) }
}

type Pair { chained: Interview, loose: Interview }

fn Pair.new(lab_count: Size, has_conditions: Bool) -> Pair {
  facts = facts_with(lab_count)
  rows = [Row { when: List.filled_by(lab_count, n => ("lab{n}", ["yes"])), outcome: "treat" }]
  linked = if has_conditions { facts.map(with_conditions) } else { copy facts }
  Pair {
    chained: Interview.new(RuleTable.new(linked, rows)),
    loose: Interview.new(RuleTable.new(facts.map(fact => Fact { ..fact, after: [] }), rows)),
  }
}

fn Pair.answer_all(edit self, prefix: Str) {
  for n in 0..step_count { @chained.answer("{prefix}{n}", "yes") }
}

// Times a call against a question on the table with no chain.
fn Pair.check_time(self, title: Str, call: fn()) {
  timed.in_proportion(
    title,
    most: most_slowdown,
    tries: 5,
    call,
    baseline: () => check_asks_something(@loose.next()),
  )
}

fn Pair.check_question(self, title: Str, expected: Str?) {
  @check_time(title, () => check_asks(@chained.next(), expected))
}

// The whole chain is below a refusal, but only the lab test could change the outcome.
fn Pair.check_blocked(self, title: Str) {
  @check_time(title, () => {
    listed = @chained.blocked().map(blocked => blocked.fact)
    if listed != ["lab0"] { panic("it listed {listed} as blocked") }
  })
}

fn check_chain(has_conditions: Bool) {
  Console.print(if has_conditions { "A condition on every link" } else { "Plain prerequisites" })
  var one_lab = Pair.new(1, has_conditions)
  one_lab.check_question("nothing answered", "form0")
  one_lab.answer_all("step")
  one_lab.check_question("a form missing at every step", "form0")
  one_lab.chained.refuse("form0")
  one_lab.check_blocked("the first form refused")

  var many_labs = Pair.new(4000, has_conditions)
  many_labs.answer_all("step")
  many_labs.answer_all("form")
  many_labs.check_question("all answered", "lab0")
  many_labs.chained.retract("form0")
  many_labs.check_question("the top retracted", "form0")
  many_labs.chained.put_off("form0")
  many_labs.check_question("the top put off", none)
  many_labs.chained.take_up("form0")
  many_labs.chained.refuse("form0")
  many_labs.check_question("the top refused", none)
  many_labs.chained.put_off("form0")
  many_labs.check_question("the top refused and put off", none)
  many_labs.chained.take_up("form0")
  many_labs.chained.answer("form0", "no")
  expected: Str? = if has_conditions { none } else { "lab0" }
  many_labs.check_question("the top answered no", expected)
}

fn main() {
  check_chain(has_conditions: false)
  check_chain(has_conditions: true)
}
