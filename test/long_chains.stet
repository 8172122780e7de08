// A long chain should add little to the time for a question, wherever its gaps are, and even with a
// condition on every link. This times each interview against one on the same table with no chain.
// Walking the chain again for each of its facts, or for each lab test below it, takes tens of times
// as long.

import nextquestion { Fact, Interview, Row, RuleTable }

import ../speed/samples { yes_or_no }

const step_count = 10_000
const most_slowdown = 8

// Each step comes after the two before it and a form of its own, and the lab tests come last.
fn facts_with(lab_count: Size) -> List<Fact> {
  var facts: List<Fact> = [
    yes_or_no("step0", after: ["form0"]),
    yes_or_no("step1", after: ["step0", "form1"]),
  ]
  for n in 2..step_count {
    facts.push(yes_or_no("step{n}", after: ["step{n - 1}", "step{n - 2}", "form{n}"]))
  }

  facts += List.filled_by(step_count, n => yes_or_no("form{n}"))
  facts + List.filled_by(lab_count, n => yes_or_no("lab{n}", after: ["step{step_count - 1}"]))
}

fn with_conditions(fact: Fact) -> Fact {
  Fact { ..fact, after: [], only_if: fact.after.map(earlier => (earlier, ["yes"])) }
}

type Pair { chained: Interview, loose: Interview }

fn Pair.new(lab_count: Size, has_conditions: Bool) -> Pair {
  facts = facts_with(lab_count)
  rows = [Row { when: List.filled_by(lab_count, n => ("lab{n}", ["yes"])), outcome: "treat" }]
  linked = if has_conditions { facts.map(with_conditions) } else { copy facts }
  Pair {
    chained: Interview.new(RuleTable.new(linked, rows)),
    loose: Interview.new(RuleTable.new(facts.map(fact => Fact { ..fact, after: [] }), rows)),
  }
}

fn Pair.answer_all(edit self, prefix: Str) {
  for n in 0..step_count { @chained.answer("{prefix}{n}", "yes") }
}

fn time_to_ask(interview: Interview) -> (Text, Int) {
  began = Clock.monotonic()
  asked: Text = if interview.next() is :ask(question) { question.fact } else { "nothing" }
  (asked, (Clock.monotonic() - began).micros())
}

// The machine may be busy for a moment, so they're timed up to five times.
fn Pair.asks_in_time(self, title: Str, expected: Str) -> Bool {
  for _ in 0..5 {
    (asked, taken) = time_to_ask(@chained)
    (_, usual) = time_to_ask(@loose)
    Console.print("{title}: asked {asked} after {taken} us, against {usual} us with no chain")
    if asked != expected { return false }
    if taken <= most_slowdown * usual { return true }
  }

  false
}

// The whole chain is below a refusal, but only the lab test could change the outcome.
fn Pair.lists_in_time(self, title: Str) -> Bool {
  for _ in 0..5 {
    began = Clock.monotonic()
    listed = @chained.blocked().map(blocked => blocked.fact)
    taken = (Clock.monotonic() - began).micros()
    (_, usual) = time_to_ask(@loose)
    Console.print("{title}: listed {listed} after {taken} us, against {usual} us for a question")
    if listed != ["lab0"] { return false }
    if taken <= most_slowdown * usual { return true }
  }

  false
}

fn all_are_in_time(has_conditions: Bool) -> Bool {
  Console.print(if has_conditions { "A condition on every link" } else { "Plain prerequisites" })
  var passed = List<Bool>(), one_lab = Pair.new(1, has_conditions)
  passed.push(one_lab.asks_in_time("nothing answered", "form0"))
  one_lab.answer_all("step")
  passed.push(one_lab.asks_in_time("a form missing at every step", "form0"))
  one_lab.chained.refuse("form0")
  passed.push(one_lab.lists_in_time("the first form refused"))

  var many_labs = Pair.new(4000, has_conditions)
  many_labs.answer_all("step")
  many_labs.answer_all("form")
  passed.push(many_labs.asks_in_time("all answered", "lab0"))
  many_labs.chained.retract("form0")
  passed.push(many_labs.asks_in_time("the top retracted", "form0"))
  many_labs.chained.put_off("form0")
  passed.push(many_labs.asks_in_time("the top put off", "nothing"))
  many_labs.chained.take_up("form0")
  many_labs.chained.refuse("form0")
  passed.push(many_labs.asks_in_time("the top refused", "nothing"))
  many_labs.chained.put_off("form0")
  passed.push(many_labs.asks_in_time("the top refused and put off", "nothing"))
  many_labs.chained.take_up("form0")
  many_labs.chained.answer("form0", "no")
  expected = if has_conditions { "nothing" } else { "lab0" }
  passed.push(many_labs.asks_in_time("the top answered no", expected))

  not passed.has(false)
}

fn main() -> u8 {
  passed = [all_are_in_time(has_conditions: false), all_are_in_time(has_conditions: true)]
  if passed.has(false) { 1 } else { 0 }
}
