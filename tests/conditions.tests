// A fact's conditions say which earlier answers allow it to be asked.

import nextquestion { Blocked, Condition, Fact, Interview }

import ./samples { asked, asks, conditions, row, start, treat_or_home, yes_or_no }
import ./work_up { WorkUp }

test "a fact comes after those that its conditions test" {
  var interview = WorkUp {}.start()
  for (fact, choice) in [("consent", "yes"), ("kidney", "ok"), ("ct", "positive")] {
    expect asks(interview, fact, "ct")
    expect interview.blocked().is_empty()
    interview.answer(fact, choice)
  }
}

test "a no bars the CT, until it's replaced or retracted" {
  var interview = WorkUp {}.start()
  interview.answer("consent", "no")
  expect asks(interview, "vq", "vq")
  expect interview.blocked() == [Blocked { fact: "ct", refused: [], barred_by: ["consent"] }]
  expect not interview.is_refused("ct")

  interview.answer("vq", "negative")
  expect interview.next() == :stuck(treat_or_home([0, 2]))

  interview.answer("consent", "yes")
  expect asks(interview, "kidney", "ct")
  expect interview.blocked().is_empty()

  interview.answer("consent", "no")
  interview.retract("consent")
  expect asks(interview, "consent", "ct")
}

test "a barred fact can still be answered, and its answer counts" {
  var interview = WorkUp {}.start()
  interview.answer("kidney", "poor")
  interview.answer("consent", "no")
  interview.refuse("vq")
  expect interview.next() == :stuck(treat_or_home([0, 1, 2]))
  expect interview.blocked() == [
    Blocked { fact: "ct", refused: [], barred_by: ["consent", "kidney"] },
    Blocked { fact: "vq", refused: ["vq"], barred_by: [] },
  ]

  interview.answer("ct", "positive")
  expect interview.next() == :settled("treat")
  expect interview.blocked().is_empty()
}

test "a fact is barred by the conditions of an answered fact in its chain" {
  var interview = WorkUp {}.with_report().start()
  interview.answer("consent", "yes")
  interview.answer("kidney", "ok")
  interview.answer("ct", "positive")
  expect asks(interview, "report", "report")

  interview.answer("consent", "no")
  expect asks(interview, "vq", "vq")
  expect interview.blocked() == [Blocked { fact: "report", refused: [], barred_by: ["consent"] }]

  interview.retract("kidney")
  interview.refuse("kidney")
  expect interview.blocked()
    == [Blocked { fact: "report", refused: ["kidney"], barred_by: ["consent"] }]
}

test "a barred fact isn't listed if it can't change the outcome, though a live row tests it" {
  rows = [row("ct=positive vq=positive", "treat"), row("vq=positive", "treat"), row("", "home")]
  var interview = WorkUp { rows }.start()
  interview.answer("consent", "no")
  expect interview.remaining().rows == [0, 1, 2]
  expect interview.blocked().is_empty()
}

// The CT needs a drip, and the kidney test needs blood.
fn with_preparations() -> WorkUp {
  var work_up = WorkUp { added: [yes_or_no("drip", 2), yes_or_no("blood", 5)] }
  work_up.ct.after.push("drip")
  work_up.kidney.after.push("blood")
  work_up
}

// What's asked if each question gets its first choice, which is yes, ok or positive.
fn questions(take interview: Interview) -> List<Text> {
  var facts = List<Text>()
  while interview.next() is :ask(question) {
    facts.push(question.fact)
    interview.answer(question.fact, question.choices[0])
  }

  facts
}

test "what could bar a fact is asked before its preparations, and so are the chains of those" {
  expect questions(with_preparations().start()) == ["consent", "blood", "kidney", "drip", "ct"]
}

test "a condition that every choice passes is only a preparation" {
  var work_up = with_preparations()
  work_up.ct.only_if = conditions("consent=yes kidney=ok|poor")
  expect questions(work_up.start()) == ["consent", "drip", "blood", "kidney", "ct"]
}

test "the conditions of an answered fact in the chain are checked before preparations too" {
  var interview = with_preparations().with_report().start()
  interview.answer("ct", "positive")
  expect questions(interview) == ["consent", "blood", "kidney", "drip", "report"]
}

test "what's missing above a condition that has passed is only a preparation" {
  var interview = with_preparations().start()
  interview.answer("kidney", "ok")
  expect questions(interview) == ["consent", "drip", "blood", "ct"]
}

test "a price covers each tested fact once, even if it's a prerequisite too" {
  var work_up = WorkUp {}
  if each(false, true) { work_up.ct.after.push("kidney") }
  for (cost, first) in [(410, "vq"), (415, "vq"), (417, "consent"), (420, "consent")] {
    work_up.vq.cost = cost
    expect asked(work_up.start()) == first
  }
}

fn with_ct_only_if(only_if: [Condition]) -> Interview {
  var work_up = WorkUp {}
  work_up.ct.only_if = only_if
  work_up.start()
}

test "a mistake in a fact's conditions is rejected" {
  expect with_ct_only_if([("liver", ["ok"])]) fails :unknown_required_fact("ct", "liver")
  expect with_ct_only_if([("consent", ["yes", "maybe"])]) fails :unknown_required_choice(
    "ct",
    "consent",
    "maybe",
  )
  expect with_ct_only_if([("consent", [])]) fails :empty_requirement("ct", "consent")
  expect with_ct_only_if(
    conditions("consent=yes kidney=ok consent=yes")
  ) fails :repeated_requirement("ct", "consent")
}

test "a condition can make a cycle" {
  expect with_ct_only_if(conditions("ct=positive")) fails :circular_prerequisites(["ct"])

  var work_up = WorkUp {}
  work_up.consent.after.push("ct")
  expect work_up.start() fails :circular_prerequisites(["consent", "ct"])
}

// Any two of these conditions on the dose can be met, and whether all three can depends on the
// last.
fn with_doses(last: Str, others: [Fact] = []) -> Interview {
  added = [
    Fact { name: "dose", choices: ["low", "mid", "high"] },
    Fact { ..yes_or_no("a"), only_if: conditions("dose=low|mid") },
    Fact { ..yes_or_no("b", after: ["a"]), only_if: conditions("dose=mid|high") },
    Fact { ..yes_or_no("c", after: ["b"]), only_if: conditions(last) },
  ]

  WorkUp { added: others + added }.start()
}

test "a table is rejected if a fact's requirements leave another fact no choice" {
  expect with_doses("dose=low|high") fails :conflicting_requirements("c", "dose")
  expect asked(with_doses("dose=mid")) == "consent"
}

test "the error names the fact where the requirements meet, and not one below it" {
  expect with_doses("dose=low|high", [
    yes_or_no("d", after: ["c"]),
  ]) fails :conflicting_requirements("c", "dose")
}

test "facts may need opposite answers, unless another waits for both" {
  var work_up = WorkUp {}
  work_up.vq.only_if = conditions("consent=no")
  expect asked(work_up.start()) == "consent"

  work_up.added.push(yes_or_no("review", after: ["ct", "vq"]))
  expect work_up.start() fails :conflicting_requirements("review", "consent")
}
