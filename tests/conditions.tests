// A fact's conditions say which earlier answers allow it to be asked.

import nextquestion { Condition, Fact, Interview, Row, RuleTable }

import ./samples { asked, conditions, row, start, yes_or_no }

// A work-up for a clot. Either scan can find it, but the CT needs consent and a healthy kidney.
data WorkUp {
  consent: Fact = yes_or_no("consent", 1),
  kidney: Fact = Fact { name: "kidney", choices: ["ok", "poor"], cost: 15 },
  ct: Fact = Fact { ..finding("ct", 400), only_if: conditions("consent=yes kidney=ok") },
  vq: Fact = finding("vq", 600),
  added: List<Fact> = [],
  rows: List<Row> = [row("ct=positive", "treat"), row("vq=positive", "treat"), row("", "home")],
}

fn finding(name: Str, cost: Int) -> Fact { Fact { name, choices: ["positive", "negative"], cost } }

fn WorkUp.start(self) -> Interview { start([@consent, @kidney, @ct, @vq] + @added, @rows) }

fn asks(interview: Interview, fact: Str, needed_for: Str) -> Bool {
  interview.next() is :ask(question) and question.fact == fact and question.needed_for == needed_for
}

test "a fact comes after those that its conditions test" {
  var interview = WorkUp {}.start()
  expect asks(interview, "consent", "ct")
  interview.answer("consent", "yes")
  expect asks(interview, "kidney", "ct")
  interview.answer("kidney", "ok")
  expect asks(interview, "ct", "ct")
}

test "a price covers each tested fact once, even if it's a prerequisite too" {
  var work_up = WorkUp {}
  if each(false, true) { work_up.ct.after.push("kidney") }
  for (cost, first) in [(410, "vq"), (415, "vq"), (417, "consent"), (420, "consent")] {
    work_up.vq.cost = cost
    expect asked(work_up.start()) == first
  }
}

fn with_ct_only_if(only_if: [Condition]) -> Interview {
  var work_up = WorkUp {}
  work_up.ct.only_if = only_if
  work_up.start()
}

test "a mistake in a fact's conditions is rejected" {
  expect with_ct_only_if([("liver", ["ok"])]) fails :unknown_required_fact("ct", "liver")
  expect with_ct_only_if([("consent", ["yes", "maybe"])]) fails :unknown_required_choice(
    "ct",
    "consent",
    "maybe",
  )
  expect with_ct_only_if([("consent", [])]) fails :empty_requirement("ct", "consent")
  expect with_ct_only_if(
    conditions("consent=yes kidney=ok consent=yes")
  ) fails :repeated_requirement("ct", "consent")
}

test "a condition can make a cycle" {
  expect with_ct_only_if(conditions("ct=positive")) fails :circular_prerequisites(["ct"])

  var work_up = WorkUp {}
  work_up.consent.after.push("ct")
  expect work_up.start() fails :circular_prerequisites(["consent", "ct"])
}
