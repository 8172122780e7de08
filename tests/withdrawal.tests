// An answer in the middle of a chain of prerequisites doesn't stand in for those above it.

import nextquestion { Fact, Interview, Row }

import ./samples { asks, finding, row, start, treat_or_home, yes_or_no }

fn clinic(scan_cost: Int? = none, lab_after: [Text] = ["sample"]) -> Interview {
  var facts: List<Fact> = [
    yes_or_no("consent", 10),
    Fact { name: "sample", choices: ["blood", "saliva"], cost: 5, after: ["consent"] },
    finding("lab", 50, lab_after),
  ]

  if lab_after.has("culture") { facts.push(yes_or_no("culture", 1, after: ["sample"])) }
  if lab_after.has("swab") { facts.push(yes_or_no("swab", 1, after: ["consent"])) }

  var rows: List<Row> = [row("lab=positive", "treat")]
  if scan_cost is some(cost) {
    facts.push(finding("scan", cost))
    rows.push(row("scan=positive", "treat"))
  }

  start(facts, rows + [row("", "home")])
}

test "consent that's withdrawn and refused stops the lab test, until it's given again" {
  var interview = clinic()
  interview.answer("consent", "yes")
  interview.answer("sample", "blood")
  interview.retract("consent")
  interview.refuse("consent")
  expect interview.next() == :stuck(treat_or_home([0, 1]))

  interview.answer("consent", "yes")
  expect asks(interview, "lab", "lab")
}

test "consent that's retracted, or was never given, is asked though there's a sample" {
  var interview = clinic()
  if each(true, false) { interview.answer("consent", "yes") }
  interview.answer("sample", "blood")
  interview.retract("consent")
  expect asks(interview, "consent", "lab")
}

test "a lab result still counts after consent is withdrawn" {
  var interview = clinic()
  interview.answer("consent", "yes")
  interview.answer("sample", "blood")
  interview.answer("lab", "positive")
  interview.retract("consent")
  expect interview.next() == :settled("treat")

  interview.refuse("consent")
  expect interview.next() == :settled("treat")
}

test "a price covers what's missing above an answer" {
  var interview = clinic(scan_cost: 55)
  interview.answer("sample", "blood")
  expect asks(interview, "scan", "scan")

  interview.answer("consent", "yes")
  expect asks(interview, "lab", "lab")
}

test "a refusal above an answer leaves only the other way" {
  var interview = clinic(scan_cost: 55)
  interview.answer("sample", "blood")
  interview.refuse("consent")
  expect asks(interview, "scan", "scan")

  interview.answer("scan", "negative")
  expect interview.next() == :stuck(treat_or_home([0, 2]))
}

test "a step on the way waits for its own chain, however cheap it is" {
  var interview = clinic(lab_after: ["culture"])
  interview.answer("sample", "blood")
  for fact in ["consent", "culture"] {
    expect asks(interview, fact, "lab")
    interview.answer(fact, "yes")
  }

  expect asks(interview, "lab", "lab")
}

test "what's missing above two answers is paid for once" {
  var interview = clinic(scan_cost: 65, lab_after: ["sample", "swab"])
  interview.answer("sample", "blood")
  interview.answer("swab", "yes")
  expect asks(interview, "consent", "lab")
}

test "consent isn't asked again just because something below it has an answer" {
  var interview = clinic(scan_cost: 55)
  interview.answer("sample", "blood")
  interview.answer("lab", "negative")
  expect asks(interview, "scan", "scan")
}
