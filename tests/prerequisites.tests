import nextquestion { Interview, Question }

import ./samples { asked, row, start, yes_or_no }

// Either test can find it. The lab's is cheaper, but needs a sample, which needs consent.
fn clinic(sample_cost: Int) -> Interview {
  facts = [
    yes_or_no("lab", 2, after: ["sample"]),
    yes_or_no("sample", sample_cost, after: ["consent"]),
    yes_or_no("consent", 1),
    yes_or_no("scan", 10),
  ]

  start(facts, [row("lab=yes", "treat"), row("scan=yes", "treat"), row("", "discharge")])
}

test "what a fact waits for is asked first, though no row tests it" {
  var interview = clinic(3)
  expect interview.next()
    == :ask(Question { fact: "consent", choices: ["yes", "no"], cost: 1, needed_for: "lab" })

  interview.answer("consent", "yes")
  expect asked(interview) == "sample"
  interview.answer("sample", "yes")
  expect asked(interview) == "lab"
}

test "a fact costs all that's still to be asked for it" {
  var interview = clinic(8)
  expect asked(interview) == "scan"
  interview.answer("consent", "yes")
  expect asked(interview) == "sample"
  expect asked(clinic(Int.max_value())) == "scan"
}

test "a prerequisite that's reached in two ways is paid for once" {
  facts = [
    yes_or_no("goal", 0, after: ["left", "right"]),
    yes_or_no("left", 0, after: ["base"]),
    yes_or_no("right", 0, after: ["base"]),
    yes_or_no("base", 2),
    yes_or_no("other", 3),
  ]

  expect asked(start(facts, [row("goal=yes", "x"), row("other=yes", "x")])) == "base"
}

test "nothing is asked for the sake of a fact that a refusal has cut off" {
  for refused in ["lab", "sample", "consent"] {
    var interview = clinic(3)
    interview.refuse(refused)
    expect asked(interview) == "scan"
    interview.answer("scan", "no")
    expect interview.next() is :stuck(_)
  }
}

test "an answer that comes after a refusal opens the way again" {
  var interview = clinic(3)
  interview.refuse("consent")
  interview.answer("consent", "yes")
  expect asked(interview) == "sample"
}

test "retracting a prerequisite keeps the answers that came after it" {
  var interview = clinic(3)
  for fact in ["consent", "sample", "lab"] { interview.answer(fact, "yes") }
  interview.retract("sample")
  expect interview.next() == :settled("treat")

  interview.retract("lab")
  expect asked(interview) == "sample"
}

test "of two prerequisites, one that may make the goal needless goes first" {
  facts = [yes_or_no("form", 1), yes_or_no("screen", 50), yes_or_no("lab", 1, ["form", "screen"])]
  rows = [row("lab=yes screen=yes", "a"), row("lab=yes", "b"), row("", "c")]
  expect start(facts, rows).next() is :ask(Question { fact: "screen", needed_for: "lab", .. })
}

test "of prerequisites that narrow nothing, the cheapest goes first" {
  for cheap in [0, 1] {
    facts = [yes_or_no("fee", 5), yes_or_no("form", cheap), yes_or_no("lab", 1, ["fee", "form"])]
    expect asked(start(facts, [row("lab=yes", "treat")])) == "form"
  }
}
