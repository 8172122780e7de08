// Corners of the rules, where it would be easy to expect another answer.

import nextquestion { Blocked, Fact, Interview, Remaining, Row }

import ./samples { asked, asks, conditions, finding, row, start, treat_or_home, yes_or_no }

// The CT needs consent. These rows go above the one for its result.
fn ct_with_consent(first_rows: [Row] = []) -> Interview {
  ct = Fact { ..finding("ct", 400), only_if: conditions("consent=yes") }
  start([yes_or_no("consent"), ct], first_rows + [row("ct=positive", "treat"), row("", "home")])
}

test "refusing consent after giving it stops nothing, until it's retracted too" {
  var interview = ct_with_consent()
  interview.answer("consent", "yes")
  interview.refuse("consent")
  expect asked(interview) == "ct"
  expect interview.blocked().is_empty()
  expect interview.answer_to("consent") == "yes"

  interview.retract("consent")
  expect interview.next() == :stuck(treat_or_home([0, 1]))
  expect interview.blocked() == [Blocked { fact: "ct", refused: ["consent"], barred_by: [] }]
}

test "a step to a fact that's put off is asked for its own sake, and a copy goes its own way" {
  var interview = ct_with_consent([row("consent=no", "refer")])
  interview.put_off("ct")
  expect asks(interview, "consent", "consent")

  interview.answer("consent", "yes")
  expect interview.next() == :on_hold(treat_or_home([1, 2]))

  var other = copy interview
  other.answer("consent", "no")
  other.take_up("ct")
  other.refuse("ct")
  expect other.next() == :settled("refer")
  expect interview.next() == :on_hold(treat_or_home([1, 2]))
  expect interview.answer_to("consent") == "yes"
  expect interview.is_put_off("ct") and not interview.is_refused("ct")
}

test "after a refusal, a question is still asked though no answer to it could settle the outcome" {
  var interview = start(
    [yes_or_no("a"), yes_or_no("b", 900)],
    [row("a=yes b=yes", "same"), row("a=no b=no", "same"), row("", "different")],
  )

  interview.refuse("a")
  expect asked(interview) == "b"

  interview.answer("b", "no")
  expect interview.next()
    == :stuck(Remaining { rows: [1, 2], outcomes: ["same", "different"], may_match_nothing: false })
  expect interview.blocked() == [Blocked { fact: "a", refused: ["a"], barred_by: [] }]
}

test "of two questions that promise the same for their cost, the one that narrows more is asked" {
  facts = [yes_or_no("urgent", 9), Fact { name: "kind", choices: ["a", "b", "c"], cost: 17 }]
  rows = [row("kind=a", "1"), row("kind=b", "2"), row("kind=c urgent=yes", "3"), row("", "4")]
  expect asked(start(facts, rows)) == "kind"
}

test "a cost of 2^53 ties with one more, but not with two more" {
  for (extra, first) in [(1, "dear"), (2, "cheap")] {
    facts = [yes_or_no("dear", (1 << 53) + extra), yes_or_no("cheap", 1 << 53)]
    expect asked(start(facts, [row("dear=yes", "x"), row("cheap=yes", "x")])) == first
  }
}

test "names that differ only in case are different, and an outcome may be the empty text" {
  var interview = start([yes_or_no("Größe"), yes_or_no("größe")], [row("größe=yes", "")])
  interview.answer("Größe", "yes")
  expect asked(interview) == "größe"

  interview.answer("größe", "yes")
  expect interview.next() == :settled("")

  interview.answer("größe", "no")
  expect interview.next() == :no_match
}

fn codes(first: Int, last: Int) -> List<Text> {
  List.filled_by(Size(last - first + 1), n => "{first + n}")
}

test "ranges that end on either side of 64 choices are told apart" {
  ranges = [(0, 63, "a"), (0, 64, "b"), (1, 64, "c"), (0, 64, "d"), (1, 65, "e")]
  rows = ranges.map(((from, to, outcome)) => Row { when: [("code", codes(from, to))], outcome })
  var interview = start([Fact { name: "code", choices: codes(0, 199) }], rows)
  expect interview.remaining()
    == Remaining { rows: [0, 1, 4], outcomes: ["a", "b", "e"], may_match_nothing: true }

  interview.answer("code", "64")
  expect interview.next() == :settled("b")

  interview.answer("code", "65")
  expect interview.next() == :settled("e")

  interview.answer("code", "66")
  expect interview.next() == :no_match
}
