import nextquestion { Fact, Interview, Remaining, Row }

import ./samples { asked, row, start, yes_or_no }

// Either check is enough to deny.
fn two_checks(first_cost: Int, second_cost: Int) -> Interview {
  start(
    [yes_or_no("first", first_cost), yes_or_no("second", second_cost)],
    [row("first=no", "deny"), row("second=no", "deny"), row("", "allow")],
  )
}

test "of two equally useful questions the cheaper is asked, or else the first" {
  expect asked(two_checks(5, 4)) == "second"
  expect asked(two_checks(4, 5)) == "first"
  expect asked(two_checks(4, 4)) == "first"
  expect asked(two_checks(1, 0)) == "second"
  expect asked(two_checks(Int.max_value(), 1)) == "second"
}

test "a dearer question is asked if it narrows enough more" {
  rows = [row("kind=a", "1"), row("kind=b", "2"), row("kind=c urgent=yes", "3"), row("", "4")]
  kind = Fact { name: "kind", choices: ["a", "b", "c"] }

  // Of the six pairs of rows, kind removes 17/3 on average, and urgent removes 3.
  expect asked(start([Fact { ..kind, cost: 16 }, yes_or_no("urgent", 9)], rows)) == "kind"
  expect asked(start([Fact { ..kind, cost: 18 }, yes_or_no("urgent", 9)], rows)) == "urgent"
}

test "the outcome is settled once the live rows agree, and a retraction reopens it" {
  var interview = two_checks(1, 1)
  interview.answer("second", "no")
  expect interview.remaining().rows == [0, 1] and interview.next() == :settled("deny")

  interview.retract("second")
  expect asked(interview) == "first"
}

test "rows that cover everything between them settle it with no question" {
  interview = start([yes_or_no("a")], [row("a=yes", "x"), row("a=no", "x"), row("", "y")])
  expect interview.next() == :settled("x")
}

test "a row isn't the outcome while it may be that no row matches" {
  var interview = start([yes_or_no("a")], [row("a=yes", "x")])
  expect asked(interview) == "a"
  interview.answer("a", "no")
  expect interview.next() == :no_match
  expect start([], []).next() == :no_match
}

test "after a refusal, it tries another way, and then says what remains" {
  var interview = two_checks(1, 9)
  interview.refuse("first")
  expect asked(interview) == "second"

  interview.answer("second", "yes")
  expect interview.next()
    == :stuck(Remaining { rows: [0, 2], outcomes: ["deny", "allow"], may_match_nothing: false })
}

test "a refused question can be answered after all, but is never proposed again" {
  var interview = two_checks(1, 9)
  interview.refuse("first")
  interview.answer("first", "no")
  expect interview.next() == :settled("deny")

  interview.retract("first")
  expect asked(interview) == "second"
  expect interview.refuse("third") fails :unknown_fact("third")
}

test "a question isn't asked if it could only decide between rows that agree" {
  interview = start(
    [yes_or_no("member", 0), yes_or_no("paid", 100)],
    [row("member=yes paid=yes", "enter"), row("paid=yes", "enter"), row("", "wait")],
  )

  expect asked(interview) == "paid"
}

test "a question isn't asked for the sake of a row that can't be reached" {
  var interview = start(
    [yes_or_no("a", 9), yes_or_no("b", 0)],
    [row("a=yes", "x"), row("a=no", "y"), row("b=yes", "z")],
  )

  expect asked(interview) == "a"
  interview.refuse("a")
  expect interview.next() is :stuck(_)
}

test "a question isn't asked if an exception above its row makes it pointless" {
  interview = start(
    [yes_or_no("a", 0), yes_or_no("b", 9)],
    [row("a=yes b=yes", "y"), row("a=yes", "x"), row("b=no", "x"), row("", "y")],
  )

  expect asked(interview) == "b"
}

test "six bookings in five slots are settled on a clash, with no question asked" {
  slots = List.filled_by(5, slot => "{slot}")
  facts = List.filled_by(6, n => Fact { name: "booking{n}", choices: slots })
  var rows = List<Row>()
  for one in 0..6 {
    for other in one + 1..6 {
      rows += slots.map(slot => row("booking{one}={slot} booking{other}={slot}", "clash"))
    }
  }

  expect start(facts, rows + [row("", "ok")]).next() == :settled("clash")
}
