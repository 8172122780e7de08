import nextquestion { AnswerError, Fact, Interview, Remaining }

import ./samples { row, start, yes_or_no }

fn weather() -> Interview {
  start(
    [yes_or_no("rain"), Fact { name: "wind", choices: ["calm", "fresh", "gale"] }],
    [row("wind=gale", "stay in"), row("rain=yes", "stay in"), row("wind=fresh", "sail")],
  )
}

test "an answer rules out the rows that it contradicts, and those below a row that it completes" {
  var interview = weather()
  expect interview.remaining()
    == Remaining { rows: [0, 1, 2], outcomes: ["stay in", "sail"], may_match_nothing: true }

  interview.answer("rain", "yes")
  expect interview.remaining()
    == Remaining { rows: [0, 1], outcomes: ["stay in"], may_match_nothing: false }

  interview.answer("wind", "calm")
  expect interview.remaining().rows == [1]
}

test "a row isn't live if the rows above it cover it between them" {
  interview = start(
    [yes_or_no("a"), yes_or_no("b")],
    [row("a=yes b=yes", "x"), row("a=no b=yes", "y"), row("b=yes", "z")],
  )

  expect interview.remaining().rows == [0, 1]
}

test "an answer can be corrected or retracted" {
  var interview = weather()
  interview.answer("wind", "gale")
  interview.answer("wind", "fresh")
  expect interview.answer_to("wind") == "fresh" and interview.remaining().rows == [1, 2]

  interview.retract("wind")
  interview.retract("wind")
  expect interview.answer_to("wind") is none and interview.remaining() == weather().remaining()
}

test "a name that isn't in the table is rejected, and changes nothing" {
  var interview = weather()
  interview.answer("wind", "gale")
  expect interview.answer("wind", "Calm") fails :unknown_choice("wind", "Calm")
  expect interview.answer("snow", "yes") fails :unknown_fact("snow")
  expect interview.retract("snow") fails :unknown_fact("snow")
  expect interview.answer_to("snow") fails :unknown_fact("snow")
  expect interview.answer_to("wind") == "gale"
}

test "a fact can have hundreds of choices" {
  country = Fact { name: "country", choices: List.filled_by(250, n => "{n}") }
  var interview = start([country], [row("country=3|200", "near"), row("country=200|249", "far")])
  interview.answer("country", "249")
  expect interview.remaining()
    == Remaining { rows: [1], outcomes: ["far"], may_match_nothing: false }
}

test "an error names what was wrong" {
  expect "{AnswerError.unknown_fact("snow")}" == "snow isn't a fact"
  expect "{AnswerError.unknown_choice("wind", "Calm")}" == "Calm isn't a choice of wind"
}
