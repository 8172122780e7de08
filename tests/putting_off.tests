// A question can be put off for now, and taken up again later.

import nextquestion { Fact, Interview, Row }

import ./samples { asks, conditions, finding, row, start, yes_or_no }

// A work-up for a clot. Any of three scans can find it, but the CT needs consent and a healthy
// kidney.
data WorkUp {
  consent: Fact = yes_or_no("consent", 1),
  kidney: Fact = Fact { name: "kidney", choices: ["ok", "poor"], cost: 15 },
  ct: Fact = Fact { ..finding("ct", 400), only_if: conditions("consent=yes kidney=ok") },
  vq: Fact = finding("vq", 600),
  echo: Fact = finding("echo", 900),
  added: List<Fact> = [],
  rows: List<Row> = [
    row("ct=positive", "treat"),
    row("vq=positive", "treat"),
    row("echo=positive", "treat"),
    row("", "home"),
  ],
}

fn WorkUp.start(self) -> Interview { start([@consent, @kidney, @ct, @vq, @echo] + @added, @rows) }

const names: List<Text> = ["consent", "kidney", "ct", "vq", "echo"]

fn all_put_off(interview: Interview) -> List<Text> {
  names.filter(name => interview.is_put_off(name))
}

test "a fact reads back as put off until it's taken up, whatever else is done to it" {
  var interview = WorkUp {}.start()
  interview.put_off("kidney")
  interview.put_off("vq")
  interview.answer("kidney", "ok")
  interview.retract("kidney")
  interview.refuse("kidney")
  expect all_put_off(interview) == ["kidney", "vq"]

  interview.take_up("kidney")
  expect all_put_off(interview) == ["vq"]
  expect interview.is_refused("kidney")
}

test "an unknown fact can't be put off, taken up or read back" {
  var interview = WorkUp {}.start()
  expect interview.put_off("liver") fails :unknown_fact("liver")
  expect interview.take_up("liver") fails :unknown_fact("liver")
  expect interview.is_put_off("liver") fails :unknown_fact("liver")
  expect all_put_off(interview).is_empty()
  expect asks(interview, "consent", "ct")
}
