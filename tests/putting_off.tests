// A question can be put off for now, and taken up again later.

import nextquestion { Blocked, Interview }

import ./samples { asks, finding, row, start, treat_or_home }
import ./work_up { WorkUp }

// A third scan, so that there's still a question when two are put off.
fn with_echo() -> WorkUp {
  var work_up = WorkUp { added: [finding("echo", 900)] }
  work_up.rows.insert(2, row("echo=positive", "treat"))
  work_up
}

const names: List<Text> = ["consent", "kidney", "ct", "vq", "echo"]

fn all_put_off(interview: Interview) -> List<Text> {
  names.filter(name => interview.is_put_off(name))
}

test "a fact reads back as put off until it's taken up, whatever else is done to it" {
  var interview = with_echo().start()
  interview.put_off("kidney")
  interview.put_off("vq")
  interview.answer("kidney", "ok")
  interview.retract("kidney")
  interview.refuse("kidney")
  expect all_put_off(interview) == ["kidney", "vq"]

  interview.take_up("kidney")
  expect all_put_off(interview) == ["vq"]
  expect interview.is_refused("kidney")
}

test "a fact that's put off is passed over, and so is one that waits for it" {
  var interview = with_echo().start()
  expect asks(interview, "consent", "ct")

  interview.put_off("kidney")
  expect asks(interview, "vq", "vq")
  expect all_put_off(interview) == ["kidney"]
  expect not names.any(name => interview.is_refused(name))
  expect interview.remaining().rows == [0, 1, 2, 3]
  expect interview.blocked().is_empty()

  interview.take_up("kidney")
  expect asks(interview, "consent", "ct")
  expect all_put_off(interview).is_empty()
}

test "putting off twice is the same as once, and taking up what isn't put off does nothing" {
  var interview = with_echo().start()
  for name in ["ct", "vq", "vq"] { interview.put_off(name) }
  expect asks(interview, "echo", "echo")

  interview.take_up("echo")
  expect asks(interview, "echo", "echo")

  interview.take_up("vq")
  expect asks(interview, "vq", "vq")
}

test "being put off holds nothing up while the fact has an answer" {
  var interview = with_echo().start()
  interview.put_off("kidney")
  interview.answer("kidney", "ok")
  expect asks(interview, "consent", "ct")
  expect interview.is_put_off("kidney")

  interview.retract("kidney")
  expect asks(interview, "vq", "vq")
}

test "a fact that's put off can still be answered, and its answer counts" {
  var interview = with_echo().start()
  interview.answer("consent", "yes")
  interview.answer("kidney", "ok")
  interview.put_off("ct")
  expect asks(interview, "vq", "vq")

  interview.answer("ct", "positive")
  expect interview.next() == :settled("treat")
}

test "what's blocked is the same whatever is put off" {
  var interview = with_echo().start()
  only_ct = [Blocked { fact: "ct", refused: [], barred_by: ["consent"] }]
  interview.answer("consent", "no")
  interview.put_off("ct")
  interview.put_off("vq")
  expect asks(interview, "echo", "echo")
  expect interview.blocked() == only_ct

  interview.take_up("ct")
  expect asks(interview, "echo", "echo")
  expect interview.blocked() == only_ct
}

test "a fact is passed over even if there's an answer between it and the one that's put off" {
  var interview = with_echo().with_report().start()
  interview.answer("kidney", "ok")
  interview.answer("ct", "positive")
  interview.put_off("consent")
  expect asks(interview, "vq", "vq")

  interview.answer("consent", "yes")
  expect asks(interview, "report", "report")
}

test "a step on the way to a fact that's put off is only asked for another's sake" {
  var work_up = with_echo()
  work_up.vq.after.push("consent")
  var interview = work_up.start()
  interview.put_off("ct")
  expect asks(interview, "consent", "vq")

  interview.answer("consent", "yes")
  expect asks(interview, "vq", "vq")
}

test "an interview is on hold, and not stuck, when all that's left to ask has to wait" {
  var interview = with_echo().start()
  interview.put_off("kidney")
  interview.answer("vq", "negative")
  interview.refuse("echo")
  expect interview.next() == :on_hold(treat_or_home([0, 2, 3]))
  expect interview.blocked() == [Blocked { fact: "echo", refused: ["echo"], barred_by: [] }]

  interview.take_up("kidney")
  expect asks(interview, "consent", "ct")
}

test "an interview is stuck if what's put off is blocked too" {
  var interview = with_echo().start()
  interview.answer("vq", "negative")
  interview.answer("echo", "negative")
  interview.put_off(each("kidney", "ct"))
  if each(true, false) {
    interview.refuse(each(names[..3]))
  } else {
    interview.answer("consent", "no")
  }

  expect interview.next() == :stuck(treat_or_home([0, 3]))
}

test "an interview is stuck if what's put off can't change the outcome, though a live row tests it" {
  rows = [row("echo=positive vq=positive", "treat"), row("vq=positive", "treat"), row("", "home")]
  var interview = WorkUp { ..with_echo(), rows }.start()
  interview.put_off("echo")
  interview.refuse("vq")
  expect interview.next() == :stuck(treat_or_home([0, 1, 2]))
}

test "an unknown fact can't be put off, taken up or read back" {
  var interview = with_echo().start()
  expect interview.put_off("liver") fails :unknown_fact("liver")
  expect interview.take_up("liver") fails :unknown_fact("liver")
  expect interview.is_put_off("liver") fails :unknown_fact("liver")
  expect all_put_off(interview).is_empty()
  expect asks(interview, "consent", "ct")
}
