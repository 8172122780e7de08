// The package's calls, for tests that must fail if one keeps its caller waiting. The limit is on
// CPU time, so a busy machine doesn't count against it.

import nextquestion { Fact, Interview, Remaining, Row, RuleTable, Step }
import tasks

pub fn start(facts: [Fact], rows: [Row]) -> Interview {
  in_time("RuleTable.new", () => Interview.new(RuleTable.new(facts, rows)))
}

pub fn next(interview: Interview) -> Step { in_time("next()", () => interview.next()) }

pub fn remaining(interview: Interview) -> Remaining {
  in_time("remaining()", () => interview.remaining())
}

pub fn in_time<R: Copy + Owned, E: Copy>(
  title: Str,
  limit: Duration = 10s,
  call: concurrent fn() -> R fails E,
) -> R fails E {
  began = Clock.monotonic()
  answer = tasks.isolated(
    limits: tasks.Limits { cpu: :total(limit) },
    call,
  ) catch tasks.StopReport(report) {
    panic("{title} was stopped: {report}")
  }

  Console.print("  {title} took {(Clock.monotonic() - began).ms()} ms")
  answer
}
