// Limits on how long a call may take. Each panics if it isn't met. AGENTS.md says which to use.

import nextquestion { Fact, Interview, Remaining, Row, RuleTable, Step }
import tasks

// The package's calls, each with the 10 s that NOTES.md allows.

pub fn start(facts: [Fact], rows: [Row]) -> Interview {
  in_time("RuleTable.new", () => Interview.new(RuleTable.new(facts, rows)))
}

pub fn next(interview: Interview) -> Step { in_time("next()", () => interview.next()) }

pub fn remaining(interview: Interview) -> Remaining {
  in_time("remaining()", () => interview.remaining())
}

// The limit is on CPU time, so a busy machine doesn't count against it.
pub fn in_time<R: Copy + Owned, E: Copy>(
  title: Str,
  limit: Duration = 10s,
  call: concurrent fn() -> R fails E,
) -> R fails E {
  began = Clock.monotonic()
  answer = tasks.isolated(
    limits: tasks.Limits { cpu: :total(limit) },
    call,
  ) catch tasks.StopReport(report) {
    panic("{title} was stopped: {report}")
  }

  Console.print("  {title} took {(Clock.monotonic() - began).ms()} ms")
  answer
}

// Checks that a call takes at most so many times as long as another. The machine may be busy for a
// moment, so they're timed again if it doesn't.
pub fn in_proportion(title: Str, most: Int, tries: Int, call: fn(), baseline: fn()) {
  for _ in 0..tries {
    taken = time_of(call)
    usual = time_of(baseline)
    Console.print("{title}: {taken.micros()} us, against {usual.micros()} us")
    if taken <= usual * most { return }
  }

  panic("{title} took more than {most} times as long")
}

pub fn time_of(call: fn()) -> Duration {
  began = Clock.monotonic()
  call()
  Clock.monotonic() - began
}
