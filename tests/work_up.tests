// A work-up for a clot, which the tests of conditions and of putting off share.

import nextquestion { Fact, Interview, Row }

import ./samples { conditions, finding, row, start, yes_or_no }

// Either scan can find it, but the CT needs consent and a healthy kidney.
pub data WorkUp {
  consent: Fact = yes_or_no("consent", 1),
  kidney: Fact = Fact { name: "kidney", choices: ["ok", "poor"], cost: 15 },
  ct: Fact = Fact { ..finding("ct", 400), only_if: conditions("consent=yes kidney=ok") },
  vq: Fact = finding("vq", 600),
  added: List<Fact> = [],
  rows: List<Row> = [row("ct=positive", "treat"), row("vq=positive", "treat"), row("", "home")],
}

pub fn WorkUp.start(self) -> Interview { start([@consent, @kidney, @ct, @vq] + @added, @rows) }

// The first row tests a report on the CT, in place of the CT itself.
pub fn WorkUp.with_report(take self) -> WorkUp {
  @added.push(finding("report", 20, after: ["ct"]))
  @rows[0] = row("report=positive", "treat")
  self
}
