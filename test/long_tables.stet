// Long tables that take no hard search, so their first question shouldn't be long in coming. The
// limit is several times what the slowest needs, to allow for a slow or busy machine.

import nextquestion { Condition, Fact, Interview, Row, RuleTable }

import ../speed/samples { check_asks, numbers, yes_or_no }
import ../speed/timed

const time_limit = 30s

fn flags(count: Size) -> List<Fact> { List.filled_by(count, n => yes_or_no("f{n}")) }

fn yes(flag: Int) -> Condition { ("f{flag}", ["yes"]) }

// Any one reason is enough to deny, and each takes two facts.
fn checklist() -> RuleTable {
  rows = List.filled_by(1500, n => Row { when: [yes(2 * n), yes(2 * n + 1)], outcome: "deny" })
  RuleTable.new(flags(3000), rows)
}

// Each offer has a row for members, who get the same as everyone else. Membership is free to ask.
fn offers() -> RuleTable {
  rows = List.filled_by(1500, n => [
    Row { when: [yes(n), ("member", ["yes"])], outcome: "offer {n}" },
    Row { when: [yes(n)], outcome: "offer {n}" },
  ])

  member = yes_or_no("member", cost: 0)
  RuleTable.new(flags(1500) + [member], rows.flat_map(pair => pair))
}

// The same offers, with all the members' rows first.
fn far_offers() -> RuleTable {
  rules = offers()
  RuleTable.new(rules.facts, rules.rows.sorted_by(row => -row.when.size))
}

// A rate for each postcode.
fn rates() -> RuleTable {
  codes = numbers(0, 20_000)
  rows = codes.map(code => Row { when: [("postcode", [code])], outcome: "rate {code}" })
  RuleTable.new([Fact { name: "postcode", choices: codes }], rows)
}

// Each step of a job needs the one that's listed after it, and a row catches a step that's skipped.
fn skipped_steps() -> RuleTable {
  rows = List.filled_by(550, n => Row { when: [("f{n + 1}", ["no"]), yes(n)], outcome: "skipped" })
  RuleTable.new(flags(551), rows)
}

fn check_first_question(title: Str, rules: RuleTable, expected: Str) {
  taken = timed.time_of(() => check_asks(Interview.new(rules).next(), expected))
  Console.print("{title}: asked {expected} after {taken.ms()} ms")
  if taken > time_limit { panic("{title} took more than {time_limit}") }
}

fn main() {
  check_first_question("checklist", checklist(), "f0")
  check_first_question("offers", offers(), "f0")
  check_first_question("far offers", far_offers(), "f0")
  check_first_question("rates", rates(), "postcode")
  check_first_question("skipped steps", skipped_steps(), "f1")
}
