// Large tables that take no hard search, on which every call has to return within seconds.

import nextquestion { Fact, Interview, Row }

import ./samples { check_asks, numbers }
import ./timed

// Checks that this fact is asked, and answers it.
fn answer(edit interview: Interview, fact: Str, choice: Str) {
  check_asks(timed.next(interview), fact)
  interview.answer(fact, choice)
}

fn check_settled(interview: Interview, outcome: Str) {
  if timed.next(interview) != :settled(outcome) { panic("it wasn't settled on {outcome}") }
}

fn check_first_rows_remain(interview: Interview, count: Size) {
  if timed.remaining(interview).rows != List.filled_by(count, row => Size(row)) {
    panic("the first {count} rows aren't the ones that remain")
  }
}

fn firewall() {
  Console.print("A firewall")
  facts = [
    Fact { name: "port", choices: numbers(0, 65_536) },
    Fact { name: "host", choices: numbers(0, 50) },
  ]

  var rows = List.filled_by(50, host => Row {
    when: [("host", ["{host}"]), ("port", numbers(1024, 65_536))],
    outcome: "allow",
  })

  rows.push(Row { outcome: "deny" })

  var low = timed.start(facts, rows), high = copy low
  answer(edit low, "port", "1023")
  check_settled(low, "deny")

  answer(edit high, "port", "1024")
  check_settled(high, "allow")
  check_first_rows_remain(high, 50)

  rows[49].when[1].1.push("65536")
  _ = timed.start(facts, rows) catch :unknown_choice(49, "port", "65536") { return }
  panic("a port that doesn't exist was accepted")
}

// Only the first three facts make a difference, and they're the dear ones.
fn truth_table() {
  Console.print("A truth table")
  choices: List<Text> = ["no", "yes"]
  facts = List.filled_by(14, n => Fact { name: "f{n}", choices, cost: if n < 3 { 100 } else { 1 } })
  rows = List.filled_by(16_384, k => Row {
    when: List.filled_by(14, n => ("f{n}", [choices[(k >> n) & 1]])),
    outcome: "grade{k % 8}",
  })

  var interview = timed.start(facts, rows)
  check_first_rows_remain(interview, 16_384)
  answer(edit interview, "f0", "yes")
  answer(edit interview, "f1", "no")
  answer(edit interview, "f2", "yes")
  check_settled(interview, "grade5")
}

// Half of the postcodes have prices of their own, and the rest go by weight.
fn price_list() {
  Console.print("A price list")
  facts = [
    Fact { name: "postcode", choices: numbers(0, 10_000) },
    Fact { name: "service", choices: ["standard", "express"] },
    Fact { name: "weight", choices: numbers(0, 500) },
  ]

  var rows = List<Row>()
  for code in 0..5000 {
    for service in ["express", "standard"] {
      rows.push(Row {
        when: [("postcode", ["{code}"]), ("service", [service])],
        outcome: "{service}{code % 7}",
      })
    }
  }

  rows += List.filled_by(500, w => Row { when: [("weight", ["{w}"])], outcome: "band{w}" })

  var listed = timed.start(facts, rows), unlisted = copy listed
  answer(edit listed, "postcode", "10")
  answer(edit listed, "service", "standard")
  check_settled(listed, "standard3")

  unlisted.answer("postcode", "7000")
  answer(edit unlisted, "weight", "12")
  check_settled(unlisted, "band12")
}

fn valves(count: Size) -> Interview {
  var facts = List<Fact>(), rows = List<Row>()
  for n in 0..count {
    (state, wanted, spare) = ("state{n}", "wanted{n}", "spare{n}")
    facts += [
      Fact { name: state, choices: ["open", "shut", "jammed"] },
      Fact { name: wanted, choices: ["open", "shut"] },
      Fact { name: spare, choices: ["yes", "no"] },
    ]

    rows += [
      Row { when: [(state, ["open"]), (wanted, ["shut"])], outcome: "adjust" },
      Row { when: [(state, ["shut"]), (wanted, ["open"])], outcome: "adjust" },
      Row { when: [(state, ["jammed"]), (spare, ["yes"])], outcome: "repair" },
      Row { when: [(state, ["jammed"]), (spare, ["no"])], outcome: "stop" },
    ]
  }

  timed.start(facts, rows + [Row { outcome: "pass" }])
}

fn checklist() {
  Console.print("A checklist")
  var interview = valves(150)
  check_first_rows_remain(interview, 601)
  answer(edit interview, "state0", "jammed")
  answer(edit interview, "spare0", "no")
  check_settled(interview, "stop")
}

fn whole_checklist() {
  Console.print("A checklist on which all is well")
  fresh = valves(60)
  (asked, ending) = timed.in_time("the whole interview", limit: 20s, () => {
    var interview = copy fresh, facts = List<Text>()
    while interview.next() is :ask(question) {
      facts.push(question.fact)
      interview.answer(question.fact, "open")
    }

    (facts, interview.next())
  })

  expected = numbers(0, 60).flat_map(n => ["state{n}", "wanted{n}"])
  if asked.sorted() != expected.sorted() { panic("the wrong questions were asked") }
  if ending != :settled("pass") { panic("it wasn't settled on pass") }
}

fn main() {
  firewall()
  truth_table()
  price_list()
  checklist()
  whole_checklist()
}
