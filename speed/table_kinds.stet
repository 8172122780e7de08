// Draws firewalls, truth tables, checklists and price lists, at about the sizes in
// ordinary_tables.stet.

import nextquestion { Condition, Fact, Row }
import random

import ./drawn { Table, try_kind }
import ./samples { numbers }

// Each row accepts a wide range of a fact with many choices, and so does a condition on a fact.
fn wide_ranges(edit rng: random.Rng) -> Table {
  port_count = rng.between(20_000, 65_536)
  host_count = 3_000_000 / port_count
  facts = [
    Fact { name: "port", choices: numbers(0, port_count) },
    Fact { name: "host", choices: numbers(0, host_count) },
    Fact { name: "user", choices: numbers(0, 2), only_if: [wide_range(port_count, edit rng)] },
  ]

  var rows = List.filled_by(Size(host_count), host => Row {
    when: [("host", ["{host}"]), wide_range(port_count, edit rng)],
    outcome: "zone {rng.below(3)}",
  })

  rows += [Row { when: [("user", ["0"])], outcome: "allow" }, Row { outcome: "deny" }]
  Table { facts, rows }
}

fn wide_range(port_count: Int, edit rng: random.Rng) -> Condition {
  ("port", numbers(rng.below(2000), port_count - rng.below(2000)))
}

// A row for each combination, in which only a few dear facts make a difference. The rows may be in
// any order, and those of one outcome may be left to a last row.
fn truth_table(edit rng: random.Rng) -> Table {
  deciding = rng.between(1, 3)
  most_choices = [2, 2, 4, 12][rng.below(4)]
  var facts = List<Fact>(), rows: List<Row> = [Row { outcome: "grade" }]
  while rows.size * 2 <= 20_000 {
    name = "f{facts.size}"
    decides = facts.size < deciding
    choices = numbers(0, rng.between(2, min(most_choices, 20_000 / rows.size)))
    facts.push(Fact { name, choices, cost: if decides { 1000 } else { 1 } })
    rows = choices.flat_map(choice => rows.map(row => Row {
      when: row.when + [(name, [choice])],
      outcome: if decides { "{row.outcome} {choice}" } else { row.outcome },
    }))
  }

  if rng.chance(0.5) { rng.shuffle(edit rows) }
  if rng.chance(0.3) {
    outcome = rows[0].outcome
    rows = rows.filter(row => row.outcome != outcome) + [Row { outcome }]
  }

  Table { facts, rows }
}

// Each item has facts of its own and a few rows on those, which may all test one more fact too.
// Either every item has the same rows, or each has its own, and they may be listed in any order.
fn checklist(edit rng: random.Rng) -> Table {
  is_uniform = rng.chance(0.5)
  common: List<Condition> = if rng.chance(0.3) { [("site", ["0"])] } else { [] }
  var whole = Table { facts: [Fact { name: "site", choices: numbers(0, 2) }], rows: [] }
  var item = checklist_item(edit rng)
  for n in 0..150 {
    whole.facts += item.facts.map(fact => Fact { ..fact, name: "{fact.name} of {n}" })
    whole.rows += item.rows.map(row => Row {
      when: row.when.map(((fact, choices)) => ("{fact} of {n}", choices)) + common,
      outcome: row.outcome,
    })

    if not is_uniform { item = checklist_item(edit rng) }
  }

  if rng.chance(0.5) { rng.shuffle(edit whole.rows) }
  whole.rows.push(Row { outcome: "pass" })
  whole
}

// One of a's choices is used up by its rows for b. No row matches if every answer is 0.
fn checklist_item(edit rng: random.Rng) -> Table {
  facts = ["a", "b", "c"].map(name => Fact { name, choices: numbers(0, rng.between(2, 3)) })
  var whens: List<List<Condition>> = facts[1].choices.map(it => [("a", ["1"]), ("b", [it])])
  while whens.size < 5 {
    when: List<Condition> =
      rng.sample(facts, 2).map(fact => (fact.name, rng.sample(fact.choices, 1)))
    if when.any(((_, choices)) => choices != ["0"]) { whens.push(when) }
  }

  rng.shuffle(edit whens)
  Table { facts, rows: whens.map(when => Row { when, outcome: "fault {rng.below(3)}" }) }
}

// Each item fails if a is 1. The rows say so in one line for some of x's choices, and spell out
// every case of b and c for the others, so it takes a search to see that x makes no difference.
fn needless_checks(edit rng: random.Rng) -> Table {
  var whole = Table { facts: [], rows: [] }
  for n in 0..150 {
    (a, b, c, x) = ("a{n}", "b{n}", "c{n}", "x{n}")
    whole.facts += [a, b, c, x].map(name => Fact { name, choices: numbers(0, 2) })
    whole.rows.push(Row { when: [(a, ["1"]), (x, ["0"])], outcome: "fault {n}" })
    whole.rows += List.filled_by(4, k => Row {
      when: [(a, ["1"]), (x, ["1"]), (b, ["{k % 2}"]), (c, ["{k / 2}"])],
      outcome: "fault {n}",
    })
  }

  if rng.chance(0.5) { whole.rows.push(Row { outcome: "pass" }) }
  whole
}

// Some postcodes, or all, have a row for each service and size. Below those is one for each weight.
// The service may make no difference, a few exceptions may be missing, and their order may be any.
fn exceptions(edit rng: random.Rng) -> Table {
  services = numbers(0, [2, 2, 3, 10, 100][rng.below(5)])
  sizes = numbers(0, rng.between(1, 2))
  listed = 10_000 / (services.size * sizes.size)
  facts = [
    Fact {
      name: "postcode",
      choices: numbers(0, if rng.chance(0.2) { listed } else { 2 * listed }),
    },
    Fact { name: "service", choices: services },
    Fact { name: "size", choices: sizes },
    Fact { name: "weight", choices: numbers(0, 500) },
  ]

  has_one_price = rng.chance(0.3)
  var rows = List<Row>()
  for code in 0..listed {
    for service in services {
      for size in sizes {
        rows.push(Row {
          when: [("postcode", ["{code}"]), ("service", [service]), ("size", [size])],
          outcome: if has_one_price { "{code % 7}" } else { "{service} {size} {code % 7}" },
        })
      }
    }
  }

  if rng.chance(0.3) { rows.retain(_ => rng.chance(0.99)) }
  if rng.chance(0.5) { rng.shuffle(edit rows) }
  rows += numbers(0, 500)
    .map(weight => Row { when: [("weight", [weight])], outcome: "band{weight}" })
  Table { facts, rows }
}

// Each weight's row only covers a range of postcodes, so no two have the same exceptions above
// them, and each weight leaves different postcodes with no row at all.
fn exceptions_above_zones(edit rng: random.Rng) -> Table {
  facts = [
    Fact { name: "postcode", choices: numbers(0, 5000) },
    Fact { name: "service", choices: numbers(0, 2) },
    Fact { name: "weight", choices: numbers(0, 500) },
  ]

  listed = List.filled_by(3000, n => Row {
    when: [("postcode", ["{n / 2}"]), ("service", ["{n % 2}"])],
    outcome: "{n % 14}",
  })

  step = rng.between(1, 3)
  general = List.filled_by(500, weight => Row {
    when: [("weight", ["{weight}"]), ("postcode", numbers(weight * step, 4500 + weight))],
    outcome: "band{weight}",
  })

  Table { facts, rows: listed + general }
}

fn main() {
  try_kind("Wide ranges", 3, wide_ranges)
  try_kind("A truth table", 6, truth_table)
  try_kind("A checklist", 10, checklist)
  try_kind("Needless checks", 2, needless_checks)
  try_kind("Exceptions", 10, exceptions)
  try_kind("Exceptions above zones", 3, exceptions_above_zones)
}
