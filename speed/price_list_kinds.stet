// Draws lists of exceptions above general rows, at about the size in ordinary_tables.stet.

import nextquestion { Fact, Row }
import random

import ./drawn { Table, try_kind }
import ./timed { numbers }

// Some postcodes, or all, have a row for each service and size. Below those is one for each weight.
// The service may make no difference, a few exceptions may be missing, and their order may be any.
fn exceptions(edit rng: random.Rng) -> Table {
  services = numbers(0, [2, 2, 3, 10, 100][rng.below(5)])
  sizes = numbers(0, rng.between(1, 2))
  listed = 10_000 / (services.size * sizes.size)
  facts = [
    Fact {
      name: "postcode",
      choices: numbers(0, if rng.chance(0.2) { listed } else { 2 * listed }),
    },
    Fact { name: "service", choices: services },
    Fact { name: "size", choices: sizes },
    Fact { name: "weight", choices: numbers(0, 500) },
  ]

  has_one_price = rng.chance(0.3)
  var rows = List<Row>()
  for code in 0..listed {
    for service in services {
      for size in sizes {
        rows.push(Row {
          when: [("postcode", ["{code}"]), ("service", [service]), ("size", [size])],
          outcome: if has_one_price { "{code % 7}" } else { "{service} {size} {code % 7}" },
        })
      }
    }
  }

  if rng.chance(0.3) { rows.retain(_ => rng.chance(0.99)) }
  if rng.chance(0.5) { rng.shuffle(edit rows) }
  rows += numbers(0, 500)
    .map(weight => Row { when: [("weight", [weight])], outcome: "band{weight}" })
  Table { facts, rows }
}

// Each weight's row only covers a range of postcodes, so no two have the same exceptions above
// them, and each weight leaves different postcodes with no row at all.
fn exceptions_above_zones(edit rng: random.Rng) -> Table {
  facts = [
    Fact { name: "postcode", choices: numbers(0, 5000) },
    Fact { name: "service", choices: numbers(0, 2) },
    Fact { name: "weight", choices: numbers(0, 500) },
  ]

  listed = List.filled_by(3000, n => Row {
    when: [("postcode", ["{n / 2}"]), ("service", ["{n % 2}"])],
    outcome: "{n % 14}",
  })

  step = rng.between(1, 3)
  general = List.filled_by(500, weight => Row {
    when: [("weight", ["{weight}"]), ("postcode", numbers(weight * step, 4500 + weight))],
    outcome: "band{weight}",
  })

  Table { facts, rows: listed + general }
}

fn main() {
  try_kind("Exceptions", 10, exceptions)
  try_kind("Exceptions above zones", 3, exceptions_above_zones)
}
