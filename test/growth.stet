// On lists of reasons and on lookups, next() should take time for each pair of rows, and no more.
// So a table with 8 times the rows should take about 64 times as long, and not 512. This tries each
// way of putting such a table together from the parts below.

import nextquestion { Condition, Fact, Interview, Row, RuleTable }

import ../speed/samples { check_asks_something, numbered, numbers }
import ../speed/timed

const scale = 8

// This is near the geometric mean of 64 and 512, so that noise can't easily tip it either way.
const most_growth = 180

// Each row tests `width` facts, starting `step` further on than the last row did.
data Reasons { width: Size, step: Size }

// A row may have a needless copy above it, which also tests a fact that's free to ask. The copies
// either share that fact, or have one each.
type Copies = without | sharing | separate

fn reasons_table(reasons: Reasons, copies: Copies, outcomes: Size, count: Size) -> RuleTable {
  var facts = List.filled_by(Size(count * reasons.step + reasons.width), n => numbered("f{n}", 3))
  facts += List.filled_by(count, n => numbered("free{n}", 3, cost: 0))

  var rows = List<Row>()
  for n in 0..count {
    when = List.filled_by(reasons.width, at => condition_on(n * reasons.step + at))
    outcome = "{n % outcomes}"
    match copies {
      :without => {}
      :sharing => rows.push(Row { when: when + [("free0", ["0"])], outcome })
      :separate => rows.push(Row { when: when + [("free{n}", ["0"])], outcome })
    }

    rows.push(Row { when, outcome })
  }

  RuleTable.new(facts, rows)
}

fn condition_on(fact: Int) -> Condition { ("f{fact}", ["{fact % 3}"]) }

// Each row has a few choices of one fact, which so has more choices the more rows there are.
fn lookup_table(per_row: Size, count: Size) -> RuleTable {
  codes = numbers(0, count * per_row)
  rows = List.filled_by(count, n => Row {
    when: [("code", List.filled_by(per_row, at => codes[n + at * count]))],
    outcome: "{n % 10}",
  })

  RuleTable.new([Fact { name: "code", choices: codes }], rows)
}

fn check_growth<E>(title: Str, count: Size, table_of: fn(Size) -> RuleTable fails E) {
  short = Interview.new(table_of(count))
  long = Interview.new(table_of(Size(count * scale)))
  timed.in_proportion(
    title,
    most: most_growth,
    tries: 3,
    call: () => check_asks_something(long.next()),
    baseline: () => check_asks_something(short.next()),
  )
}

const all_reasons: List<Reasons> = [
  Reasons { width: 1, step: 1 },
  Reasons { width: 2, step: 1 },
  Reasons { width: 2, step: 2 },
  Reasons { width: 3, step: 1 },
  Reasons { width: 3, step: 2 },
  Reasons { width: 3, step: 3 },
]

fn main() {
  for reasons in all_reasons {
    for copies in Copies.all {
      for outcomes in [Size(1), Size(1000)] {
        title = "{reasons}, {copies} copies, up to {outcomes} outcomes"
        check_growth(title, 30, n => reasons_table(reasons, copies, outcomes, n))
      }
    }
  }

  for per_row in [Size(1), Size(3)] {
    check_growth("{per_row} codes a row", 1200, n => lookup_table(per_row, n))
  }
}
