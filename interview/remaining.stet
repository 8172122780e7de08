// What the answers so far leave possible.

part of interview

// What could still happen. `rows` has the positions of the live rows, and `outcomes` has each of
// their outcomes once. Both are in the table's order.
pub data Remaining { rows: List<Size>, outcomes: List<Text>, may_match_nothing: Bool }

pub fn Interview.remaining(self) -> Remaining {
  claim @is_described_by(result)

  @describe(@live_rows())
}

fn Interview.live_rows(self) -> List<Size> {
  claim every row: Size { result.has(row) == @is_live(row) }
  claim live.is_ascending(result)
  claim result.size > 0
  claim every world: World {
    if @allows(world) { result.has(@rules.first_match(world)) }
  }

  known = @known()
  proof live_rows_agree(self, known)
  proof live.first_match_decides(known.sample(), @rules)
  live.live_rows(known, @rules)
}

fn Interview.known(self) -> Region {
  claim @is_known(result)

  var choices = List<BitSet>()
  for at, fact in @rules.facts {
    invariant choices.size == at
    invariant every i in 0..at {
      every choice: Size { choices[i].has(choice) == @may_be(i, choice) }
    }

    choices.push(match @answers[at] {
      some(choice) => BitSet.of([choice])
      none => BitSet.new().complement(fact.choices.size)
    })
  }

  Region.new(choices)
}

fn Interview.describe(self, live_rows: [Size]) -> Remaining {
  proved require every row: Size { live_rows.has(row) == @is_live(row) }
  proved require live.is_ascending(live_rows)
  claim @is_described_by(result)

  rows = live_rows.filter(row => row < @rules.rows.size)
  var outcomes = List<Text>()
  for at, row in rows {
    invariant every outcome: Text {
      outcomes.has(outcome) == any done in rows[..at] { @rules.rows[done].outcome == outcome }
    }

    invariant @are_in_order(outcomes, rows)

    outcomes.push_unique(@rules.rows[row].outcome)
  }

  Remaining { rows, outcomes, may_match_nothing: live_rows.has(@rules.rows.size) }
}

// The claims are written in terms of these definitions, which are never compiled.

// Whether this world keeps the answers so far, and gives each other fact one of its choices.
pub spec fn Interview.allows(self, world: [Size]) -> Bool {
  world.size == @answers.size and every fact in 0..world.size { @may_be(fact, world[fact]) }
}

spec fn Interview.may_be(self, fact: Int, choice: Int) -> Bool {
  require 0 <= fact < @answers.size

  if @answers[fact] is some(given) {
    choice == given
  } else {
    choice < @rules.facts[fact].choices.size
  }
}

spec fn Interview.is_known(self, known: Region) -> Bool {
  live.is_region_of(known, @rules)
    and (every world: World { known.has(world) == @allows(world) })
    and every fact, choices in known.choices {
      every choice: Size { choices.has(choice) == @may_be(fact, choice) }
    }
}

// Whether this row could still be the first to match.
pub spec fn Interview.is_live(self, row: Int) -> Bool {
  any world: World { @allows(world) and @rules.first_match(world) == row }
}

pub spec fn Interview.is_unsettled(self) -> Bool {
  any one: World {
    any other: World {
      @allows(one) and @allows(other) and @rules.outcome_in(one) != @rules.outcome_in(other)
    }
  }
}

spec fn Interview.could_change_outcome(self, fact: Int) -> Bool {
  opaque

  any one: World {
    any other: World {
      @allows(one)
        and @allows(other)
        and differ_only_in(fact, one, other)
        and @rules.outcome_in(one) != @rules.outcome_in(other)
    }
  }
}

pub spec fn Interview.is_described_by(self, remaining: Remaining) -> Bool {
  (every row: Size {
    remaining.rows.has(row) == (row < @rules.rows.size and @is_live(row))
  })
    and live.is_ascending(remaining.rows)
    and remaining.outcomes.all_distinct(outcome => outcome)
    and @are_in_order(remaining.outcomes, remaining.rows)
    and remaining.may_match_nothing == @is_live(@rules.rows.size)
    and every outcome: Text {
      remaining.outcomes.has(outcome)
        == any row in remaining.rows { @rules.rows[row].outcome == outcome }
    }
}

// Each outcome has a row that's above all the rows of the outcomes that are listed after it.
spec fn Interview.are_in_order(self, outcomes: [Text], rows: [Size]) -> Bool {
  every j in 0..outcomes.size {
    every i in 0..j {
      any above in rows {
        @rules.rows.get(above)?.outcome == outcomes[i] and every row in rows {
          if @rules.rows.get(row)?.outcome == outcomes[j] { above < row }
        }
      }
    }
  }
}
