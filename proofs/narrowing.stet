// Why counting the doubt an outcome at a time gives the number of pairs.

part of narrowing

spec fn with_outcomes(rows: [Size], outcomes: [Text?], rules: RuleTable) -> [Size] {
  rows.filter(row => outcomes.has(outcome_of(row, rules)))
}

spec fn with_outcome(rows: [Size], outcome: Text?, rules: RuleTable) -> [Size] {
  rows.filter(row => outcome_of(row, rules) == outcome)
}

spec fn Doubt.is_of(self, rows: [Size], rules: RuleTable) -> Bool {
  @rows == rows.size and @pairs == doubt(rows, rules)
}

// Whether these are the doubts after each answer, among the rows whose outcomes have been seen.
spec fn are_tallies(
  doubts: [List<Doubt>],
  seen: [Text?],
  rows: [Size],
  known: Region,
  rules: RuleTable,
) -> Bool {
  every fact, by_choice in doubts {
    every choice, tally in by_choice {
      tally.is_of(with_outcomes(survivors(rows, fact, choice, known, rules), seen, rules), rules)
    }
  }
}

// Each row with a new outcome makes a pair with each row that was there before.
proof fn one_more_outcome(rows: [Size], seen: [Text?], outcome: Text?, rules: RuleTable) {
  require not seen.has(outcome)

  spec before = with_outcomes(rows, seen, rules)
  spec added = with_outcome(rows, outcome, rules)
  spec after = with_outcomes(rows, seen + [outcome], rules)
  claim after.size == before.size + added.size and after.size <= rows.size
  claim doubt(after, rules) == doubt(before, rules) + before.size * added.size

  decreases rows.size

  if rows.last() is some(last) {
    rest = rows[..rows.size - 1]
    one_more_outcome(rest, seen, outcome, rules)
    count_others(rest, seen, outcome, last, rules)
    rest_before = with_outcomes(rest, seen, rules)
    rest_added = with_outcome(rest, outcome, rules)
    rest_after = with_outcomes(rest, seen + [outcome], rules)
    if outcome_of(last, rules) == outcome {
      prove before == rest_before and added == rest_added + [last] and after == rest_after + [last]
      doubt_of_one_more(rest_after, last, rules)
    } else if seen.has(outcome_of(last, rules)) {
      prove before == rest_before + [last] and added == rest_added and after == rest_after + [last]
      doubt_of_one_more(rest_after, last, rules)
      doubt_of_one_more(rest_before, last, rules)
    } else {
      prove before == rest_before and added == rest_added and after == rest_after
    }
  }
}

proof fn doubt_of_one_more(rows: [Size], last: Size, rules: RuleTable) {
  claim doubt(rows + [last], rules) == doubt(rows, rules) + disagreeing(rows, last, rules)
}

proof fn count_others(rows: [Size], seen: [Text?], outcome: Text?, row: Size, rules: RuleTable) {
  require not seen.has(outcome)

  spec before = with_outcomes(rows, seen, rules)
  claim disagreeing(with_outcomes(rows, seen + [outcome], rules), row, rules)
    == if outcome_of(row, rules) == outcome {
      before.size
    } else {
      disagreeing(before, row, rules) + with_outcome(rows, outcome, rules).size
    }
}

proof fn one_more_group(
  rows: [Size],
  seen: [Text?],
  outcome: Text?,
  fact: Int,
  choice: Int,
  known: Region,
  rules: RuleTable,
) {
  require not seen.has(outcome)

  spec left = survivors(rows, fact, choice, known, rules)
  spec before = with_outcomes(left, seen, rules)
  spec added = survivors(with_outcome(rows, outcome, rules), fact, choice, known, rules).size
  spec after = with_outcomes(left, seen + [outcome], rules)
  claim after.size == before.size + added and after.size <= rows.size
  claim doubt(after, rules) == doubt(before, rules) + before.size * added

  one_more_outcome(left, seen, outcome, rules)
  filters_commute(rows, outcome, fact, choice, known, rules)
}

proof fn filters_commute(
  rows: [Size],
  outcome: Text?,
  fact: Int,
  choice: Int,
  known: Region,
  rules: RuleTable,
) {
  claim survivors(with_outcome(rows, outcome, rules), fact, choice, known, rules).size
    == with_outcome(survivors(rows, fact, choice, known, rules), outcome, rules).size
  decreases rows.size

  if rows.last() is some(last) {
    rest = rows[..rows.size - 1]
    filters_commute(rest, outcome, fact, choice, known, rules)
  }
}

proof fn group_has_one_outcome(rows: [Size], outcome: Text?, rules: RuleTable) {
  require every row in rows { row < rules.outcomes.size }
  claim rows.filter(row => rules.outcomes[row] == outcome) == with_outcome(rows, outcome, rules)
}

proof fn tallies_go_on(
  before: [List<Doubt>],
  after: [List<Doubt>],
  counts: [List<Int>],
  rows: [Size],
  seen: [Text?],
  outcome: Text?,
  known: Region,
  rules: RuleTable,
) {
  require not seen.has(outcome), are_tallies(before, seen, rows, known, rules)
  require is_by_choice(before, rules), is_by_choice(after, rules), is_by_choice(counts, rules)
  require every fact, by_choice in counts {
    every choice, count in by_choice {
      count == survivors(with_outcome(rows, outcome, rules), fact, choice, known, rules).size
        and after[fact][choice].follows(before[fact][choice], count)
    }
  }

  claim are_tallies(after, seen + [outcome], rows, known, rules)

  prove every fact, by_choice in after {
    every choice, tally in by_choice {
      tally.is_of(
        with_outcomes(survivors(rows, fact, choice, known, rules), seen + [outcome], rules),
        rules,
      )
    }
  } by {
    one_more_group(rows, seen, outcome, fact, choice, known, rules)
  }
}

proof fn tallies_are_complete(
  now: Doubt,
  after: [List<Doubt>],
  seen: [Text?],
  rows: [Size],
  known: Region,
  rules: RuleTable,
) {
  require every row in rows { seen.has(outcome_of(row, rules)) }
  require now.is_of(with_outcomes(rows, seen, rules), rules),
    are_tallies(after, seen, rows, known, rules)
  claim now.pairs == doubt(rows, rules)
  claim every fact, by_choice in after {
    every choice, tally in by_choice {
      tally.pairs == doubt(survivors(rows, fact, choice, known, rules), rules)
    }
  } by {
    all_seen(survivors(rows, fact, choice, known, rules), seen, rules)
  }
}

proof fn all_seen(rows: [Size], seen: [Text?], rules: RuleTable) {
  require every row in rows { seen.has(outcome_of(row, rules)) }
  claim with_outcomes(rows, seen, rules) == rows
}

// A fact that could change the outcome has an answer that removes some doubt, so the facts that
// narrow nothing can be passed over without a search.
proof fn what_matters_narrows(fact: Size, rules: RuleTable, known: Region, rows: [Size]) {
  require live.are_live_rows(rows, known, rules), fact < rules.facts.size
  require relevance.could_change_outcome(fact, known, rules)
  claim narrows(fact, rules, known, rows)

  prove every one: World {
    every other: World {
      if relevance.is_change(one, other, fact, known, rules) { narrows(fact, rules, known, rows) }
    }
  } by {
    if rules.first_match(one) < rules.first_match(other) {
      change_narrows(one, other, fact, rules, known, rows)
    } else {
      change_narrows(other, one, fact, rules, known, rows)
    }
  }
}

spec fn narrows(fact: Size, rules: RuleTable, known: Region, rows: [Size]) -> Bool {
  fact < rules.facts.size and any choice in 0..rules.facts[fact].choices.size {
    doubt(survivors(rows, fact, choice, known, rules), rules) < doubt(rows, rules)
  }
}

// The second world is clear of the first one's row only because of this fact, so its answer rules
// that row out.
proof fn change_narrows(
  one: World,
  other: World,
  fact: Size,
  rules: RuleTable,
  known: Region,
  rows: [Size],
) {
  require live.are_live_rows(rows, known, rules), fact < rules.facts.size
  require relevance.is_change(one, other, fact, known, rules),
    rules.first_match(one) <= rules.first_match(other)
  claim narrows(fact, rules, known, rows)

  upper = rules.first_match(one)
  lower = rules.first_match(other)
  live.first_match_decides(one, rules)
  live.first_match_decides(other, rules)
  prove any it in rules.patterns[upper].tests.value {
    it.fact == fact and not it.choices.has(other[fact])
  }

  dropping_removes_doubt(rows, upper, lower, fact, other[fact], known, rules)
}

proof fn dropping_removes_doubt(
  rows: [Size],
  dropped: Size,
  other: Size,
  fact: Int,
  choice: Int,
  known: Region,
  rules: RuleTable,
) {
  require not survives(dropped, fact, choice, known, rules.patterns),
    outcome_of(dropped, rules) != outcome_of(other, rules)

  spec left = survivors(rows, fact, choice, known, rules)
  claim doubt(left, rules) <= doubt(rows, rules)
  claim if rows.has(dropped) and rows.has(other) { doubt(left, rules) < doubt(rows, rules) }

  decreases rows.size

  if rows.last() is some(last) {
    rest = rows[..rows.size - 1]
    dropping_removes_doubt(rest, dropped, other, fact, choice, known, rules)
    fewer_disagree(rest, dropped, last, fact, choice, known, rules)
  }
}

proof fn fewer_disagree(
  rows: [Size],
  dropped: Size,
  row: Size,
  fact: Int,
  choice: Int,
  known: Region,
  rules: RuleTable,
) {
  require not survives(dropped, fact, choice, known, rules.patterns)

  spec left = disagreeing(survivors(rows, fact, choice, known, rules), row, rules)
  claim left <= disagreeing(rows, row, rules)
  claim if rows.has(dropped) and outcome_of(dropped, rules) != outcome_of(row, rules) {
    left < disagreeing(rows, row, rules)
  }
}
