fn yes_or_no(name: Str, after: [Text] = []) -> Fact { Fact { name, choices: ["yes", "no"], after } }

// The message for a table's mistake, which also shows that the right case was chosen.
fn mistake_in(facts: [Fact], rows: [Row] = []) -> Text? {
  _ = RuleTable.new(facts, rows) catch e { return "{e}" }
  none
}

fn mistake_in_second_row(when: [Condition]) -> Text? {
  mistake_in([yes_or_no("rain")], [Row { outcome: "walk" }, Row { when, outcome: "drive" }])
}

test "names become positions, and a last pattern catches what no row matches" {
  facts = [yes_or_no("rain", after: ["wind"]), Fact { name: "wind", choices: ["0", "1", "2"] }]
  rules = RuleTable.new(facts, [Row { when: [("wind", ["2", "0", "2"])], outcome: "sail" }])
  expect rules.prerequisites == [[1], []]
  expect rules.patterns.map(pattern => pattern.tests.size) == [1, 0]
  expect rules.patterns[0].tests[0].fact == 1
  expect rules.patterns[0].tests[0].choices.list() == [0, 2]
}

test "a table may be empty, and a fact may be free or have one choice" {
  expect mistake_in([]) is none
  expect mistake_in([Fact { name: "greeted", choices: ["done"], cost: 0 }]) is none
}

test "a mistake in a fact is rejected" {
  expect mistake_in([yes_or_no("rain"), yes_or_no("rain")]) == "two facts are named rain"
  expect mistake_in([Fact { name: "rain", choices: [] }]) == "rain has no choices"
  expect mistake_in([Fact { name: "rain", choices: ["no", "yes", "no"] }])
    == "rain has the choice no twice"
  expect mistake_in([Fact { ..yes_or_no("rain"), cost: -1 }]) == "rain has a negative cost"
  expect mistake_in([yes_or_no("rain", ["cloud"])]) == "rain comes after cloud, which isn't a fact"
}

test "facts can't wait for each other" {
  expect RuleTable.new([yes_or_no("a", ["a"])], []) fails :circular_prerequisites(["a"])
  expect mistake_in([yes_or_no("a", ["b"]), yes_or_no("b", ["c"]), yes_or_no("c", ["b"])])
    == "these facts wait for each other: b, c"
  expect mistake_in([yes_or_no("a", ["b", "c", "b"]), yes_or_no("b", ["c"]), yes_or_no("c")])
    is none
}

test mistake_in_second_row {
  [("snow", ["yes"])]                   => "row 1 tests snow, which isn't a fact"
  [("rain", ["yes", "some"])]           => "row 1 has some, which isn't a choice of rain"
  [("rain", [])]                        => "row 1 accepts no choice of rain"
  [("rain", ["yes"]), ("rain", ["no"])] => "row 1 tests rain twice"
}

fn mistake_in_conditions(only_if: [Condition]) -> Text? {
  mistake_in([yes_or_no("rain"), Fact { ..yes_or_no("flood"), only_if }])
}

test mistake_in_conditions {
  [("snow", ["yes"])]                   => "flood tests snow, which isn't a fact"
  [("rain", ["yes", "some"])]           => "flood accepts some, which isn't a choice of rain"
  [("rain", [])]                        => "flood accepts no choice of rain"
  [("rain", ["yes"]), ("rain", ["no"])] => "flood tests rain twice"
}

test "a fact that could never be asked is rejected" {
  flood = Fact { ..yes_or_no("flood"), only_if: [("rain", ["yes"])] }
  drought = Fact { ..yes_or_no("drought", ["flood"]), only_if: [("rain", ["no"])] }
  expect mistake_in([yes_or_no("rain"), flood, drought])
    == "drought could never be asked, since its requirements leave rain no choice"
}
