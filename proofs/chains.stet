// Why marking one link at a time marks whole chains.

part of chains

proof fn below_by_one_link(fact: Size, marks: [Bool], rules: RuleTable) {
  require marks.size == rules.facts.size, fact < marks.size
  claim is_at_or_below(fact, marks, rules)
    == (marks[fact]
      or any earlier in rules.prerequisites[fact] { is_at_or_below(earlier, marks, rules) })

  prove every marked in 0..marks.size {
    rules.waits_for(fact, marked)
      == any earlier in rules.prerequisites[fact] { rules.leads_to(marked, earlier) }
  } by {
    rules.chain_by_one_link(fact, marked)
  }
}

proof fn above_by_one_link(fact: Size, earlier: Size, marks: [Bool], rules: RuleTable) {
  require fact < rules.facts.size, rules.prerequisites[fact].has(earlier)
  require is_at_or_above(fact, marks, rules)
  claim is_at_or_above(earlier, marks, rules)

  rules.prerequisite_is_in_chain(fact, earlier)
  prove every marked in 0..marks.size {
    if rules.leads_to(fact, marked) { rules.waits_for(marked, earlier) }
  } by {
    rules.chains_join(marked, fact, earlier)
  }
}

// The marks have only grown, and each new one is on a fact that a first one waits for.
spec fn are_from_below(marks: [Bool], first: [Bool], rules: RuleTable) -> Bool {
  marks.size == first.size and every fact, is_marked in marks {
    if is_marked { is_at_or_above(fact, first, rules) } else { not first[fact] }
  }
}

// Each marked fact has passed its mark up one link, unless it's still to come.
spec fn are_passed_up(marks: [Bool], to_come: [Size], rules: RuleTable) -> Bool {
  marks.size == rules.facts.size and every fact, is_marked in marks {
    if is_marked and not to_come.has(fact) {
      every earlier in rules.prerequisites[fact] { marks[earlier] }
    }
  }
}

proof fn marks_reach_the_top(marks: [Bool], rules: RuleTable) {
  require are_passed_up(marks, [], rules)
  claim every later, is_marked in marks {
    every earlier in 0..marks.size {
      if is_marked and rules.waits_for(later, earlier) { marks[earlier] }
    }
  }

  prove every levels: List<Size> {
    every later, is_marked in marks {
      every earlier in 0..marks.size {
        if is_order(levels, rules.facts) and is_marked and rules.waits_for(later, earlier) {
          marks[earlier]
        }
      }
    }
  } by {
    climb_to(earlier, later, levels, marks, rules)
  }
}

proof fn climb_to(top: Size, from: Size, levels: [Size], marks: [Bool], rules: RuleTable) {
  require are_passed_up(marks, [], rules), is_order(levels, rules.facts)
  require top < marks.size, from < marks.size, marks[from], rules.leads_to(top, from)
  claim marks[top]
  decreases levels[from]

  rules.chain_by_one_link(from, top)
  if rules.prerequisites[from].first_where(it => rules.leads_to(top, it)) is some(earlier) {
    // The climb ends, since each link leads to a lower level.
    rules.prerequisite_is_in_chain(from, earlier)
    rules.chain_goes_down(from, earlier, levels)
    climb_to(top, earlier, levels, marks, rules)
  }
}
