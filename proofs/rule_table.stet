// What the other proofs need to know about chains, without counting their steps.

part of rule_table

pub proof fn RuleTable.prerequisite_is_in_chain(self, later: Int, first: Size) {
  require 0 <= later < @facts.size, @prerequisites[later].has(first)
  claim @waits_for(later, first)

  prove depends_on(first, first, 0, @facts)

  @steps_make_a_chain(later, first, Steps { count: 1 })
}

pub proof fn RuleTable.chains_join(self, later: Int, between: Int, earlier: Int) {
  require later == between or @waits_for(later, between), @waits_for(between, earlier)
  claim @waits_for(later, earlier)

  prove every one: Steps {
    every other: Steps {
      if one.count > 0
          and depends_on(later, between, one.count, @facts)
          and other.count > 0
          and depends_on(between, earlier, other.count, @facts) {
        @waits_for(later, earlier)
      }
    }
  } by {
    @steps_add_up(later, between, earlier, one.count, other.count)
  }
}

// A fact's chain is its prerequisites and their chains.
pub proof fn RuleTable.chain_by_one_link(self, later: Int, earlier: Int) {
  require 0 <= later < @facts.size
  claim @waits_for(later, earlier)
    == any first in @prerequisites[later] { @leads_to(earlier, first) }

  prove every first in @prerequisites[later] {
    if @leads_to(earlier, first) { @waits_for(later, earlier) }
  } by {
    @prerequisite_is_in_chain(later, first)
    if earlier != first { @chains_join(later, first, earlier) }
  }
}

pub proof fn RuleTable.chain_goes_down(self, later: Int, earlier: Int, levels: [Size]) {
  require is_order(levels, @facts), @waits_for(later, earlier)
  claim is_below(earlier, later, levels)

  prove every steps: Steps {
    if steps.count > 0 and depends_on(later, earlier, steps.count, @facts) {
      is_below(earlier, later, levels)
    }
  } by {
    @steps_go_down(later, earlier, steps.count, levels)
  }
}

spec fn is_below(earlier: Int, later: Int, levels: [Size]) -> Bool {
  0 <= later < levels.size and 0 <= earlier < levels.size and levels[earlier] < levels[later]
}

proof fn RuleTable.steps_make_a_chain(self, later: Int, earlier: Int, steps: Steps) {
  require steps.count > 0, depends_on(later, earlier, steps.count, @facts)
  claim @waits_for(later, earlier)
}

proof fn RuleTable.steps_add_up(
  self,
  later: Int,
  between: Int,
  earlier: Int,
  one: Int,
  other: Int,
) {
  require one >= 0,
    depends_on(later, between, one, @facts),
    other >= 0,
    depends_on(between, earlier, other, @facts)
  claim depends_on(later, earlier, one + other, @facts)
  decreases one

  if one > 0 {
    prove every first in 0..@facts.size {
      if depends_on(first, between, one - 1, @facts) {
        depends_on(first, earlier, one - 1 + other, @facts)
      }
    } by {
      @steps_add_up(first, between, earlier, one - 1, other)
    }
  }
}

proof fn RuleTable.steps_go_down(self, later: Int, earlier: Int, steps: Int, levels: [Size]) {
  require is_order(levels, @facts), steps > 0, depends_on(later, earlier, steps, @facts)
  claim is_below(earlier, later, levels)
  decreases steps

  if steps > 1 {
    prove every first in 0..@facts.size {
      if depends_on(first, earlier, steps - 1, @facts) { is_below(earlier, first, levels) }
    } by {
      @steps_go_down(first, earlier, steps - 1, levels)
    }
  }
}
