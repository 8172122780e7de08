// Picks the next question.

import ./narrowing
import ./region { Region }
import ./relevance
import ./rule_table { RuleTable }

// The fact that promises the most narrowing for its cost, or none if no question can help.
pub fn best_question(rules: RuleTable, known: Region, live_rows: [Size], is_open: [Bool]) -> Size? {
  gains = narrowing.total_narrowing(rules, known, live_rows)
  var candidates = List.filled_by(gains.size, fact => Size(fact))
  candidates.retain(fact => is_open[fact] and gains[fact] > 0)
  candidates.sort_by(fact => {
    rank(gains[fact], rules.facts[fact].choices.size, F64(rules.facts[fact].cost))
  })

  // This takes a search, so it's left until last.
  try candidates.first_where(fact => relevance.matters(fact, rules, known, live_rows))
}

// A key that sorts the most narrowing for each unit of cost first, and breaks a tie by the
// narrowing itself. It divides only once, so that equal ratios give equal floats.
fn rank(total_narrowing: Int, choice_count: Size, cost: F64) -> (F64, F64) {
  (-F64(total_narrowing) / (F64(choice_count) * cost), -F64(total_narrowing) / F64(choice_count))
}
