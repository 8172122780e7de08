// Picks the next question.

import ./narrowing
import ./region { Region }
import ./rule_table { RuleTable }

// The fact that promises the most narrowing for its cost, or none if no question can help.
pub fn best_question(rules: RuleTable, known: Region, live_rows: [Size], is_open: [Bool]) -> Size? {
  gains = narrowing.total_narrowing(rules, known, live_rows)
  candidates =
    List.filled_by(gains.size, fact => Size(fact)).filter(fact => is_open[fact] and gains[fact] > 0)

  try candidates.max_by(fact => {
    worth(gains[fact], rules.facts[fact].choices.size, F64(rules.facts[fact].cost))
  })
}

// Narrowing for each unit of cost, which is infinite if it's free, and then the narrowing itself,
// to break a tie. It divides only once, so that equal ratios give equal floats.
fn worth(total_narrowing: Int, choice_count: Size, cost: F64) -> (F64, F64) {
  (F64(total_narrowing) / (F64(choice_count) * cost), F64(total_narrowing) / F64(choice_count))
}
