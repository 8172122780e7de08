// Evaluates a rule table while its facts are still unknown. It proposes which fact to find out
// next, and says as soon as the outcome is settled.

pub module

// This covers every call that the package offers, and all that those call.
must not panic

import ./interview
import ./rule_table

pub type Fact = rule_table.Fact
pub type Condition = rule_table.Condition
pub type Row = rule_table.Row
pub type RuleTable = rule_table.RuleTable
pub type TableError = rule_table.TableError

pub type Interview = interview.Interview
pub type Step = interview.Step
pub type Question = interview.Question
pub type Remaining = interview.Remaining
pub type Blocked = interview.Blocked
pub type AnswerError = interview.AnswerError
