// Decides some loan applications, and pays for as few checks as it can.

import nextquestion { Fact, Interview, Row, RuleTable }

fn loan_rules() -> RuleTable {
  facts = [
    Fact { name: "amount", choices: ["small", "large"], cost: 1 },
    Fact { name: "customer", choices: ["new", "regular", "in arrears"], cost: 2 },
    Fact { name: "identity", choices: ["passport", "license"], cost: 5 },
    Fact { name: "credit", choices: ["poor", "fair", "good"], cost: 20, after: ["identity"] },
    Fact { name: "income", choices: ["steady", "irregular"], cost: 60 },
  ]

  RuleTable.new(facts, [
    Row { when: [("customer", ["in arrears"])], outcome: "decline" },
    Row { when: [("customer", ["regular"]), ("amount", ["small"])], outcome: "approve" },
    Row { when: [("credit", ["poor"])], outcome: "decline" },
    Row { when: [("credit", ["good"])], outcome: "approve" },
    Row { when: [("income", ["steady"])], outcome: "approve" },
    Row { outcome: "refer" },
  ])
}

// `replies` stands for the people and services that would be asked. What it lacks is refused.
fn decide(edit interview: Interview, replies: Map<Text, Text>) -> Text {
  loop {
    match interview.next() {
      :ask(question) => {
        reply = replies.get(question.fact)
        Console.print("  {question.fact}, for {question.cost}: {reply else "(refused)"}")
        match reply {
          some(choice) => interview.answer(question.fact, choice)
          none => interview.refuse(question.fact)
        }
      }
      :settled(outcome) => return outcome
      :no_match => return "no rule applies"
      :stuck(remaining) | :on_hold(remaining) => return "one of {remaining.outcomes.join(", ")}"
    }
  }
}

fn main() {
  rules = loan_rules()

  Console.print("Ann")
  var ann = Interview.new(rules)
  var replies = Map<Text, Text>.of_pairs([("customer", "regular"), ("amount", "small")])
  Console.print("  => {decide(edit ann, replies)}")

  Console.print("Ann thinks again about the amount")
  ann.retract("amount")
  replies = Map.of_pairs([("amount", "large"), ("identity", "passport"), ("credit", "poor")])
  Console.print("  => {decide(edit ann, replies)}")

  Console.print("Bo won't say who he is")
  var bo = Interview.new(rules)
  replies = Map.of_pairs([("customer", "new"), ("amount", "large"), ("income", "steady")])
  Console.print("  => {decide(edit bo, replies)}")
}
