#!/bin/sh
# Adds the package to a new project, which has to prove the package's claims again without the files
# in proofs/found. It takes a minute or two. Run it from the package's folder.
set -eu

package=$PWD
project=$(mktemp -d)
trap 'rm -rf "$project"' EXIT
cd "$project"

stet new . tool empty >/dev/null
stet add "$package" rules/nextquestion >added.txt 2>&1
if grep panic added.txt; then exit 1; fi

cat >src/main.stet <<'STET'
import rules/nextquestion { Fact, Interview, Row, RuleTable }

fn main() -> u8 {
  claim never panics
  claim terminates

  facts = [Fact { name: "rain", choices: ["yes", "no"] }]
  rows = [Row { when: [("rain", ["yes"])], outcome: "drive" }]
  rules = RuleTable.new(facts, rows) catch _ { return 2 }

  var interview = Interview.new(rules)
  interview.answer("rain", "no") catch _ { return 3 }
  if not interview.blocked().is_empty() { return 4 }
  if interview.next() is :no_match { 0 } else { 1 }
}
STET

stet prove
stet run src/main.stet
