// Turns names into positions, in two ways. Checking a table can look up millions of names, so it
// builds `Names`, and drops that when it's done. An interview looks up just one or two in a call,
// so it searches for them, and no copy of the table has to carry the maps.

part of rule_table

// The position of each fact, and of each fact's choices.
type Names { facts: Map<Text, Size>, choices: List<Map<Text, Size>> }

fn Names.new(facts: [Fact]) -> Names {
  claim result.are_of(facts)

  Names {
    facts: first_positions(facts.map(fact => fact.name)),
    choices: facts.map(fact => first_positions(fact.choices)),
  }
}

fn first_positions(names: [Text]) -> Map<Text, Size> {
  claim are_first_positions(result, names)

  var positions = Map<Text, Size>()
  for at, name in names {
    if not positions.has(name) { positions[name] = at }
  }

  positions
}

internal fn find_fact(facts: [Fact], name: Str) -> Size? {
  Size(try facts.find_where(fact => fact.name == name))
}

internal fn find_choice(fact: Fact, name: Str) -> Size? {
  Size(try fact.choices.find_where(choice => choice == name))
}

// The claims are written in terms of these definitions, which are never compiled.

spec fn Names.are_of(self, facts: [Fact]) -> Bool {
  are_first_positions(@facts, facts.map(fact => fact.name))
    and @choices.size == facts.size
    and every at, fact in facts { are_first_positions(@choices[at], fact.choices) }
}

spec fn are_first_positions(positions: Map<Text, Size>, names: [Text]) -> Bool {
  every name: Text { positions.get(name) == names.find(name) }
}
