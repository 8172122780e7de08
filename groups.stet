// Sorts facts into groups, which can be joined.

// Each fact has the label of its group, and each label has the group's members.
pub type Groups { pub readonly labels: List<Size>, pub readonly members: List<List<Size>> }

// Each fact starts in a group of its own.
pub fn Groups.new(fact_count: Size) -> Groups {
  Groups {
    labels: List.filled_by(fact_count, fact => fact),
    members: List.filled_by(fact_count, fact => [fact]),
  }
}

pub fn Groups.join(edit self, one: Size, other: Size) {
  var kept = @labels[one], ended = @labels[other]
  if kept == ended { return }

  // The smaller group is relabeled, so that no fact is relabeled often.
  if @members[kept].size < @members[ended].size { swap(edit kept, edit ended) }
  moved = replace(edit @members[ended], [])
  for fact in moved { @labels[fact] = kept }
  @members[kept].extend(moved)
}
