// Sorts facts into groups, which can be joined.

// Each fact has the label of its group, and each label has the group's members.
pub type Groups { pub readonly labels: List<Size>, pub readonly members: List<List<Size>> }
  claim @members.size == @labels.size and every label in @labels { label < @members.size }
  claim every label, facts in @members {
    facts.all_distinct(fact => fact) and every fact: Size {
      facts.has(fact) == (fact < @labels.size and @labels[fact] == label)
    }
  }

// Each fact starts in a group of its own.
pub fn Groups.new(fact_count: Size) -> Groups {
  proved require fact_count <= 1 << 48
  claim result.labels.size == fact_count

  Groups {
    labels: List.filled_by(fact_count, fact => fact),
    members: List.filled_by(fact_count, fact => [fact]),
  }
}

pub fn Groups.join(edit self, one: Size, other: Size) {
  proved require one < @labels.size and other < @labels.size
  claim @labels[one] == @labels[other] and @keeps_together(old self)
  claim never panics

  var kept = @labels[one], ended = @labels[other]
  if kept == ended { return }

  // The smaller group is relabeled, so that no fact is relabeled often.
  if @members[kept].size < @members[ended].size { swap(edit kept, edit ended) }
  moved = replace(edit @members[ended], [])
  for at, fact in moved {
    invariant @labels.size == old @labels.size and every each, label in old @labels {
      @labels[each] == if moved[..at].has(each) { kept } else { label }
    }

    @labels[fact] = kept
  }

  @members[kept].extend(moved)
}

// Whether all the facts that were in one group still are.
pub spec fn Groups.keeps_together(self, before: Groups) -> Bool {
  @labels.size == before.labels.size and every one in 0..@labels.size {
    every other in 0..@labels.size {
      if before.labels[one] == before.labels[other] { @labels[one] == @labels[other] }
    }
  }
}
