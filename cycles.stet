// Puts facts in an order in which they could be asked, or finds some that wait for each other. The
// graph package can do that too, but it isn't proved to fail only when there's a cycle, and it
// panics on a large enough graph.

pub type Sorting =
  | order(List<Size>)  // All the facts, each after those that it waits for.
  | cycle(List<Size>)  // Facts that each wait for the next, and the last for the first.

pub fn sort_facts(prerequisites: [List<Size>]) -> Sorting {
  proved require are_in_range(prerequisites)
  claim match result {
    :cycle(cycle) => is_cycle(cycle, prerequisites)
    :order(order) => is_sorted(order, prerequisites)
      and any levels: List<Size> { are_levels(levels, prerequisites) }
  }

  claim terminates

  // A fact is cleared once all that it waits for has been. Its level is how many came before it.
  var is_cleared = List.filled(prerequisites.size, false), order = List<Size>()
  spec var levels: List<Size> = List.filled(prerequisites.size, 0)
  for start in 0..prerequisites.size {
    invariant are_levels_so_far(levels, is_cleared, prerequisites)
    invariant is_sorted_so_far(order, is_cleared, prerequisites)

    if is_cleared[start] { continue }
    var path: List<Size> = [start]
    while path.last() is some(fact) {
      invariant are_levels_so_far(levels, is_cleared, prerequisites)
      invariant is_sorted_so_far(order, is_cleared, prerequisites)
      invariant every other in 0..start { is_cleared[other] }
      invariant if path.size == 0 { is_cleared[start] } else { path[0] == start }
      invariant is_path(path, prerequisites) and path.all_distinct(step => step)
      invariant every step in path { not is_cleared[step] }
      decreases (is_cleared.count(it => not it), prerequisites.size - path.size)

      proof pigeonhole_in_range(path, step => step, 0, prerequisites.size)
      match prerequisites[fact].first_where(earlier => not is_cleared[earlier]) {
        some(earlier) => {
          if path.find(earlier) is some(at) { return :cycle(copy path[at..]) }
          path.push(earlier)
        }
        none => {
          spec levels[fact] = is_cleared.count(it => it)
          is_cleared[fact] = true
          order.push(fact)
          _ = path.pop()
        }
      }
    }
  }

  :order(order)
}

// Levels fall all the way along a cycle, so they can't come back to where they started.
pub proof fn cycle_has_no_levels(cycle: [Size], levels: [Size], prerequisites: [List<Size>]) {
  require is_cycle(cycle, prerequisites)
  claim not are_levels(levels, prerequisites)
}

// The claims are written in terms of these definitions, which are never compiled.

pub spec fn are_in_range(prerequisites: [List<Size>]) -> Bool {
  every earlier in prerequisites {
    every fact in earlier { fact < prerequisites.size }
  }
}

// Each fact has a level that's above those of the facts that it waits for.
pub spec fn are_levels(levels: [Size], prerequisites: [List<Size>]) -> Bool {
  levels.size == prerequisites.size and every later in 0..levels.size {
    every earlier in prerequisites[later] {
      earlier < levels.size and levels[earlier] < levels[later]
    }
  }
}

// The list has every fact, and each comes after those that it waits for.
pub spec fn is_sorted(order: [Size], prerequisites: [List<Size>]) -> Bool {
  (every fact in 0..prerequisites.size { order.has(fact) }) and never_skips(order, prerequisites)
}

spec fn never_skips(order: [Size], prerequisites: [List<Size>]) -> Bool {
  every at, fact in order {
    fact < prerequisites.size and every earlier in prerequisites[fact] {
      any before in 0..at { order[before] == earlier }
    }
  }
}

pub spec fn is_cycle(cycle: [Size], prerequisites: [List<Size>]) -> Bool {
  cycle.size > 0
    and is_path(cycle, prerequisites)
    and prerequisites[cycle[cycle.size - 1]].has(cycle[0])
}

spec fn is_path(path: [Size], prerequisites: [List<Size>]) -> Bool {
  (every fact in path { fact < prerequisites.size })
    and every at in 1..path.size { prerequisites[path[at - 1]].has(path[at]) }
}

spec fn are_levels_so_far(levels: [Size], is_cleared: [Bool], prerequisites: [List<Size>]) -> Bool {
  levels.size == prerequisites.size
    and is_cleared.size == levels.size
    and every later in 0..levels.size {
      if is_cleared[later] {
        levels[later] < is_cleared.count(it => it) and every earlier in prerequisites[later] {
          earlier < levels.size and is_cleared[earlier] and levels[earlier] < levels[later]
        }
      }
    }
}

spec fn is_sorted_so_far(order: [Size], is_cleared: [Bool], prerequisites: [List<Size>]) -> Bool {
  never_skips(order, prerequisites)
    and order.size == is_cleared.count(it => it)
    and every fact in 0..is_cleared.size { is_cleared[fact] == order.has(fact) }
}
