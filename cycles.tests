import graph

fn cycle_by_graph(prerequisites: [List<Size>]) -> List<Size>? {
  waits_for = graph.Graph.of(prerequisites, (edit edges, earlier) => {
    for fact in earlier { edges.add(fact) }
  })

  _ = waits_for.reverse_toposort() catch cycle { return cycle.nodes.map(fact => Size(fact)) }
  none
}

type Node = Size where it < 7

// Where there are several, the two may name different ones.
test "it finds a cycle just when the graph package does" (edges: List<(Node, Node)>) {
  var prerequisites = List.filled(7, List<Size>())
  for (later, earlier) in edges {
    prerequisites[later].push(earlier)
    sorting = sort_facts(prerequisites)
    expect (sorting is :order(_)) == (cycle_by_graph(prerequisites) is none)
    match sorting {
      :order(order) => {
        expect order.sorted() == List.filled_by(7, n => Size(n))
        for at, fact in order { expect prerequisites[fact].all(it => order[..at].has(it)) }
      }
      :cycle(cycle) => {
        expect Set.of(cycle).size == cycle.size
        for at, fact in cycle { expect prerequisites[fact].has(cycle[(at + 1) % cycle.size]) }
      }
    }
  }
}

test "facts that are reached in many ways are only looked at once" {
  ladder = List.filled_by(200, n => if n < 198 { [Size(n + 1), Size(n + 2)] } else { List<Size>() })
  expect sort_facts(ladder) is :order(_)
}
