import graph

type Node = u64 where it < 8

test "a wait is on a cycle exactly if what it needs leads back to it" (edges: List<(Node, Node)>) {
  waits = edges.map(((from, to)) => Wait { task: :place(from), needs: :place(to) })
  expect waits_on_cycles(waits) == waits.filter(wait => {
    graph
      .reachable([wait.needs], task => {
        waits.filter_map(other => if other.task == task { other.needs } else { none })
      })
      .has(wait.task)
  })
}
