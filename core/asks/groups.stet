// Groups the tasks that lead to each other, by Kosaraju's algorithm. The package `graph` has such a
// search, but that may panic, and no call of this library may.

import /core/waits/chain { Wait }
import /core/waits/task { Task }

// Returns the waits that are on a cycle.
pub fn waits_on_cycles(waits: [Wait]) -> List<Wait> {
  var forward = Map<Task, List<Task>>(), backward = Map<Task, List<Task>>()
  for wait in waits { forward.get_or_insert(wait.task, []).push(wait.needs) }
  for wait in waits {
    if forward.has(wait.needs) { backward.get_or_insert(wait.needs, []).push(wait.task) }
  }

  var finished = List<Task>()
  for task in forward.keys() { finished.append(visit(task, edit forward)) }

  // Two tasks are in the same group if each leads to the other. One that has no wait, or that none
  // needs, is in no group.
  var groups = Map<Task, Int>()
  for group, first in reverse finished {
    for task in visit(first, edit backward) { groups[task] = group }
  }

  waits.filter(wait => groups.get(wait.task) is some(group) and groups.get(wait.needs) == group)
}

type Step = enter(Task) | leave(Task)

// Goes depth first, and takes each task that it enters out of the graph. Returns those tasks, in
// the order that it left them.
fn visit(first: Task, edit graph: Map<Task, List<Task>>) -> List<Task> {
  var steps: List<Step> = [:enter(first)], left = List<Task>()
  while steps.pop() is some(step) {
    decreases (graph.size, steps.size)

    match step {
      :enter(task) => if graph.swap_remove(task) is some(targets) {
        steps.push(:leave(task))
        for target in targets { steps.push(:enter(target)) }
      }
      :leave(task) => left.push(task)
    }
  }

  left
}
