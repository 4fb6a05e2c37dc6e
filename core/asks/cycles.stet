// Finds the cycles among the waits for the asks. The planner has a search of its own, since it
// carries out each task as it goes, and so only ever has to follow the first wait.

import /core/trees/item { Id }
import /core/waits/chain { Chain, Obstacle, Wait }
import /core/waits/needs { is_real, task_that_clears, waits_that_hold_up }
import /core/waits/sides { Sides }
import /core/waits/task { Task }
import /core/waits/ways_out { holder_of }
import ./groups { waits_on_cycles }

// Waits that each lead to the next, and from the last back to the first. `holder` is the item in
// the last obstacle among them.
pub type Cycle {
  pub readonly waits: List<Wait>,
  pub readonly holder: Id,
  // Whether one of its ways out is a file's delete.
  pub readonly has_delete: Bool,
}
  claim every at, wait in @waits {
    wait.needs == @waits[if at + 1 < @waits.size { at + 1 } else { 0 }].task
  }

pub proof fn cycle_is_real(cycle: Cycle, sides: Sides) {
  require every wait in cycle.waits { is_real(wait, sides) }
  claim every wait in cycle.waits { sides.gap().are_on_cycle(wait.task, wait.needs) }

  ring = cycle.waits.map(wait => wait.task)
  prove sides.gap().is_cycle(ring)
}

// Says which of some obstacles hold up a task, and can't be cleared in turn until that task runs.
// It may add others that it meets. One search does for all, since it may go through much of the
// folder.
pub fn obstacles_on_cycles(obstacles: [Obstacle], sides: Sides) -> Set<Obstacle> {
  starts = obstacles.map(obstacle => task_that_clears(sides, holder_of(obstacle)))
  var waits = List<Wait>()
  for _, each in waits_from(starts, sides, _ => true) { waits.extend(each) }
  Set.of(waits_on_cycles(waits).filter_map(wait => wait.obstacle))
}

spec fn is_graph(graph: Map<Task, List<Wait>>, sides: Sides) -> Bool {
  every task, waits in graph {
    every wait in waits { wait.task == task and is_real(wait, sides) }
  }
}

// Returns each task that can be reached by the waits that `counts` accepts, with those waits from
// last to first.
inline fn waits_from(
  starts: [Task],
  sides: Sides,
  counts: fn(Wait) -> Bool,
) -> Map<Task, List<Wait>> {
  claim is_graph(result, sides)

  var graph = Map<Task, List<Wait>>(), next = 0
  for task in starts { graph[task] = [] }
  while next < graph.size {
    invariant next >= 0 and is_graph(graph, sides)

    // There are only so many tasks, and each is taken once.
    decreases Size.max_items() - next

    task = graph.key_at(next)
    var waits = List<Wait>()
    for wait in waits_that_hold_up(sides, task) {
      invariant is_graph(graph, sides)
        and every each in waits { each.task == task and is_real(each, sides) }

      if not counts(wait) { continue }
      if not graph.has(wait.needs) { graph[wait.needs] = [] }
      waits.push(wait)
    }

    waits.reverse()
    graph[task] = waits
    next += 1
  }

  graph
}

// Finds cycles among the waits that `counts` accepts. There are enough of them that none would be
// left through any of `starts`, if each one's holder gave way.
pub inline fn find_cycles(starts: [Task], sides: Sides, counts: fn(Wait) -> Bool) -> List<Cycle> {
  var untried = waits_from(starts, sides, counts)
  var cycles = List<Cycle>()
  for task in untried.keys() { follow(task, edit untried, edit cycles, sides) }

  cycles
}

// Goes depth first until a task has no wait that's untried.
fn follow(
  first: Task,
  edit untried: Map<Task, List<Wait>>,
  edit cycles: List<Cycle>,
  sides: Sides,
) {
  proved require is_graph(untried, sides)
  claim is_graph(untried, sides)

  var task = first, chain = Chain()
  loop {
    invariant is_graph(untried, sides) and chain.leads_to(task)
    invariant every wait in chain.waits { is_real(wait, sides) }
    decreases (count_waits(untried) + chain.waits.size, count_waits(untried))

    wait = untried.get_or_insert(task, []).pop() else {
      task = (chain.pop() else return).task
      continue
    }

    chain.push(wait)
    from = chain.find(wait.needs) else {
      task = wait.needs
      continue
    }

    at = chain.last_obstacle(proof_only(from), proof_only(sides.gap()))
    cycles.push(Cycle {
      waits: chain.waits[from..],
      holder: holder_of(chain.waits[at].obstacle else panic("the wait has an obstacle")),
      has_delete: chain.waits[from..].any(each => each.obstacle is some(:id_holder(_))),
    })

    // That wait is dropped, but those after it may be on other cycles too.
    put_back(chain.waits[at + 1..], edit untried, sides)
    task = chain.back_up_to(at)
  }
}

spec fn count_waits(graph: Map<Task, List<Wait>>) -> Int {
  claim result >= 0

  graph.values().sum(waits => waits.size)
}

fn put_back(waits: [Wait], edit untried: Map<Task, List<Wait>>, sides: Sides) {
  proved require is_graph(untried, sides) and every wait in waits { is_real(wait, sides) }
  claim is_graph(untried, sides) and count_waits(untried) == count_waits(old untried) + waits.size

  for at, wait in waits {
    invariant is_graph(untried, sides) and count_waits(untried) == count_waits(old untried) + at

    untried.get_or_insert(wait.task, []).push(wait)
  }
}
