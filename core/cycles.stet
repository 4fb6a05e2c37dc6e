// Finds the cycles among the waits, and the operations that would break them.

import ./chain { Chain, Obstacle, Wait, is_lower, plain_wait_goes_lower }
import ./gap { Task }
import ./groups { waits_on_cycles }
import ./needs { is_in_way, is_real, is_wanted, task_that_clears, waits_of }
import ./planner { temporary_name }
import ./sides { Sides }
import ./tree { Id, Operation, file_holds_nothing, parent_is_outside }

// Waits that each lead to the next, and from the last back to the first. `holder` is the item in
// the last obstacle among them.
pub type Cycle {
  pub readonly waits: List<Wait>,
  pub readonly holder: Id,
  // Whether one of its ways out is a file's delete.
  pub readonly has_delete: Bool,
}
  claim every at, wait in @waits {
    wait.needs == @waits[if at + 1 < @waits.size { at + 1 } else { 0 }].task
  }

pub proof fn cycle_is_real(cycle: Cycle, sides: Sides) {
  require every wait in cycle.waits { is_real(wait, sides) }
  claim every wait in cycle.waits { sides.gap().are_on_cycle(wait.task, wait.needs) }

  ring = cycle.waits.map(wait => wait.task)
  prove sides.gap().is_cycle(ring)
}

pub fn holder_of(obstacle: Obstacle) -> Id {
  match obstacle {
    :name_holder(id) | :id_holder(id) => id
  }
}

// Returns the operation that clears a wait's obstacle early, if it has one.
pub fn way_out(wait: Wait, sides: Sides) -> Operation? {
  proved require is_real(wait, sides) and sides.gap().are_on_cycle(wait.task, wait.needs)
  claim if result is some(operation) {
    sides.remote.allows(operation) and is_wanted(operation, sides)
  }

  match try wait.obstacle {
    :name_holder(id) => {
      parent = sides.remote.items[id].parent
      proof parent_is_outside(sides.remote, id)
      :move(id, parent, temporary_name(id, parent, sides.remote, sides.goal))
    }
    :id_holder(id) => {
      prove every other: Id { sides.remote.lies_within(other, id) == (other == id) } by {
        file_holds_nothing(sides.remote, id, other)
      }

      :delete(id)
    }
  }
}

// Returns the obstacle that an operation is a way out of, whichever temporary name it was given.
pub fn obstacle_cleared_by(operation: Operation, sides: Sides) -> Obstacle? {
  id = operation.item_id()
  there = try sides.remote.items.get(id)
  match operation {
    :move(_, parent, name)
      if parent == there.parent
        and (name == ".pending-{id}" or name.starts_with(".pending-{id}-"))
        and sides.goal.find(parent, name) is none => :name_holder(id)
    :delete(_) if there.kind is :file(_) and sides.is_doomed(id) => :id_holder(id)
    else => none
  }
}

// Says whether the goal needs the name or the id that an obstacle has for another item.
pub fn holds_up_a_task(obstacle: Obstacle, sides: Sides) -> Bool {
  match obstacle {
    :name_holder(id) => is_in_way(sides, id)
    :id_holder(id) => sides.goal.items.has(id)
  }
}

// Says which of some obstacles hold up a task, and can't be cleared in turn until that task runs.
// It may add others that it meets. One search does for all, since it may go through much of the
// folder.
pub fn obstacles_on_cycles(obstacles: [Obstacle], sides: Sides) -> Set<Obstacle> {
  starts = obstacles.map(obstacle => task_that_clears(sides, holder_of(obstacle)))
  var waits = List<Wait>()
  for _, each in waits_from(starts, sides, _ => true) { waits.extend(each) }
  Set.of(waits_on_cycles(waits).filter_map(wait => wait.obstacle))
}

spec fn is_graph(graph: Map<Task, List<Wait>>, sides: Sides) -> Bool {
  every task, waits in graph {
    every wait in waits { wait.task == task and is_real(wait, sides) }
  }
}

// Returns each task that can be reached by the waits that `counts` accepts, with those waits from
// last to first.
inline fn waits_from(
  starts: [Task],
  sides: Sides,
  counts: fn(Wait) -> Bool,
) -> Map<Task, List<Wait>> {
  claim is_graph(result, sides)

  var graph = Map<Task, List<Wait>>(), next = 0
  for task in starts { graph[task] = [] }
  while next < graph.size {
    invariant next >= 0 and is_graph(graph, sides)

    // There are only so many tasks, and each is taken once.
    decreases Size.max_items() - next

    task = graph.key_at(next)
    var waits = List<Wait>()
    for wait in waits_of(sides, task) {
      invariant is_graph(graph, sides)
        and every each in waits { each.task == task and is_real(each, sides) }

      if not counts(wait) { continue }
      if not graph.has(wait.needs) { graph[wait.needs] = [] }
      waits.push(wait)
    }

    waits.reverse()
    graph[task] = waits
    next += 1
  }

  graph
}

// Finds cycles among the waits that `counts` accepts. There are enough of them that none would be
// left through any of `starts`, if each one's holder gave way.
pub inline fn find_cycles(starts: [Task], sides: Sides, counts: fn(Wait) -> Bool) -> List<Cycle> {
  var untried = waits_from(starts, sides, counts)
  var cycles = List<Cycle>()
  for task in untried.keys() { follow(task, edit untried, edit cycles, sides) }

  cycles
}

// Goes depth first until a task has no wait that's untried.
fn follow(
  first: Task,
  edit untried: Map<Task, List<Wait>>,
  edit cycles: List<Cycle>,
  sides: Sides,
) {
  proved require is_graph(untried, sides)
  claim is_graph(untried, sides)

  var task = first, chain = Chain()
  loop {
    invariant is_graph(untried, sides) and chain.leads_to(task)
    invariant every wait in chain.waits { is_real(wait, sides) }
    decreases (count_waits(untried) + chain.waits.size, count_waits(untried))

    wait = untried.get_or_insert(task, []).pop() else {
      task = (chain.pop() else return).task
      continue
    }

    chain.push(wait)
    from = chain.find(wait.needs) else {
      task = wait.needs
      continue
    }

    waits = copy chain.waits[from..]
    (held_up, holder) = back_up_to_obstacle(edit chain, edit untried, proof_only(from), sides)
    has_delete = waits.any(each => each.obstacle is some(:id_holder(_)))
    cycles.push(Cycle { waits, holder, has_delete })
    task = held_up
  }
}

spec fn count_waits(graph: Map<Task, List<Wait>>) -> Int {
  claim result >= 0

  graph.values().sum(waits => waits.size)
}

// Drops the last wait with an obstacle, and returns its task and the item in the way. The waits
// after it may be on other cycles too, so they're put back.
fn back_up_to_obstacle(
  edit chain: Chain,
  edit untried: Map<Task, List<Wait>>,
  from: ProofOnly<Size>,
  sides: Sides,
) -> (Task, Id) {
  proved require is_graph(untried, sides) and every wait in chain.waits { is_real(wait, sides) }
  proved require from < chain.waits.size
    and chain.waits[from].task == chain.waits[chain.waits.size - 1].needs
  claim is_graph(untried, sides) and chain.leads_to(result.0)
  claim every wait in chain.waits { is_real(wait, sides) }
  claim count_waits(untried) + chain.waits.size < count_waits(old untried) + (old chain).waits.size

  spec whole = chain
  spec needed = whole.waits[whole.waits.size - 1].needs
  loop {
    // The waits that were passed over each lead to a lower task, so they can't be the whole cycle.
    invariant 0 <= from < chain.waits.size <= whole.waits.size
      and chain.waits == whole.waits[..chain.waits.size]
    invariant chain.waits.size == whole.waits.size
      or is_lower(needed, chain.waits[chain.waits.size - 1].needs, sides.gap())
    invariant is_graph(untried, sides)
    invariant count_waits(untried) + chain.waits.size == count_waits(old untried) + whole.waits.size
    decreases chain.waits.size

    wait = chain.pop() else panic("every cycle of waits has an obstacle")
    prove wait == whole.waits[chain.waits.size] and is_real(wait, sides)
    if wait.obstacle is some(obstacle) { return (wait.task, holder_of(obstacle)) }
    proof plain_wait_goes_lower(wait, sides.gap())
    untried.get_or_insert(wait.task, []).push(wait)
  }
}
