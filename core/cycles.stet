// Finds the cycles among the waits, and the operations that would break them.

import ./chain { Chain, Obstacle, Wait }
import ./gap { Task }
import ./needs { task_that_clears, waiters_of, waits_of }
import ./planner { temporary_name }
import ./sides { Sides }
import ./tree { Id, Operation }

// Waits that each lead to the next, and from the last back to the first. `holder` is the item in
// the last obstacle among them.
pub data Cycle { waits: List<Wait>, holder: Id }

pub fn holder_of(obstacle: Obstacle) -> Id {
  match obstacle {
    :name_holder(id) | :id_holder(id) => id
  }
}

// Returns the operation that clears an obstacle early.
pub fn way_out(obstacle: Obstacle, sides: Sides) -> Operation {
  :name_holder(id) = obstacle else return :delete(holder_of(obstacle))
  parent = sides.remote.items[id].parent
  :move(id, parent, temporary_name(id, parent, sides.remote, sides.goal))
}

// Returns the obstacle that an operation is a way out of, whichever temporary name it was given.
pub fn obstacle_cleared_by(operation: Operation, sides: Sides) -> Obstacle? {
  id = operation.item_id()
  there = try sides.remote.items.get(id)
  match operation {
    :move(_, parent, name)
      if parent == there.parent
        and (name == ".pending-{id}" or name.starts_with(".pending-{id}-"))
        and sides.goal.find(parent, name) is none => :name_holder(id)
    :delete(_) if there.kind is :file(_) and sides.is_doomed(id) => :id_holder(id)
    else => none
  }
}

// Says whether a task is held up by an obstacle which can't be cleared in turn until that task
// runs.
pub fn is_on_cycle(obstacle: Obstacle, sides: Sides) -> Bool {
  var is_found = false
  _ = waits_from([task_that_clears(sides, holder_of(obstacle))], sides, wait => {
    if wait.obstacle == obstacle { is_found = true }
    not is_found
  })

  is_found
}

// Returns each task that can be reached by the waits that `counts` accepts, with those waits from
// last to first.
inline fn waits_from(
  starts: [Task],
  sides: Sides,
  counts: fn(Wait) -> Bool,
) -> Map<Task, List<Wait>> {
  var graph = Map<Task, List<Wait>>(), next = 0
  for task in starts { graph[task] = [] }
  while next < graph.size {
    task = graph.key_at(next)
    waits = waits_of(sides, task).filter(wait => counts(wait))
    for wait in waits { _ = graph.get_or_insert(wait.needs, []) }
    graph[task] = waits.reversed()
    next += 1
  }

  graph
}

// Finds cycles among the waits that `counts` accepts. There are enough of them that none would be
// left through any of `starts`, if each one's holder gave way.
pub inline fn find_cycles(starts: [Task], sides: Sides, counts: fn(Wait) -> Bool) -> List<Cycle> {
  var upstream = Upstream { tasks: Set.of(starts) }
  var untried =
    waits_from(starts, sides, wait => upstream.may_have(wait.needs, sides) and counts(wait))
  var cycles = List<Cycle>()
  for task in untried.keys() { follow(task, edit untried, edit cycles) }
  cycles
}

// The tasks that lead to where a search started. They're found in step with it, so that a search
// from near the end of a long chain doesn't have to follow all of that.
type Upstream { tasks: Set<Task>, next: Size = 0, is_given_up: Bool = false }

fn Upstream.may_have(edit self, task: Task, sides: Sides) -> Bool {
  if @is_given_up { return true }
  if @next >= @tasks.size { return @tasks.has(task) }

  if waiters_of(sides, @tasks.key_at(@next)) is some(waiters) {
    @tasks.extend(waiters)
  } else {
    @is_given_up = true
  }

  @next += 1
  true
}

// Goes depth first until a task has no wait that's untried.
fn follow(first: Task, edit untried: Map<Task, List<Wait>>, edit cycles: List<Cycle>) {
  var task = first, chain = Chain()
  loop {
    wait = untried.get_or_insert(task, []).pop() else {
      task = (chain.pop() else return).task
      continue
    }

    chain.push(wait)
    from = chain.find(wait.needs) else {
      task = wait.needs
      continue
    }

    // The waits after the last obstacle may be on other cycles too, so they're put back.
    waits = copy chain.waits[from..]
    loop {
      last = chain.pop() else panic("every cycle of waits has an obstacle")
      task = last.task
      if last.obstacle is some(obstacle) {
        cycles.push(Cycle { waits, holder: holder_of(obstacle) })
        break
      }

      untried.get_or_insert(task, []).push(last)
    }
  }
}
