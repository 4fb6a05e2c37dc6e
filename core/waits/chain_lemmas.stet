// Why a chain can't grow forever, why each cycle has an obstacle, and which waits outlast a step.

part of chain

// No task waits twice, and there's at most one for each item of each tree.
pub proof fn chain_is_bounded(chain: Chain, gap: Gap) {
  require chain.is_founded_in(gap)
  claim chain.waits.size <= gap.goal.items.size + gap.remote.items.size

  places = gap.goal.items.keys().map(id => Task.place(id))
  removals = gap.remote.items.keys().map(id => Task.remove(id))
  prove every wait in chain.waits { (places + removals).has(wait.task) } by {
    prove gap.is_pending(wait.task)
  }

  pigeonhole(chain.waits, wait => wait.task, places + removals)
}

pub proof fn ended_count_stays(waits: [Wait], wait: Wait, gap: Gap) {
  require not has_ended(wait, gap)
  claim count_ended(waits + [wait], gap) == count_ended(waits, gap)
}

// So the planner can't keep backing up without getting anywhere.
pub proof fn ended_count_falls(waits: [Wait], at: Int, gap: Gap) {
  require 0 <= at < waits.size, has_ended(waits[at], gap)
  claim 0 <= count_ended(waits[..at], gap) < count_ended(waits, gap)
}

// An order on tasks. A wait with no obstacle is for a lower task, so those alone can't form a
// cycle.
spec fn is_lower(a: Task, b: Task, gap: Gap) -> Bool {
  tier(a, gap) < tier(b, gap) or (tier(a, gap) == tier(b, gap) and height(a, gap) < height(b, gap))
}

// Nothing waits for a file that takes the id of a folder, so that comes highest.
spec fn tier(task: Task, gap: Gap) -> Int {
  :place(id) = task else return 1
  if gap.dooms(id) and is_folder(gap.remote.items, id) { 2 } else { 0 }
}

spec fn height(task: Task, gap: Gap) -> Int {
  if task is :place(id) { gap.goal.rank_of(id) } else { 0 }
}

proof fn plain_wait_goes_lower(wait: Wait, gap: Gap) {
  require is_founded(wait, gap), wait.obstacle is none
  claim is_lower(wait.needs, wait.task, gap)
}

proof fn plain_waits_go_lower(chain: Chain, gap: Gap, from: Int) {
  require chain.is_founded_in(gap), 0 <= from < chain.waits.size
  claim is_lower(chain.waits[chain.waits.size - 1].needs, chain.waits[from].task, gap)
    or any at in from..chain.waits.size { chain.waits[at].obstacle is not none }
  decreases chain.waits.size - from

  // Each wait with no obstacle is a step down, so a run of them never comes back to its start.
  if chain.waits[from].obstacle is none { plain_wait_goes_lower(chain.waits[from], gap) }
  if from + 1 < chain.waits.size { plain_waits_go_lower(chain, gap, from + 1) }
}

// A chain whose last wait is for one of its own tasks ends in a real cycle.
pub proof fn chain_has_cycle(chain: Chain, gap: Gap, from: Int, at: Int) {
  require chain.is_founded_in(gap), chain.holds_from(from, gap), 0 <= from <= at < chain.waits.size
  require chain.waits[from].task == chain.waits[chain.waits.size - 1].needs
  claim gap.are_on_cycle(chain.waits[at].task, chain.waits[at].needs)

  ring = chain.waits[from..].map(wait => wait.task)
  prove every wait in chain.waits[from..] { gap.waits_for(wait.task, wait.needs) }

  prove gap.is_cycle(ring)
}

// Says whether an operation is the one that finishes a task.
pub spec fn completes(operation: Operation, task: Task, gap: Gap) -> Bool {
  gap.is_pending(task) and match (task, operation) {
    (:place(id), :create(made, _)) => made == id
    (:place(id), :move(moved, parent, name)) => moved == id and is_at(gap.goal, id, parent, name)
    (:remove(id), :delete(deleted)) => deleted == id
      and every other: Id { not gap.is_stranded(other, id) }
    else => false
  }
}

// Finishing a task ends only the wait for it.
pub proof fn chain_outlasts_task(
  chain: Chain,
  task: Task,
  before: Gap,
  operation: Operation,
  after: Gap,
) {
  require after.follows(before, operation), completes(operation, task, before)
  require chain.is_founded_in(before), chain.leads_to(task)
  claim every at, wait in chain.waits {
    after.is_pending(wait.task) and (at == chain.waits.size - 1 or is_founded(wait, after))
  }

  prove every at, wait in chain.waits {
    after.is_pending(wait.task) and (at == chain.waits.size - 1 or is_founded(wait, after))
  } by {
    wait_outlasts_task(wait, task, before, operation, after)
  }
}

proof fn wait_outlasts_task(wait: Wait, task: Task, before: Gap, operation: Operation, after: Gap) {
  require after.follows(before, operation), completes(operation, task, before)
  require is_founded(wait, before), wait.task != task
  claim after.is_pending(wait.task)
  claim wait.needs == task or is_founded(wait, after)

  operation_narrows(before, operation, after)
  if task is :remove(top) {
    only_doomed_remain(before, top, item_of(wait.task))
    only_doomed_remain(before, top, item_of(wait.needs))
  }

  prove after.remote.items.get(item_of(wait.task))
    == before.remote.item_after(operation, item_of(wait.task))
  prove after.remote.items.get(item_of(wait.needs))
    == before.remote.item_after(operation, item_of(wait.needs))
}

spec fn item_of(task: Task) -> Id {
  match task {
    :place(id) | :remove(id) => id
  }
}

// Says whether an operation is the one that clears a wait's obstacle.
pub spec fn clears(operation: Operation, wait: Wait, gap: Gap) -> Bool {
  match (wait.obstacle, operation) {
    (some(:name_holder(holder)), :move(id, parent, name)) =>
      id == holder and gap.may_step_aside(id, parent, name)
    (some(:id_holder(holder)), :delete(id)) => id == holder
    else => false
  }
}

// Clearing an obstacle ends only the wait that it's from, which has been taken off the chain.
pub proof fn chain_outlasts_obstacle(
  chain: Chain,
  cleared: Wait,
  before: Gap,
  operation: Operation,
  after: Gap,
) {
  require after.follows(before, operation),
    is_founded(cleared, before),
    clears(operation, cleared, before)
  require chain.is_founded_in(before), chain.leads_to(cleared.task)
  claim chain.is_founded_in(after) and after.is_pending(cleared.task)

  operation_narrows(before, operation, after)
  prove every at, wait in chain.waits { is_founded(wait, after) } by {
    next = if at + 1 < chain.waits.size { chain.waits[at + 1] } else { cleared }
    prove wait.needs == next.task and is_founded(next, before)
    wait_outlasts_obstacle(wait, cleared, before, operation, after)
  }
}

proof fn wait_outlasts_obstacle(
  wait: Wait,
  cleared: Wait,
  before: Gap,
  operation: Operation,
  after: Gap,
) {
  require after.follows(before, operation),
    is_founded(cleared, before),
    clears(operation, cleared, before)
  require is_founded(wait, before), wait.task != cleared.task
  require if wait.needs is :remove(top) { is_folder(before.remote.items, top) }
  claim is_founded(wait, after)

  operation_narrows(before, operation, after)
  if operation is :delete(file) {
    file_holds_nothing(before.remote, file, item_of(wait.task))
    file_holds_nothing(before.remote, file, item_of(wait.needs))
  }

  prove after.remote.items.get(item_of(wait.task))
    == before.remote.item_after(operation, item_of(wait.task))
  prove after.remote.items.get(item_of(wait.needs))
    == before.remote.item_after(operation, item_of(wait.needs))
}
