// The tasks that are waiting, and why. Each waits for the one after it.

part chain_lemmas

import /core/for_proofs/gap { Gap, is_at, only_doomed_remain, operation_narrows }
import /core/trees/item { Id }
import /core/trees/operation { Operation }
import /core/trees/tree { file_holds_nothing, is_folder }
import ./task { Task }

// An item that holds the name or the id that a task needs, and that could give it up early.
pub type Obstacle = name_holder(Id) | id_holder(Id)

// A folder is trapped while its new parent is inside it, and waits for a folder between the two to
// move out. That's the only kind of wait that a third task can end.
pub data Wait { task: Task, needs: Task, obstacle: Obstacle? = none, is_trapped: Bool = false }

// The waits are kept in a list, since a chain of them can be as long as the folder is large.
pub type Chain {
  pub readonly waits: List<Wait>,
  positions: Map<Task, Size>,
  // Where the waits of trapped folders are, so that they can be checked without the rest.
  pub readonly traps: List<Size>,
}
  claim every at in 1..@waits.size { @waits[at - 1].needs == @waits[at].task }
  claim every at in 0..@waits.size {
    every earlier in 0..at { @waits[earlier].task != @waits[at].task }
  }
  claim every at, wait in @waits { @positions.get(wait.task) == at }
  claim every task, at in @positions { at < @waits.size and @waits[at].task == task }
  claim every index, at in @traps {
    at < @waits.size and every earlier in 0..index { @traps[earlier] < at }
  }
  claim every at, wait in @waits { wait.is_trapped == @traps.has(at) }

pub fn Chain.new() -> Chain {
  claim result.waits.is_empty()

  Chain { waits: [], positions: Map(), traps: [] }
}

// Returns where a task is in the chain, if it's waiting.
pub fn Chain.find(self, task: Task) -> Size? {
  claim if result is some(at) {
    at < @waits.size and @waits[at].task == task
  } else {
    every wait in @waits { wait.task != task }
  }

  @positions.get(task)
}

// Says whether a task is the one to take up next: the last wait needs it, and it isn't waiting.
pub spec fn Chain.leads_to(self, task: Task) -> Bool {
  (@waits.is_empty() or @waits[@waits.size - 1].needs == task)
    and every wait in @waits { wait.task != task }
}

pub fn Chain.push(edit self, wait: Wait) {
  proved require @leads_to(wait.task)
  claim @waits == old @waits + [wait]

  @positions[wait.task] = @waits.size
  if wait.is_trapped { @traps.push(@waits.size) }
  @waits.push(wait)
}

pub fn Chain.pop(edit self) -> Wait? {
  claim if result is some(wait) {
    old @waits == @waits + [wait] and @leads_to(wait.task)
  } else {
    (old @waits).is_empty() and @waits.is_empty()
  }

  wait = try @waits.pop()
  @positions.swap_remove(wait.task)
  if wait.is_trapped { _ = @traps.pop() }
  wait
}

// Drops a wait and all that come after it, and returns the task that it held up.
pub fn Chain.back_up_to(edit self, at: Size) -> Task {
  proved require at < @waits.size
  claim @waits == (old @waits)[..at] and result == (old @waits)[at].task and @leads_to(result)

  loop {
    decreases @waits.size

    wait = @pop() else panic("the chain has the wait that it backs up to")
    if @waits.size == at { return wait.task }
  }
}

// Returns where the last wait with an obstacle is, on the cycle that starts at `from`. Every cycle
// has one: a removal is only waited for as an obstacle, and otherwise an item only waits for a
// folder that's above it in the goal.
pub fn Chain.last_obstacle(self, from: ProofOnly<Size>, gap: ProofOnly<Gap>) -> Size {
  proved require @is_founded_in(gap)
  proved require from < @waits.size and @waits[from].task == @waits[@waits.size - 1].needs
  claim from <= result < @waits.size and @waits[result].obstacle is not none

  proof plain_waits_go_lower(self, gap, from)
  @waits.find_last_where(wait => wait.obstacle is not none)
    else panic("every cycle of waits has an obstacle")
}

// Says whether a wait has the reason that it gives. A trapped folder may since have been freed.
pub spec fn is_founded(wait: Wait, gap: Gap) -> Bool {
  gap.is_pending(wait.task) and gap.is_pending(wait.needs) and match (wait.task, wait.needs) {
    (:place(id), :place(first)) => if wait.obstacle is some(obstacle) {
      obstacle == :name_holder(first)
        and gap.keeps(first)
        and gap.is_in_way(first, id)
        and not wait.is_trapped
    } else {
      is_folder(gap.goal.items, first)
        and gap.goal.rank_of(first) < gap.goal.rank_of(id)
        and if wait.is_trapped {
          gap.keeps(id) and gap.changes_folder(first)
        } else {
          gap.lacks_folder(id, first)
        }
    }
    (:place(id), :remove(top)) => not wait.is_trapped
      and if wait.obstacle is some(:name_holder(holder)) {
        holder == top and gap.is_in_way(top, id)
      } else {
        gap.dooms(id)
          and gap.doomed_top(id) == top
          and if is_folder(gap.remote.items, id) {
            wait.obstacle is none
          } else {
            wait.obstacle == :id_holder(id)
          }
      }
    (:remove(top), :place(id)) =>
      wait.obstacle is none and not wait.is_trapped and gap.is_stranded(id, top)
    (:remove(_), :remove(_)) => false
  }
}

pub spec fn has_ended(wait: Wait, gap: Gap) -> Bool {
  wait.is_trapped
    and wait.task is :place(id)
    and wait.needs is :place(between)
    and not gap.is_trapped(id, between)
}

pub spec fn Chain.is_founded_in(self, gap: Gap) -> Bool {
  every wait in @waits { is_founded(wait, gap) }
}

// Says whether every wait from a position on still holds its task up.
pub spec fn Chain.holds_from(self, from: Int, gap: Gap) -> Bool {
  every at, wait in @waits { at < from or not has_ended(wait, gap) }
}

pub spec fn count_ended(waits: [Wait], gap: Gap) -> Int {
  waits.count(wait => has_ended(wait, gap))
}
