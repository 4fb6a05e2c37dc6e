// Keeps track of the cycles from one ask to the next: those that have been found, and where a
// search might find more. Like an agenda, it's for one goal.

import /core/trees/item { Id }
import /core/trees/operation { Operation }
import /core/waits/needs { still_holds, task_that_clears }
import /core/waits/sides { Sides, is_same_type }
import /core/waits/task { Task }
import /core/waits/ways_out { holder_of, holds_up_a_task, obstacle_cleared_by, way_out }
import ./cycles { Cycle, cycle_is_real, find_cycles }
import ./parked { Parked }
import ./scene { Scene }
import ./suspects { Suspects }
import ./turn { Turn }
import ./upstream { Upstream }

pub type CycleWatch {
  // The cycles that have been found and not yet broken, each under an item that's in the way on it.
  found: Map<Id, Cycle> = Map(),
  suspects: Suspects = Suspects(),
  // The tasks that a search didn't go on to, since the job on an item might end the wait for them.
  suspects_once_reported: Map<Id, List<Task>> = Map(),
  // Whether the remote has had a file with the id of a folder in the goal, or the reverse. If so, a
  // search can't always tell what leads back to its start, and has to go further.
  has_reused_id: Bool,
}

// `changed` has each item of the goal that the remote lacks, or has in another form.
pub fn CycleWatch.new(changed: [Id], sides: Sides) -> CycleWatch {
  CycleWatch { has_reused_id: changed.any(id => sides.is_doomed(id)) }
}

// Has the next search start from a task too.
pub fn CycleWatch.suspect(edit self, task: Task) { @suspects.add(task) }

// Says whether a file's delete is a way out of the cycle that's kept under an item.
pub fn CycleWatch.has_delete_under(self, holder: Id) -> Bool {
  @found.get(holder) is some(cycle) and cycle.has_delete
}

// Notes that the job on an item has ended.
pub fn CycleWatch.note_report(edit self, id: Id) {
  for task in @suspects_once_reported.swap_remove(id) else [] { @suspects.add(task) }
}

// Notes that an operation is no longer set aside. If it's a way out, a cycle may have been left for
// its retry. That can't be so if its item is in nobody's way, which makes it only a bystander.
pub fn CycleWatch.note_retry(edit self, operation: Operation, sides: Sides) {
  obstacle = obstacle_cleared_by(operation, sides) else return
  task = task_that_clears(sides, operation.item_id())
  if holds_up_a_task(obstacle, sides) { @suspects.add(task) } else { @suspects.add_bystander(task) }
}

// Notes an operation that the remote has done. A create from before an edit can reuse an id.
pub fn CycleWatch.note_change(edit self, operation: Operation, sides: Sides) {
  if operation is :create(id, made) and sides.goal.items.get(id) is some(here) {
    if not is_same_type(made, here) { @has_reused_id = true }
  }
}

// A new cycle: the item that it's kept under, and whether a file's delete is a way out of it.
pub data Finding { holder: Id, has_delete: Bool }

// Searches from all the suspects, and keeps the cycles that it finds.
pub fn CycleWatch.search(edit self, scene: Scene) -> List<Finding> {
  // Bystanders only join a search that will find something.
  suspects = replace(edit @suspects, Suspects())
  if suspects.has_bystander() and @new_cycles(suspects.leads(), scene).is_empty() { return [] }

  var findings = List<Finding>()
  for cycle in @new_cycles(suspects.all(), scene) {
    findings.push(Finding { holder: cycle.holder, has_delete: cycle.has_delete })
    @found[cycle.holder] = cycle
  }

  findings
}

// Leaves out each cycle that's known already, or that needs no way out for now.
fn CycleWatch.new_cycles(edit self, starts: [Task], scene: Scene) -> List<Cycle> {
  var upstream = Upstream(starts, @has_reused_id)
  find_cycles(starts, scene.sides, wait => {
    if not upstream.may_have(wait.needs, scene) { return false }
    if scene.find_job_ending(wait) is some(other) {
      @suspects_once_reported.get_or_insert(other, []).push(wait.needs)
      return false
    }

    is_known = wait.obstacle is some(obstacle) and @found.has(holder_of(obstacle))
    not is_known and not scene.has_failed_to_end(wait)
  })
}

// Returns a way out of the cycle that's kept under an item, if that still needs one. If none can
// start now, it keeps the cycle, and parks the item for each job that clashes with one.
pub fn CycleWatch.try_to_break(
  edit self,
  holder: Id,
  scene: Scene,
  turn: Turn,
  edit parked: Parked,
) -> Operation? {
  claim if result is some(operation) { scene.admits(operation) and turn.allows(operation) }

  if turn == :deletes and not @has_delete_under(holder) { return none }

  sides = scene.sides
  cycle = try @found.swap_remove(holder)
  is_unbroken = cycle.waits.all(wait => {
    still_holds(sides, wait)
      and scene.find_job_ending(wait) is none
      and not scene.has_failed_to_end(wait)
  })

  // The item may be in the way on other cycles, which this one stood for.
  if not is_unbroken {
    @suspects.add(task_that_clears(sides, holder))
    return none
  }

  proof cycle_is_real(cycle, sides)
  var clashes = List<Id>()
  for wait in reverse cycle.waits {
    operation = way_out(wait, sides) else continue
    if not turn.allows(operation) { continue }
    if scene.find_clash(operation) is some(other) {
      clashes.push(other)
      continue
    }

    if operation.item_id() != holder { @suspects.add(task_that_clears(sides, holder)) }
    return operation
  }

  for other in clashes { parked.until_report(holder, other) }
  @found[holder] = cycle
  none
}
