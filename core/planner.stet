// Finds the operations that turn the confirmed tree into the current one, and an order for them.
//
// Each item that differs gets one task. The tasks are run on a copy of the remote, and one that
// can't run yet waits for the task that's in its way. When the waits form a cycle, one item steps
// aside under a temporary name.

import ./chain { Chain, Obstacle, Wait }
import ./gap { Task }
import ./tree { Id, Item, Operation, Tree }

type Planner {
  goal: read Tree,
  // The remote as it will be after `operations`.
  remote: Tree,
  operations: List<Operation> = [],
  // For each folder that's to be deleted, the items that may still have to be moved out first.
  to_rescue: Map<Id, List<Id>> = Map(),
}

// Deletes come last unless they free a name or an id. So if the run is cut short, the remote has
// seldom lost an old file without having gained the new one.
pub fn propose(confirmed: Tree, current: Tree) -> List<Operation> {
  var planner = Planner { goal: current, remote: confirmed }
  stale = differing_ids(confirmed, current)

  // Work from the top down. A folder that moves early into one that has yet to move can trap it.
  var changed = differing_ids(current, confirmed)
  changed.sort_by_int(id => current.depth(id))

  for id in stale { planner.note_if_stranded(id) }
  for id in changed { planner.finish(:place(id)) }
  for id in changed { planner.upload_if_edited(id) }
  for id in stale {
    if planner.is_doomed(id) { planner.finish(planner.task_that_removes(id)) }
  }

  planner.operations
}

// The ids are sorted, so that the list depends on the two trees and not on the order of the edits.
fn differing_ids(tree: Tree, other: Tree) -> List<Id> {
  tree.items.filter_map((id, item) => if other.items.get(id) == item { none } else { id }).sorted()
}

// A disk may give a deleted file's id to a new folder, or the reverse. No operation does that.
fn is_same_type(a: Item, b: Item) -> Bool { (a.kind is :folder) == (b.kind is :folder) }

// Says whether the remote has an item that's to stay, though perhaps not where it is.
fn Planner.is_kept(self, id: Id) -> Bool {
  @remote.items.get(id) is some(there)
    and @goal.items.get(id) is some(here)
    and is_same_type(there, here)
}

fn Planner.is_doomed(self, id: Id) -> Bool { @remote.items.has(id) and not @is_kept(id) }

// A doomed item goes with the highest doomed folder that it's in, so that one delete does for all.
fn Planner.doomed_top(self, id: Id) -> Id {
  var top = id
  while @is_doomed(@remote.items[top].parent) { top = @remote.items[top].parent }
  top
}

fn Planner.task_that_removes(self, id: Id) -> Task { :remove(@doomed_top(id)) }

fn Planner.note_if_stranded(edit self, id: Id) {
  parent = @remote.items[id].parent
  if @is_kept(id) and @is_doomed(parent) {
    @to_rescue.get_or_insert(@doomed_top(parent), []).push(id)
  }
}

fn Planner.is_placed(self, id: Id) -> Bool {
  here = @goal.items[id]
  @remote.find(here.parent, here.name) == id and @is_kept(id)
}

// Runs a task, after all that it waits for.
fn Planner.finish(edit self, first: Task) {
  if first is :place(id) and @is_placed(id) { return }

  var task = first, chain = Chain()
  loop {
    wait = @find_wait(task) else {
      @run(task)
      task = (chain.pop() else return).task
      continue
    }

    chain.push(wait)
    if not chain.has(wait.needs) {
      task = wait.needs
    } else if chain.traps.all(trap => @is_still_trapped(trap)) {
      task = @break_cycle(edit chain)
    } else {
      // A wait has ended, so this may not be a cycle at all. Find the waits again.
      task = first
      chain = Chain()
    }
  }
}

fn Planner.is_still_trapped(self, wait: Wait) -> Bool {
  wait.task is :place(id)
    and wait.needs is :place(between)
    and @remote.is_within(@goal.items[id].parent, between)
    and @remote.is_within(between, id)
}

// Clears the last obstacle on the cycle that a chain ends with, and returns the task that it held
// up. Every cycle has one: a removal is only waited for as an obstacle, and otherwise an item only
// waits for a folder that's above it in the goal.
fn Planner.break_cycle(edit self, edit chain: Chain) -> Task {
  loop {
    wait = chain.pop() else panic("every cycle of waits has an obstacle")
    match wait.obstacle else continue {
      :name_holder(id) => @step_aside(id)
      :id_holder(id) => @perform(:delete(id))
    }

    return wait.task
  }
}

fn Planner.find_wait(edit self, task: Task) -> Wait? {
  match task {
    :place(id) => @wait_to_place(id)
    :remove(id) => Wait { task, needs: :place(try @next_to_rescue(id)) }
  }
}

// The name is looked at last, so that an item only steps aside for one that's ready to take over.
fn Planner.wait_to_place(self, id: Id) -> Wait? {
  task = Task.place(id)
  here = @goal.items[id]
  if not @remote.has_folder(here.parent) { return Wait { task, needs: :place(here.parent) } }
  if @is_doomed(id) {
    // Only a file can be deleted early, since a folder may still have items to rescue. But then the
    // new item is a file, so nothing waits for it and it isn't on a cycle.
    obstacle = if @remote.has_folder(id) { none } else { Obstacle.id_holder(id) }
    return Wait { task, needs: @task_that_removes(id), obstacle }
  }

  if @remote.has_folder(id) and @remote.is_within(here.parent, id) {
    return Wait { task, needs: :place(@nearest_to_move(here.parent)), is_trapped: true }
  }

  holder = try @remote.find(here.parent, here.name)
  needs = if @is_doomed(holder) { Task.remove(holder) } else { Task.place(holder) }
  Wait { task, needs, obstacle: :name_holder(holder) }
}

// Returns the first folder, from this one upward, that belongs in a different parent.
fn Planner.nearest_to_move(self, folder: Id) -> Id {
  var at = folder
  while @remote.items[at].parent == @goal.items[at].parent { at = @remote.items[at].parent }
  at
}

fn Planner.next_to_rescue(edit self, folder: Id) -> Id? {
  loop {
    id = try (try @to_rescue.get(folder)).last()
    if not @is_placed(id) { return id }
    _ = @to_rescue[folder].pop()
  }
}

fn Planner.run(edit self, task: Task) {
  match task {
    :place(id) => {
      here = @goal.items[id]
      @perform(if @is_kept(id) { :move(id, here.parent, here.name) } else { :create(id, here) })
    }
    :remove(id) => @perform(:delete(id))
  }
}

// The name is free in the goal too, so the item is never in the way again, even in a later list.
fn Planner.step_aside(edit self, id: Id) {
  parent = @remote.items[id].parent
  var name = ".pending-{id}", attempt = 1
  while @remote.find(parent, name) is not none or @goal.find(parent, name) is not none {
    attempt += 1
    name = ".pending-{id}-{attempt}"
  }

  @perform(:move(id, parent, name))
}

fn Planner.upload_if_edited(edit self, id: Id) {
  kind = @goal.items[id].kind
  if kind is :file(digest) and @remote.items[id].kind != kind { @perform(:upload(id, digest)) }
}

fn Planner.perform(edit self, take operation: Operation) {
  @remote.apply(operation) catch refusal { panic("a planned operation doesn't fit: {refusal}") }
  @operations.push(operation)
}
