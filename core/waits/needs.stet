// What each item still needs, and what that waits for. The list and the asks both go by this.

import /core/trees/item { Id, Item }
import /core/trees/operation { Operation }
import /core/trees/tree { file_holds_nothing, is_folder }
import ./chain { Obstacle, Wait, has_ended, is_founded }
import ./sides { Sides, is_same_place, is_same_type }
import ./task { Task }

// Says whether a wait holds its task up as the remote is now.
pub spec fn is_real(wait: Wait, sides: Sides) -> Bool {
  is_founded(wait, sides.gap()) and not has_ended(wait, sides.gap())
}

// Says whether an operation mends a difference or breaks a cycle, leaving aside a delete's turn.
pub spec fn is_wanted(operation: Operation, sides: Sides) -> Bool {
  if operation is :delete(id) {
    sides.gap().may_delete(id)
  } else {
    sides.gap().calls_for(operation)
  }
}

// Returns the create or the move that puts an item where it belongs, if it isn't there.
pub fn placing(sides: Sides, id: Id) -> Operation? {
  claim (result is not none) == sides.gap().is_pending(:place(id))

  here = try sides.goal.items.get(id)
  there = sides.remote.items.get(id) else return :create(id, here)
  if not is_same_type(there, here) { return :create(id, here) }
  if is_same_place(there, here) { none } else { :move(id, here.parent, here.name) }
}

// Returns the upload that a file needs. It can go before the file's move as well as after.
pub fn uploading(sides: Sides, id: Id) -> Operation? {
  :file(digest) = (try sides.goal.items.get(id)).kind else return none
  :file(held) = (try sides.remote.items.get(id)).kind else return none
  if held == digest { none } else { :upload(id, digest) }
}

// Says whether an item is to be deleted, and won't just go with its folder.
pub fn is_doomed_top(sides: Sides, id: Id) -> Bool {
  sides.is_doomed(id) and not sides.is_doomed(sides.remote.items[id].parent)
}

// Says whether a file in a doomed folder has the id that a new folder needs.
pub fn is_id_holder(sides: Sides, id: Id) -> Bool {
  sides.goal.has_folder(id)
    and sides.remote.items.get(id) is some(there)
    and there.kind is :file(_)
    and sides.is_doomed(there.parent)
}

// Says whether an operation is one that its item needs, whether or not it has to wait.
pub fn is_needed(sides: Sides, operation: Operation) -> Bool {
  id = operation.item_id()
  match operation {
    :create(_, _) | :move(_, _, _) => placing(sides, id) == operation
    :upload(_, _) => uploading(sides, id) == operation
    :delete(_) => is_doomed_top(sides, id)
  }
}

// Returns the first thing that keeps an item from being placed. The name comes last, so that an
// item only steps aside for one that's ready to take over.
pub fn first_wait_to_place(sides: Sides, id: Id) -> Wait? {
  proved require sides.gap().is_pending(:place(id))
  claim if result is some(wait) { holds_up(wait, id, sides) } else { can_be_placed(id, sides) }

  here = sides.goal.items[id]
  wait_for_folder(sides, id, here)
    else wait_for_id(sides, id)
    else wait_to_be_let_out(sides, id, here)
    else wait_for_name(sides, id, here)
}

// Returns them all, in the same order. Work that's handed out can be held up for long by one wait,
// so a search for cycles has to see past it to the others.
pub fn waits_to_place(sides: Sides, id: Id) -> List<Wait> {
  claim every wait in result { holds_up(wait, id, sides) }
  claim if result.is_empty() and placing(sides, id) is some(operation) {
    sides.remote.allows(operation) and sides.gap().calls_for(operation)
  }

  var waits = List<Wait>()
  here = sides.goal.items.get(id) else return waits
  if sides.is_placed(id) { return waits }

  if wait_for_folder(sides, id, here) is some(wait) { waits.push(wait) }
  if wait_for_id(sides, id) is some(wait) { waits.push(wait) }
  if wait_to_be_let_out(sides, id, here) is some(wait) { waits.push(wait) }
  if wait_for_name(sides, id, here) is some(wait) { waits.push(wait) }
  waits
}

pub spec fn holds_up(wait: Wait, id: Id, sides: Sides) -> Bool {
  wait.task == :place(id) and is_real(wait, sides)
}

pub spec fn can_be_placed(id: Id, sides: Sides) -> Bool {
  sides.goal.items.get(id) is some(here)
    and not sides.gap().dooms(id)
    and sides.remote.has_room(id, here.parent, here.name)
    and not sides.remote.lies_within(here.parent, id)
}

fn wait_for_folder(sides: Sides, id: Id, here: Item) -> Wait? {
  if sides.remote.has_folder(here.parent) { return none }
  Wait { task: :place(id), needs: :place(here.parent) }
}

fn wait_for_id(sides: Sides, id: Id) -> Wait? {
  if not sides.is_doomed(id) { return none }

  // Only a file can be deleted early, since a folder may still have items to rescue. But then the
  // new item is a file, so nothing waits for it and it isn't on a cycle.
  obstacle = if sides.remote.has_folder(id) { none } else { Obstacle.id_holder(id) }
  Wait { task: :place(id), needs: sides.task_that_removes(id), obstacle }
}

fn wait_to_be_let_out(sides: Sides, id: Id, here: Item) -> Wait? {
  proved require sides.goal.items.get(id) == here
  claim if result is some(wait) {
    holds_up(wait, id, sides)
  } else {
    sides.gap().dooms(id)
      or not (is_folder(sides.remote.items, here.parent)
        and sides.remote.lies_within(here.parent, id))
  }

  remote = sides.remote
  proof if not is_folder(remote.items, id) { file_holds_nothing(remote, id, here.parent) }
  if here.kind is not :folder or not remote.has_folder(id) { return none }
  if not remote.has_folder(here.parent) or not remote.is_within(here.parent, id) { return none }

  between = sides.nearest_to_move(here.parent, proof_only(id))
  Wait { task: :place(id), needs: :place(between), is_trapped: true }
}

fn wait_for_name(sides: Sides, id: Id, here: Item) -> Wait? {
  holder = try sides.remote.find(here.parent, here.name)

  // An item that only changes the case of its name isn't in its own way.
  if holder == id { return none }
  Wait { task: :place(id), needs: task_that_clears(sides, holder), obstacle: :name_holder(holder) }
}

// Returns all that a task is waiting for. A search for cycles goes forward by these.
pub fn waits_that_hold_up(sides: Sides, task: Task) -> List<Wait> {
  claim every wait in result { wait.task == task and is_real(wait, sides) }

  match task {
    :place(id) => waits_to_place(sides, id)
    :remove(top) => wanted_within(sides, top)
      .filter(id => is_stranded(sides, id, top))
      .map(id => Wait { task, needs: :place(id) })
  }
}

// Returns the waits of other tasks for this one, and perhaps some that aren't real. A search goes
// backward by these. It leaves out those that may be many, which are for a new folder to be made or
// for a delete to free an id.
pub fn waits_that_need(sides: Sides, needs: Task) -> List<Wait> {
  :place(id) | :remove(id) = needs
  var waits = List<Wait>()
  there = sides.remote.items.get(id) else return waits
  if needs != task_that_clears(sides, id) { return waits }

  if sides.goal.find(there.parent, there.name) is some(heir) {
    waits.push(Wait { task: :place(heir), needs, obstacle: :name_holder(id) })
  }

  if not sides.is_kept(id) { return waits }
  if sides.is_doomed(there.parent) {
    waits.push(Wait { task: sides.task_that_removes(there.parent), needs })
  }

  here = sides.goal.items[id]
  if here.kind is :folder and here.parent != there.parent {
    for above in sides.remote.lineage(there.parent) {
      if sides.is_kept(above) and not sides.is_placed(above) {
        waits.push(Wait { task: :place(above), needs, is_trapped: true })
      }
    }
  }

  waits
}

// Says whether a wait that was found earlier is still there.
pub fn still_holds(sides: Sides, wait: Wait) -> Bool {
  claim if result { is_real(wait, sides) }

  match wait.task {
    :place(id) => waits_to_place(sides, id).has(wait)
    :remove(top) => wait.needs is :place(id)
      and wait == Wait { task: :remove(top), needs: :place(id) }
      and is_stranded(sides, id, top)
  }
}

// Returns the items whose create or move could end a wait. So could a delete that takes one along.
pub fn items_that_could_end(sides: Sides, wait: Wait) -> List<Id> {
  if wait.obstacle is some(:name_holder(holder)) { return [holder] }
  match (wait.task, wait.needs) {
    // Any folder between a trapped one and its new parent lets it out by leaving.
    (:place(id), _) if wait.is_trapped and sides.goal.items.get(id) is some(here) =>
      lineage_below(sides, here.parent, id)
    (:place(id), :remove(top)) | (:remove(top), :place(id)) => lineage_below(sides, id, top)
    (_, :place(id) | :remove(id)) => [id]
  }
}

// Returns an item and the folders that it's in on the remote, short of `top`.
fn lineage_below(sides: Sides, id: Id, top: Id) -> List<Id> {
  var ids = sides.remote.lineage(id)
  if ids.find(top) is some(at) { ids.truncate(at) }
  ids
}

pub fn task_that_clears(sides: Sides, id: Id) -> Task {
  if sides.is_doomed(id) { sides.task_that_removes(id) } else { :place(id) }
}

// Returns the items in a doomed folder whose ids the goal has, without looking inside one that's to
// stay. Each either has to be moved out first, or is doomed itself and has an id that's needed.
pub fn wanted_within(sides: Sides, top: Id) -> List<Id> {
  claim if sides.gap().dooms(top) and not result.any(id => sides.gap().keeps(id)) {
    every id: Id {
      not (sides.remote.lies_within(id, top) and sides.gap().keeps(id))
    }
  }

  reached = sides.remote.walk(top, id => sides.is_doomed(id))
  prove if sides.gap().dooms(top) and (every id in reached { not sides.gap().keeps(id) }) {
    every id: Id {
      if sides.remote.lies_within(id, top) { reached.has(id) }
    }
  } by {
    prove every id: Id {
      if sides.remote.lies_within(id, top) { reached.has(id) }
    } by {
      all_is_reached(sides, reached, top, id)
    }
  }

  reached.keys().filter(id => sides.goal.items.has(id))
}

proof fn all_is_reached(sides: Sides, reached: Set<Id>, top: Id, id: Id) {
  require reached.has(top),
    sides.gap().dooms(top),
    every each in reached { not sides.gap().keeps(each) }
  require every child, item in sides.remote.items {
    if reached.has(item.parent) and sides.gap().dooms(item.parent) { reached.has(child) }
  }

  claim if sides.remote.lies_within(id, top) { reached.has(id) and sides.remote.items.has(id) }
  decreases sides.remote.rank_of(id)

  if sides.remote.items.get(id) is some(item) { all_is_reached(sides, reached, top, item.parent) }
}

// Says whether an item has to be moved out before the doomed folder `top` can be deleted.
pub fn is_stranded(sides: Sides, id: Id, top: Id) -> Bool {
  claim result == sides.gap().is_stranded(id, top)

  if not sides.is_kept(id) { return false }
  parent = sides.remote.items[id].parent
  sides.is_doomed(parent) and sides.doomed_top(parent) == top
}

// Says whether an item on the remote has the name that another should have.
pub fn is_in_way(sides: Sides, id: Id) -> Bool {
  sides.remote.items.get(id) is some(there)
    and sides.goal.find(there.parent, there.name) is some(other)
    and other != id
}
