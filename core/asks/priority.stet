// Whether deletes go last or first, and what's held back meanwhile. This is all that an agenda
// keeps differently when the remote is short of room.

import /core/trees/item { Id }
import /core/waits/needs { is_id_holder }
import ./queue { Queue }
import ./scene { Scene }

pub type Priority = deletes_last(DeletesLast) | deletes_first(DeletesFirst)

// While there's room, a delete that frees no name or id is held until all other work is finished.
pub type DeletesLast {
  // The items that need or have an operation other than a delete, and perhaps some that are queued.
  unfinished: Set<Id>,
  held_deletes: List<Id> = [],
}

// While room is short, each file is held until the deletes have made all the room that they can.
pub type DeletesFirst {
  // The items that have a delete to come, and perhaps some that are queued.
  to_be_deleted: Set<Id>,
  held_files: Queue = Queue(),
  // Each item that's queued gets an earlier look from here, just for a delete.
  delete_candidates: Queue = Queue(),
  // The files whose delete could be the way out of a cycle.
  id_holders: Set<Id> = Set(),
}

// `changed` has each item of the goal that the remote lacks, or has in another form.
pub fn Priority.with_room(changed: [Id], scene: Scene) -> Priority {
  claim not result.is_short_of_room()

  var unfinished = Set.of(changed)
  for job in scene.under_way.jobs() {
    if job.operation is not :delete(_) { unfinished.add(job.operation.item_id()) }
  }

  :deletes_last(DeletesLast { unfinished })
}

// `doomed` has each item that needs a delete of its own.
pub fn Priority.short_of_room(doomed: [Id], scene: Scene) -> Priority {
  claim result.is_short_of_room()
  claim every id in doomed { result.awaits(id) }
  claim every job in scene.under_way.jobs() {
    if job.operation is :delete(id) { result.awaits(id) }
  }

  var to_be_deleted = Set.of(doomed)
  jobs = scene.under_way.jobs()
  for at, job in jobs {
    invariant every earlier in jobs[..at] {
      if earlier.operation is :delete(id) { to_be_deleted.has(id) }
    }

    if job.operation is :delete(id) { to_be_deleted.add(id) }
  }

  :deletes_first(DeletesFirst { to_be_deleted })
}

pub fn Priority.is_short_of_room(self) -> Bool { self is :deletes_first(_) }

// Says whether what's held is waiting for an item.
pub fn Priority.awaits(self, id: Id) -> Bool {
  match self {
    :deletes_last(last) => last.unfinished.has(id)
    :deletes_first(first) => first.to_be_deleted.has(id)
  }
}

// Says whether the order is the same as it was earlier, and all that was awaited then still is.
pub spec fn Priority.still_awaits(self, before: Priority) -> Bool {
  @is_short_of_room() == before.is_short_of_room() and every id: Id {
    if before.awaits(id) { @awaits(id) }
  }
}

// Says whether files are waiting for an item's delete.
pub fn Priority.awaits_delete(self, id: Id) -> Bool { @is_short_of_room() and @awaits(id) }

// Says whether what's held still has anything to wait for.
pub fn Priority.is_holding(self) -> Bool {
  match self {
    :deletes_last(last) => not last.unfinished.is_empty()
    :deletes_first(first) => not first.to_be_deleted.is_empty()
  }
}

// Says whether a delete that frees no name or id has to be held for now.
pub fn Priority.holds_deletes(self) -> Bool { not @is_short_of_room() and @is_holding() }

pub fn Priority.hold_delete(edit self, id: Id) {
  if edit self is :deletes_last(last) { last.held_deletes.push(id) }
}

pub fn Priority.hold_file(edit self, id: Id) {
  if edit self is :deletes_first(first) { first.held_files.push_back(id) }
}

// Removes and returns an item that was held, once it has nothing to wait for.
pub fn Priority.release(edit self) -> Id? {
  if @is_holding() { return none }
  match edit self {
    :deletes_last(last) => last.held_deletes.pop()
    :deletes_first(first) => first.held_files.pop_front()
  }
}

pub spec fn Priority.count_held(self) -> Int {
  match self {
    :deletes_last(last) => last.held_deletes.size
    :deletes_first(first) => first.held_files.size()
  }
}

// Notes that the remote has changed an item. It's awaited until a look finds what it now needs.
pub fn Priority.note_change(edit self, id: Id) {
  match edit self {
    :deletes_last(last) => _ = last.unfinished.add(id)
    :deletes_first(first) => _ = first.to_be_deleted.add(id)
  }
}

// Notes that an item may have a delete to come, so that any files wait for it.
pub fn Priority.expect_delete(edit self, id: Id) {
  if edit self is :deletes_first(first) { first.to_be_deleted.add(id) }
}

// Notes a look at an item, and stops waiting for it if there's no more reason to.
pub fn Priority.note_look(edit self, id: Id, scene: Scene, has_delete_on_cycle: Bool) {
  claim @is_short_of_room() == (old self).is_short_of_room()
  claim every other: Id {
    if (old self).awaits_delete(other) and (other != id or scene.has_delete_to_come(id)) {
      @awaits(other)
    }
  }

  match edit self {
    :deletes_last(last) => if needs_at_most_a_delete(id, scene) { last.unfinished.swap_remove(id) }
    :deletes_first(first) => {
      if is_id_holder(scene.sides, id) {
        first.id_holders.add(id)
      } else {
        first.id_holders.swap_remove(id)
      }

      if not (has_delete_on_cycle or scene.has_delete_to_come(id)) {
        first.to_be_deleted.swap_remove(id)
      }
    }
  }
}

fn needs_at_most_a_delete(id: Id, scene: Scene) -> Bool {
  sides = scene.sides
  is_there = not sides.goal.items.has(id) or sides.goal.items.get(id) == sides.remote.items.get(id)
  is_there and scene.under_way.operation_on(id) is none | some(:delete(_))
}

// Says whether a search for cycles might find a delete that has to go first.
pub fn Priority.has_id_holder(self) -> Bool {
  self is :deletes_first(first) and not first.id_holders.is_empty()
}

// Notes that an item has been queued for a look, at the front.
pub fn Priority.note_queued_soon(edit self, id: Id) {
  if edit self is :deletes_first(first) { first.delete_candidates.push_front(id) }
}

pub fn Priority.note_queued_later(edit self, id: Id) {
  if edit self is :deletes_first(first) { first.delete_candidates.push_back(id) }
}

// Removes and returns an item that may have a delete which has to go first.
pub fn Priority.take_delete_candidate(edit self) -> Id? {
  if edit self is :deletes_first(first) { first.delete_candidates.pop_front() } else { none }
}

pub spec fn Priority.count_delete_candidates(self) -> Int {
  if self is :deletes_first(first) { first.delete_candidates.size() } else { 0 }
}
