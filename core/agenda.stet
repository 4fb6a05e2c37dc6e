// Finds the next operation that can be handed out, without going through the whole folder again.
//
// Each item that differs is either queued for a look, or is parked until something happens that
// could let it go on. A look starts afresh from the two trees, so one too many does no harm. An
// agenda is for one goal, and has to be told of each change to the remote and of each report.
//
// Deletes usually come last. While the remote is short of room they come first, and files wait.

import ./cycle_watch { CycleWatch }
import ./cycles { obstacle_cleared_by }
import ./leftovers { Leftovers }
import ./needs {
  is_doomed_top, is_id_holder, is_in_way, items_that_could_end, placing, uploading, waits_to_place,
}
import ./parked { Parked }
import ./planner { differing_ids }
import ./queue { Queue }
import ./scene { Scene, is_delete_to_come }
import ./set_aside { SetAside }
import ./sides { Sides }
import ./tree { Id, Operation }
import ./turn { Turn }
import ./under_way { UnderWay }

pub type Agenda {
  pub readonly is_short_of_room: Bool,
  queue: Queue = Queue(),
  // While room is short, each item that's queued gets an earlier look too, just for a delete.
  first: Queue = Queue(),
  parked: Parked = Parked(),
  // The items whose deletes wait until nothing is unfinished.
  last: List<Id> = [],
  // While room is short, the files that wait until nothing is unfinished.
  unsent: Queue = Queue(),
  // The items that need or have an operation other than a delete, and perhaps some that are queued.
  // While room is short, it's those with a delete to come instead.
  unfinished: Set<Id> = Set(),
  pub readonly leftovers: Leftovers = Leftovers(),
  cycles: CycleWatch,
  // While room is short, the files whose delete could be the way out of a cycle.
  id_holders: Set<Id> = Set(),
}
  claim every method { @is_short_of_room == old @is_short_of_room }

// Says whether files are held up for an item.
pub spec fn Agenda.awaits(self, id: Id) -> Bool { @unfinished.has(id) }

// Says whether, if room is short, files are held up for each delete that's to come.
pub spec fn Agenda.awaits_deletes(
  self,
  sides: Sides,
  under_way: UnderWay,
  set_aside: SetAside,
) -> Bool {
  not @is_short_of_room or every id: Id {
    if is_delete_to_come(id, sides, under_way, set_aside) { @awaits(id) }
  }
}

pub spec fn Agenda.is_true_of(self, scene: Scene) -> Bool {
  @leftovers.is_true_of(scene.sides)
    and @awaits_deletes(scene.sides, scene.under_way, scene.set_aside)
}

// Says whether an operation may be handed out. A delete has to hold up files from then on.
pub spec fn Agenda.admits(self, operation: Operation, scene: Scene) -> Bool {
  scene.admits(operation)
    and (not @is_short_of_room
      or if operation is :delete(id) {
        @awaits(id)
      } else {
        not operation.takes_room() or scene.has_made_room()
      })
}

pub fn Agenda.new(scene: Scene, is_short_of_room: Bool) -> Agenda {
  claim result.is_true_of(scene) and result.is_short_of_room == is_short_of_room

  sides = scene.sides
  var ids = differing_ids(sides.goal, sides.remote)
  var agenda = Agenda { is_short_of_room, cycles: CycleWatch(ids, sides) }
  doomed = differing_ids(sides.remote, sides.goal).filter(id => is_doomed_top(sides, id))
  agenda.unfinished.extend(if is_short_of_room { doomed[..] } else { ids[..] })
  jobs = scene.under_way.jobs()
  for at, job in jobs {
    invariant not is_short_of_room or every id: Id {
      if sides.gap().is_doomed_top(id) { agenda.awaits(id) }
    }

    invariant not is_short_of_room or every earlier in jobs[..at] {
      if earlier.operation is :delete(id) { agenda.awaits(id) }
    }

    if (job.operation is :delete(_)) == is_short_of_room {
      agenda.unfinished.add(job.operation.item_id())
    }
  }

  ids.append(doomed)

  // A folder's move holds up all that's in it. So the deepest go first, after the files, or an item
  // would be parked again for each folder above it.
  ids.sort_by_int(id => if sides.remote.has_folder(id) {
    -sides.remote.depth(id)
  } else {
    Int.min_value()
  })

  for id in ids {
    invariant agenda.is_true_of(scene) and agenda.is_short_of_room == is_short_of_room

    if agenda.look_at(id, scene, :anything) is not none { agenda.look_later(id) }
    if waits_to_place(sides, id).any(wait => wait.obstacle is not none) {
      agenda.cycles.suspect(:place(id))
    }
  }

  agenda.look_for_cycles(scene)
  agenda
}

// Returns an operation that's needed and can start now, or none if all that's left must wait.
pub fn Agenda.next(edit self, scene: Scene) -> Operation? {
  proved require @is_true_of(scene)
  claim @is_true_of(scene)
  claim if result is some(operation) { @admits(operation, scene) }

  if @is_short_of_room {
    if @next_delete(scene) is some(operation) { return operation }

    // If a search might find a delete, it can't be put off. Otherwise files go ahead of the moves,
    // or they'd be parked again for each move of a folder above them.
    if not @id_holders.is_empty() {
      @look_for_cycles(scene)
    } else if @next_file(scene) is some(operation) {
      return operation
    }
  }

  if @next_in_queue(scene) is some(operation) { return operation }

  // A search may follow a long chain, so it's put off until one can do for many suspects.
  @look_for_cycles(scene)
  @next_in_queue(scene) else @next_file(scene)
}

// Returns a delete that can start now.
fn Agenda.next_delete(edit self, scene: Scene) -> Operation? {
  proved require @is_true_of(scene)
  claim @is_true_of(scene)
  claim if result is some(operation) { @admits(operation, scene) }

  while @first.pop_front() is some(id) {
    decreases @first.size()

    if @look_at(id, scene, :deletes) is some(operation) { return operation }
  }

  none
}

// Returns a file that has waited for room. It's only called once no look could find a delete.
fn Agenda.next_file(edit self, scene: Scene) -> Operation? {
  proved require @is_true_of(scene)
  claim @is_true_of(scene)
  claim if result is some(operation) { @admits(operation, scene) }

  while @unfinished.is_empty() and @unsent.pop_front() is some(id) {
    decreases @unsent.size()

    if @look_at(id, scene, :anything) is some(operation) { return operation }
  }

  none
}

fn Agenda.next_in_queue(edit self, scene: Scene) -> Operation? {
  proved require @is_true_of(scene)
  claim @is_true_of(scene)
  claim if result is some(operation) { @admits(operation, scene) }

  if @is_short_of_room and @next_delete(scene) is some(operation) { return operation }

  turn: Turn = if @is_short_of_room { :no_files } else { :anything }
  loop {
    decreases (
      @unfinished.size,
      @queue.size() + if @unfinished.is_empty() { @last.size } else { 0 },
    )

    id = @queue.pop_front() else if @unfinished.is_empty() { try @last.pop() } else { return none }
    if @look_at(id, scene, turn) is some(operation) { return operation }
  }
}

// Notes that the job on an item has ended.
pub fn Agenda.note_report(edit self, id: Id) {
  @cycles.note_report(id)
  for waiter in @parked.release_for_report(id) { @look_later(waiter) }
  @look_later(id)
}

// Notes that an operation is no longer set aside.
pub fn Agenda.note_retry(edit self, operation: Operation, sides: Sides) {
  id = operation.item_id()
  @look_later(id)
  if @is_short_of_room { @unfinished.add(id) }
  @cycles.note_retry(operation, sides)
}

// Notes an operation that the remote has done, while `sides` still has it as it was before.
pub fn Agenda.note_change(edit self, operation: Operation, sides: Sides) {
  claim if (old @leftovers).is_true_of(sides) { @leftovers.is_true_of(sides) }
  claim @leftovers.is_clear_of(operation, sides)
  claim every each: Id {
    if (old self).awaits(each) or each == operation.item_id() { @awaits(each) }
  }

  id = operation.item_id()
  @cycles.note_change(operation, sides)
  @leftovers.note_change(operation, sides)
  for parent in [sides.remote.items.get(id)?.parent, operation.destination()?.parent] {
    if parent is some(folder) and sides.is_doomed(folder) { @look_soon(sides.doomed_top(folder)) }
  }

  // What's in a doomed folder has its waits changed by that folder's move, too.
  may_add_waits = operation is not :upload(_, _) and obstacle_cleared_by(operation, sides) is none
  for changed in sides.remote.walk(id, each => operation is :delete(_) or sides.is_doomed(each)) {
    for waiter in reverse @parked.release_for_change(changed) { @look_soon(waiter) }
    if changed == id or sides.goal.items.has(changed) {
      @unfinished.add(changed)
      @look_later(changed)
      if may_add_waits { @cycles.suspect(:place(changed)) }
    } else if @is_short_of_room and @unfinished.has(changed) {
      // A delete can take along an item that was to have a delete of its own.
      @look_later(changed)
    }
  }
}

// What a change has freed goes first, so that what's been started gets finished.
fn Agenda.look_soon(edit self, id: Id) {
  @queue.push_front(id)
  if @is_short_of_room { @first.push_front(id) }
}

fn Agenda.look_later(edit self, id: Id) {
  @queue.push_back(id)
  if @is_short_of_room { @first.push_back(id) }
}

// Returns an operation on an item that can start now. It parks the item for each that can't.
fn Agenda.look_at(edit self, id: Id, scene: Scene, turn: Turn) -> Operation? {
  proved require @is_true_of(scene)
  claim @is_true_of(scene)
  claim if result is some(operation) { scene.admits(operation) and turn.allows(operation) }
  claim if @is_short_of_room and result is some(:delete(top)) { @awaits(top) }
  claim if turn == :anything { @unsent.size() == (old @unsent).size() }
  claim if result is none { @first.size() == (old @first).size() }

  claim if result is none {
    @queue.size() == (old @queue).size() and @unfinished.size <= old @unfinished.size
  }

  claim if @unfinished.is_empty() { @last.size == old @last.size }

  sides = scene.sides
  if @is_short_of_room {
    if is_id_holder(sides, id) { @id_holders.add(id) } else { @id_holders.swap_remove(id) }
  }

  breaking = @cycles.try_to_break(id, scene, turn, edit @parked)
  if @is_finished(id, scene) { @unfinished.swap_remove(id) }
  if breaking is some(operation) {
    if operation.item_id() != id { @look_later(id) }
    if @is_short_of_room and operation is :delete(file) { @unfinished.add(file) }
    return operation
  }

  // The job's report will bring the item back.
  if scene.under_way.operation_on(id) is not none { return none }
  if is_doomed_top(sides, id) { return @try_to_delete(id, scene) }

  // Even a look for deletes goes this far, since it may notice a wait that closes a cycle.
  if @try_to_place(id, scene, turn) is some(operation) { return operation }

  upload = try uploading(sides, id)
  if @may_start(upload, scene, turn) { upload } else { none }
}

// Says whether an item no longer holds up what comes last.
fn Agenda.is_finished(self, id: Id, scene: Scene) -> Bool {
  if @is_short_of_room {
    return not (scene.has_delete_to_come(id) or @cycles.has_delete_under(id))
  }

  sides = scene.sides
  is_there = not sides.goal.items.has(id) or sides.goal.items.get(id) == sides.remote.items.get(id)
  is_there and scene.under_way.operation_on(id) is none | some(:delete(_))
}

fn Agenda.try_to_place(edit self, id: Id, scene: Scene, turn: Turn) -> Operation? {
  claim if result is some(operation) { scene.admits(operation) and turn.allows(operation) }

  operation = try placing(scene.sides, id)

  // This clash is the quickest thing to test, and a folder may meet it once for each item in it.
  if scene.under_way.find_passing(id) is some(other) {
    @parked.until_report(id, other)
    return none
  }

  if waits_to_place(scene.sides, id).first() is some(wait) {
    // A trap is the only wait that a needed operation can make.
    if wait.is_trapped { @cycles.suspect(wait.task) }
    for other in items_that_could_end(scene.sides, wait) { @parked.until_change(id, other) }
    return none
  }

  if @may_start(operation, scene, turn) { operation } else { none }
}

// Each change within the folder brings it back, so it isn't parked for what's stranded there.
fn Agenda.try_to_delete(edit self, top: Id, scene: Scene) -> Operation? {
  proved require scene.sides.gap().is_doomed_top(top)
  proved require @leftovers.is_true_of(scene.sides)
  claim @leftovers.is_true_of(scene.sides)
  claim if result is some(operation) { scene.admits(operation) }
  claim if @unfinished.is_empty() { @last.size == old @last.size }

  sides = scene.sides
  if not @may_start(:delete(top), scene, :deletes) { return none }

  contents = @leftovers.look_in(top, sides)
  if contents == :something_to_stay { return none }
  if @is_short_of_room
      or contents == :a_needed_id
      or is_in_way(sides, top)
      or @unfinished.is_empty() {
    return :delete(top)
  }

  @last.push(top)
  none
}

fn Agenda.look_for_cycles(edit self, scene: Scene) {
  claim every id: Id {
    if (old self).awaits(id) { @awaits(id) }
  }

  for cycle in @cycles.search(scene) {
    @look_later(cycle.holder)
    if @is_short_of_room and cycle.has_delete { @unfinished.add(cycle.holder) }
  }
}

// Says whether an operation is free to start, and parks its item if it clashes or has to wait for
// room. One that's set aside comes back with its retry, and any other is still queued.
fn Agenda.may_start(edit self, operation: Operation, scene: Scene, turn: Turn) -> Bool {
  if scene.set_aside.has(operation) { return false }
  if not turn.allows(operation) {
    if operation.takes_room() { @unsent.push_back(operation.item_id()) }
    return false
  }

  other = scene.find_clash(operation) else return true
  @parked.until_report(operation.item_id(), other)
  false
}
