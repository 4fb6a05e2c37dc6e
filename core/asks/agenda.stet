// Finds the next operation that can be handed out, without going through the whole folder again.
//
// Each item that differs is either queued for a look, or is parked until something happens that
// could let it go on. A look starts afresh from the two trees, so one too many does no harm. An
// agenda is for one goal, and has to be told of each change to the remote and of each report.

import /core/trees/differences { Differences }
import /core/trees/item { Id }
import /core/trees/operation { Operation }
import /core/waits/needs {
  first_wait_to_place, is_doomed_top, is_in_way, items_that_could_end, placing, uploading,
  waits_to_place,
}
import /core/waits/sides { Sides }
import /core/waits/ways_out { obstacle_cleared_by }
import ./cycle_watch { CycleWatch }
import ./leftovers { Leftovers }
import ./parked { Parked }
import ./priority { Priority }
import ./queue { Queue }
import ./scene { Scene, is_delete_to_come }
import ./set_aside { SetAside }
import ./turn { Turn }
import ./under_way { UnderWay }

pub type Agenda {
  to_look_at: Queue = Queue(),
  parked: Parked = Parked(),
  pub readonly priority: Priority,
  cycles: CycleWatch,
  pub readonly leftovers: Leftovers = Leftovers(),
}
  claim every method {
    @priority.is_short_of_room() == (old @priority).is_short_of_room()
  }

// Says whether, if room is short, files are held up for each delete that's to come.
pub spec fn Agenda.awaits_deletes(
  self,
  sides: Sides,
  under_way: UnderWay,
  set_aside: SetAside,
) -> Bool {
  not @priority.is_short_of_room() or every id: Id {
    if is_delete_to_come(id, sides, under_way, set_aside) { @priority.awaits(id) }
  }
}

pub spec fn Agenda.is_true_of(self, scene: Scene) -> Bool {
  @leftovers.is_true_of(scene.sides)
    and @awaits_deletes(scene.sides, scene.under_way, scene.set_aside)
}

// Says whether an operation may be handed out. A delete has to hold up files from then on.
pub spec fn Agenda.admits(self, operation: Operation, scene: Scene) -> Bool {
  scene.admits(operation)
    and (not @priority.is_short_of_room()
      or if operation is :delete(id) {
        @priority.awaits(id)
      } else {
        not operation.takes_room() or scene.has_made_room()
      })
}

pub fn Agenda.new(scene: Scene, differences: Differences, is_short_of_room: Bool) -> Agenda {
  proved require differences.is_true_of(scene.sides.remote, scene.sides.goal)
  claim result.is_true_of(scene) and result.priority.is_short_of_room() == is_short_of_room

  sides = scene.sides
  var ids = differences.within(sides.goal)
  doomed = differences.within(sides.remote).filter(id => is_doomed_top(sides, id))
  priority = if is_short_of_room {
    Priority.short_of_room(doomed, scene)
  } else {
    Priority.with_room(ids, scene)
  }

  var agenda = Agenda { priority, cycles: CycleWatch(ids, sides) }
  ids.append(doomed)

  // A folder's move holds up all that's in it. So the deepest go first, after the files, or an item
  // would be parked again for each folder above it.
  ids.sort_by_int(id => if sides.remote.has_folder(id) {
    -sides.remote.depth(id)
  } else {
    Int.min_value()
  })

  for id in ids {
    invariant agenda.is_true_of(scene) and agenda.priority.is_short_of_room() == is_short_of_room

    if agenda.look_at(id, scene, :anything) is not none { agenda.look_later(id) }
    if waits_to_place(sides, id).any(wait => wait.obstacle is not none) {
      agenda.cycles.suspect(:place(id))
    }
  }

  agenda.look_for_cycles(scene)
  agenda
}

// Returns an operation that's needed and can start now, or none if all that's left must wait.
pub fn Agenda.next(edit self, scene: Scene) -> Operation? {
  proved require @is_true_of(scene)
  claim @is_true_of(scene)
  claim if result is some(operation) { @admits(operation, scene) }

  if @priority.is_short_of_room() { @next_while_short(scene) } else { @next_with_room(scene) }
}

fn Agenda.next_with_room(edit self, scene: Scene) -> Operation? {
  proved require @is_true_of(scene) and not @priority.is_short_of_room()
  claim @is_true_of(scene)
  claim if result is some(operation) { @admits(operation, scene) }

  if (@next_queued(scene, :anything) else @next_held(scene)) is some(operation) { return operation }

  // A search may follow a long chain, so it's put off until one can do for many suspects.
  @look_for_cycles(scene)
  @next_queued(scene, :anything) else @next_held(scene)
}

fn Agenda.next_while_short(edit self, scene: Scene) -> Operation? {
  proved require @is_true_of(scene)
  claim @is_true_of(scene)
  claim if result is some(operation) { @admits(operation, scene) }

  if @next_delete(scene) is some(operation) { return operation }

  // If a search might find a delete, it can't be put off. Otherwise files go ahead of the moves, or
  // they'd be parked again for each move of a folder above them.
  if @priority.has_id_holder() {
    @look_for_cycles(scene)
    if @next_delete(scene) is some(operation) { return operation }
  } else if @next_held(scene) is some(operation) {
    return operation
  }

  if @next_queued(scene, :no_files) is some(operation) { return operation }
  @look_for_cycles(scene)
  @next_delete(scene) else @next_queued(scene, :no_files) else @next_held(scene)
}

// Returns a delete that has to go first, and can start now.
fn Agenda.next_delete(edit self, scene: Scene) -> Operation? {
  proved require @is_true_of(scene)
  claim @is_true_of(scene)
  claim if result is some(operation) { @admits(operation, scene) }

  while @priority.take_delete_candidate() is some(id) {
    decreases @priority.count_delete_candidates()

    if @look_at(id, scene, :deletes) is some(operation) { return operation }
  }

  none
}

fn Agenda.next_queued(edit self, scene: Scene, turn: Turn) -> Operation? {
  proved require @is_true_of(scene) and (turn == :no_files or not @priority.is_short_of_room())
  claim @is_true_of(scene)
  claim if result is some(operation) { @admits(operation, scene) }

  while @to_look_at.pop_front() is some(id) {
    decreases @to_look_at.size()

    if @look_at(id, scene, turn) is some(operation) { return operation }
  }

  none
}

// Returns an operation that was held back, once all that goes ahead of it is out of the way.
fn Agenda.next_held(edit self, scene: Scene) -> Operation? {
  proved require @is_true_of(scene)
  claim @is_true_of(scene)
  claim if result is some(operation) { @admits(operation, scene) }

  while @priority.release() is some(id) {
    decreases @priority.count_held()

    if @look_at(id, scene, :anything) is some(operation) { return operation }
  }

  none
}

// Notes that the job on an item has ended.
pub fn Agenda.note_report(edit self, id: Id) {
  claim @priority.still_awaits(old @priority)

  @cycles.note_report(id)
  for waiter in @parked.release_for_report(id) {
    invariant @priority.still_awaits(old @priority)

    @look_later(waiter)
  }

  @look_later(id)
}

// Notes that an operation is no longer set aside.
pub fn Agenda.note_retry(edit self, operation: Operation, sides: Sides) {
  id = operation.item_id()
  @look_later(id)
  @priority.expect_delete(id)
  @cycles.note_retry(operation, sides)
}

// Notes an operation that the remote has done, while `sides` still has it as it was before.
pub fn Agenda.note_change(edit self, operation: Operation, sides: Sides) {
  claim if (old @leftovers).is_true_of(sides) { @leftovers.is_true_of(sides) }
  claim @leftovers.is_clear_of(operation, sides)
  claim @priority.still_awaits(old @priority) and @priority.awaits(operation.item_id())

  id = operation.item_id()
  @cycles.note_change(operation, sides)
  @leftovers.note_change(operation, sides)
  for parent in [sides.remote.items.get(id)?.parent, operation.destination()?.parent] {
    invariant @priority.still_awaits(old @priority)

    if parent is some(folder) and sides.is_doomed(folder) { @look_soon(sides.doomed_top(folder)) }
  }

  // What's in a doomed folder has its waits changed by that folder's move, too.
  may_add_waits = operation is not :upload(_, _) and obstacle_cleared_by(operation, sides) is none
  affected = sides.remote.walk(id, each => operation is :delete(_) or sides.is_doomed(each))
  for changed in affected {
    invariant @priority.still_awaits(old @priority) and (_rest.has(id) or @priority.awaits(id))

    @wake_for_change(changed)
    if changed == id or sides.goal.items.has(changed) {
      @priority.note_change(changed)
      @look_later(changed)
      if may_add_waits { @cycles.suspect(:place(changed)) }
    } else if @priority.awaits_delete(changed) {
      // A delete can take along an item that was to have a delete of its own.
      @look_later(changed)
    }
  }
}

// What a change has freed goes first, so that what's been started gets finished.
fn Agenda.wake_for_change(edit self, changed: Id) {
  claim @priority.still_awaits(old @priority)

  for waiter in reverse @parked.release_for_change(changed) { @look_soon(waiter) }
}

fn Agenda.look_soon(edit self, id: Id) {
  @to_look_at.push_front(id)
  @priority.note_queued_soon(id)
}

fn Agenda.look_later(edit self, id: Id) {
  @to_look_at.push_back(id)
  @priority.note_queued_later(id)
}

// Returns an operation on an item that can start now. It parks the item for each that can't.
fn Agenda.look_at(edit self, id: Id, scene: Scene, turn: Turn) -> Operation? {
  proved require @is_true_of(scene)
  claim @is_true_of(scene)
  claim if result is some(operation) { scene.admits(operation) and turn.allows(operation) }
  claim if @priority.is_short_of_room() and result is some(:delete(top)) { @priority.awaits(top) }

  // `next_queued`, `next_delete` and `next_held` each take items from a line until a look finds an
  // operation. They're proved to end because a look puts nothing back in the line that it's from.
  claim if result is none { @to_look_at.size() == (old @to_look_at).size() }
  claim if result is none {
    @priority.count_delete_candidates() == (old @priority).count_delete_candidates()
  }

  claim if turn == :anything and not (old @priority).is_holding() {
    @priority.count_held() == (old @priority).count_held()
  }

  breaking = @cycles.try_to_break(id, scene, turn, edit @parked)
  @priority.note_look(id, scene, @cycles.has_delete_under(id))
  if breaking is some(operation) {
    if operation.item_id() != id { @look_later(id) }
    if operation is :delete(file) { @priority.expect_delete(file) }
    return operation
  }

  @try_own_operation(id, scene, turn)
}

// Returns an operation that an item needs for its own sake, and not to break a cycle.
fn Agenda.try_own_operation(edit self, id: Id, scene: Scene, turn: Turn) -> Operation? {
  proved require @leftovers.is_true_of(scene.sides)
  claim @leftovers.is_true_of(scene.sides) and @priority.still_awaits(old @priority)
  claim if result is some(operation) { scene.admits(operation) and turn.allows(operation) }
  claim if result is some(:delete(top)) { top == id and scene.has_delete_to_come(id) }

  // `look_at` needs these for its claims about the lines.
  claim @priority.count_delete_candidates() == (old @priority).count_delete_candidates()
  claim if turn == :anything and not (old @priority).is_holding() {
    identical(@priority, old @priority)
  }

  // The job's report will bring the item back.
  if scene.under_way.operation_on(id) is not none { return none }
  if is_doomed_top(scene.sides, id) { return @try_to_delete(id, scene) }

  // Even a look for deletes goes this far, since it may notice a wait that closes a cycle.
  if @try_to_place(id, scene, turn) is some(operation) { return operation }

  upload = try uploading(scene.sides, id)
  if @may_start(upload, scene, turn) { upload } else { none }
}

fn Agenda.try_to_place(edit self, id: Id, scene: Scene, turn: Turn) -> Operation? {
  claim @priority.still_awaits(old @priority) and result is not some(:delete(_))
  claim if result is some(operation) { scene.admits(operation) and turn.allows(operation) }

  operation = try placing(scene.sides, id)

  // This clash is the quickest thing to test, and a folder may meet it once for each item in it.
  if scene.under_way.find_passing(id) is some(other) {
    @parked.until_report(id, other)
    return none
  }

  if first_wait_to_place(scene.sides, id) is some(wait) {
    // A trap is the only wait that a needed operation can make.
    if wait.is_trapped { @cycles.suspect(wait.task) }
    for other in items_that_could_end(scene.sides, wait) { @parked.until_change(id, other) }
    return none
  }

  if @may_start(operation, scene, turn) { operation } else { none }
}

// Each change within the folder brings it back, so it isn't parked for what's stranded there.
fn Agenda.try_to_delete(edit self, top: Id, scene: Scene) -> Operation? {
  proved require scene.sides.gap().is_doomed_top(top)
  proved require @leftovers.is_true_of(scene.sides)
  claim @leftovers.is_true_of(scene.sides) and @priority.still_awaits(old @priority)
  claim if result is some(operation) {
    operation == :delete(top) and scene.admits(operation) and not scene.set_aside.has(operation)
  }

  claim if not (old @priority).holds_deletes() { identical(@priority, old @priority) }

  sides = scene.sides
  if not @may_start(:delete(top), scene, :deletes) { return none }

  contents = @leftovers.look_in(top, sides)
  if contents == :something_to_stay { return none }
  if not @priority.holds_deletes() or contents == :a_needed_id or is_in_way(sides, top) {
    return :delete(top)
  }

  @priority.hold_delete(top)
  none
}

fn Agenda.look_for_cycles(edit self, scene: Scene) {
  claim @priority.still_awaits(old @priority)

  for cycle in @cycles.search(scene) {
    @look_later(cycle.holder)
    if cycle.has_delete { @priority.expect_delete(cycle.holder) }
  }
}

// Says whether an operation is free to start, and parks its item if it clashes or has to wait for
// room. One that's set aside comes back with its retry, and any other is still queued.
fn Agenda.may_start(edit self, operation: Operation, scene: Scene, turn: Turn) -> Bool {
  claim @priority.still_awaits(old @priority)

  if scene.set_aside.has(operation) { return false }
  if not turn.allows(operation) {
    if operation.takes_room() { @priority.hold_file(operation.item_id()) }
    return false
  }

  other = scene.find_clash(operation) else return true
  @parked.until_report(operation.item_id(), other)
  false
}
