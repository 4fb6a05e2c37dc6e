// What may be handed out and what must be, worked out on the model from the rules in README.md and
// NOTES.md.

import /core/model { Model, is_under }
import /core/trees/item { Id, Item }
import /core/trees/operation { Operation }
import ./judge { destination, differences, is_on_cycle, is_temporary, stays, waits_for }

pub data Situation {
  // The remote, as far as reports have told of it.
  known: Model,
  goal: Map<Id, Item>,
  under_way: List<Operation>,
  failed: List<Operation>,
  is_short_of_room: Bool,
}

// Where an operation finds its item and where it leaves it, as a remote that knows only paths is
// told.
pub fn paths_of(operation: Operation, remote: Model) -> List<List<Text>> {
  var paths = List<List<Text>>()
  if remote.entry(operation.item_id()) is some(entry) { paths.push(entry.path) }
  if destination(operation) is some((parent, name)) and remote.entry(parent) is some(folder) {
    paths.push(folder.path + [name])
  }

  paths
}

fn Situation.clash(self, a: Operation, b: Operation) -> Bool {
  is_same_place = destination(a) is some((here, name))
    and destination(b) is some((there, other))
    and here == there
    and @known.is_same_name(name, other)
  a.item_id() == b.item_id() or is_same_place or @cuts_path(a, b) or @cuts_path(b, a)
}

fn Situation.cuts_path(self, operation: Operation, other: Operation) -> Bool {
  operation is :move(id, _, _) | :delete(id)
    and @known.entry(id) is some(folder)
    and paths_of(other, @known).any(path => is_under(path[..path.size - 1], folder.path))
}

fn Situation.needed(self) -> List<Operation> { differences(@known.items(), @goal) }

fn Situation.must_wait(self, operation: Operation) -> Bool {
  var after = copy @known
  if not after.apply(operation) or @failed.has(operation) { return true }
  if @under_way.any(other => @clash(operation, other)) { return true }
  if @is_short_of_room and sends_file(operation) { return @has_delete_to_come() }
  :delete(top) = operation else return false

  items = @known.items()
  if @goal.any((id, _) => stays(id, items, @goal) and @known.is_within(id, top)) { return true }
  if @is_short_of_room { return false }

  needed = @needed()
  not needed.any(other => waits_for(other, operation, @known))
    and not (needed + @under_way).all(other => other is :delete(_))
}

pub fn sends_file(operation: Operation) -> Bool {
  match operation {
    :create(_, item) => item.kind != :folder
    :upload(_, _) => true
    :move(_, _, _) | :delete(_) => false
  }
}

fn Situation.has_delete_to_come(self) -> Bool {
  (@under_way + @needed().filter(each => not @failed.has(each))).any(each => each is :delete(_))
}

// Says whether there's a cycle that none of `jobs` touches, and that only a file's delete can
// break.
fn Situation.needs_early_delete(self, jobs: [Operation]) -> Bool {
  idle = @needed().filter(operation => not jobs.any(job => @clash(operation, job)))
  items = @known.items()
  idle.any(
    operation => operation is :delete(_) and waits_for_itself(operation, idle, (a, b) => {
      is_for_name =
        destination(a) is some((parent, name)) and @known.holder(parent, name) == b.item_id()
      not is_for_name and @surely_waits(a, b, items)
    })
  )
}

// Says whether a file's delete would break a cycle, but for a clash.
fn Situation.has_early_delete_held_up(self) -> Bool {
  @known.entries.any(entry => {
    delete = Operation.delete(entry.id)
    @under_way.any(job => @clash(delete, job)) and not @failed.has(delete) and @breaks_cycle(delete)
  })
}

// While room is short, anything else has to let each delete go ahead that can.
fn Situation.expect_no_delete_is_passed(self, operation: Operation) {
  for other in @needed() {
    if other is :delete(_) { expect @must_wait(other) }
  }

  // A file also waits for one that's held up, and an upload can't be what ends a cycle.
  jobs = @under_way.filter(job => not (sends_file(operation) and job is :upload(_, _)))
  expect not @needs_early_delete(jobs)
}

// Says whether an operation gets an item out of the way on a cycle.
fn Situation.breaks_cycle(self, operation: Operation) -> Bool {
  needed = @needed()
  match operation {
    :move(id, _, _) => is_temporary(operation) and is_on_cycle(id, @known, needed)
    :delete(id) => @known.entry(id) is some(entry)
      and entry.kind != :folder
      and needed.first_where(other => other is :create(made, _) and made == id) is some(create)
      and waits_for_itself(create, needed, (a, b) => waits_for(a, b, @known))
    else => false
  }
}

fn waits_for_itself(
  first: Operation,
  all: [Operation],
  waits: fn(Operation, Operation) -> Bool,
) -> Bool {
  var awaited = all.filter(other => waits(first, other)), next = 0
  while next < awaited.size {
    for other in all {
      if waits(awaited[next], other) { awaited.push_unique(other) }
    }

    next += 1
  }

  awaited.has(first)
}

pub fn Situation.expect_may_start(self, operation: Operation) {
  expect not @must_wait(operation)
  if @is_short_of_room and operation is not :delete(_) { @expect_no_delete_is_passed(operation) }
  if @needed().has(operation) { return }

  // The cycle is there now, and would still be if all that's under way were done.
  var later = copy self
  for job in @under_way { expect later.known.apply(job) }
  expect @breaks_cycle(operation) and later.breaks_cycle(operation)
}

pub fn Situation.expect_all_must_wait(self) {
  needed = @needed()
  for operation in needed {
    expect @must_wait(operation)
      or (@is_short_of_room and sends_file(operation) and @has_early_delete_held_up())
  }

  // No cycle is left alone that no job touches, unless it's waiting for a retry.
  idle = needed.filter(operation => not @under_way.any(job => @clash(operation, job)))
  items = @known.items()
  for operation in idle {
    expect not waits_for_itself(operation, idle, (a, b) => @surely_waits(a, b, items))
  }
}

// Leaves out the waits that some third operation could end, and those whose way out has failed.
fn Situation.surely_waits(
  self,
  operation: Operation,
  other: Operation,
  items: Map<Id, Item>,
) -> Bool {
  if operation == other or not waits_for(operation, other, @known) { return false }
  id = other.item_id()
  if operation is :delete(top) { return @has_only_doomed_between(id, top, items) }

  (parent, name) = destination(operation) else return false
  match other {
    :create(_, _) => true
    _ if @known.holder(parent, name) == id => {
      not @failed.any(each => is_temporary(each) and each.item_id() == id)
    }
    :delete(top) => @has_only_doomed_between(operation.item_id(), top, items)
      and not @failed.has(:delete(operation.item_id()))
    else => false
  }
}

fn Situation.has_only_doomed_between(self, id: Id, top: Id, items: Map<Id, Item>) -> Bool {
  items.all((between, _) => {
    between == id
      or not stays(between, items, @goal)
      or not (@known.is_within(id, between) and @known.is_within(between, top))
  })
}

pub fn Situation.expect_set_aside(self, listed: [Operation]) {
  needed = @needed()
  for operation in @failed {
    if needed.has(operation) { expect listed.count(each => each == operation) == 1 }
  }

  for operation in listed {
    expect @failed.has(operation) and (needed.has(operation) or @breaks_cycle(operation))
  }
}
