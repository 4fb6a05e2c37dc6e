// What a good list of operations is, worked out on the model from the spec's words.

import /core/model { Model, file, folder }
import /core/trees/item { Id, Item }
import /core/trees/operation { Operation }

pub fn is_temporary(operation: Operation) -> Bool {
  operation is :move(_, _, name) and name.starts_with(".pending-")
}

// Expects a list to fit at each step, to end at the goal, and to have nothing that isn't needed.
pub fn expect_right(remote: Model, plan: [Operation], goal: Map<Id, Item>) {
  var after = copy remote
  for at, operation in plan {
    if operation is :delete(id) { expect is_delete_due(id, after, plan[at + 1..]) }
    if operation is :move(id, _, _) and is_temporary(operation) {
      expect is_on_cycle(id, after, plan[at + 1..].filter(each => not is_temporary(each)))
    }

    expect after.apply(operation)
  }

  expect after.items() == goal

  start = remote.items()
  needed = differences(start, goal)
  for operation in needed { expect plan.count(each => each == operation) == 1 }

  // Beyond that, an item may only get out of the way, and only once.
  var stepped_aside = Set<Id>()
  for operation in plan.filter(each => not needed.has(each)) {
    match operation {
      :move(id, _, _) => expect is_temporary(operation) and stepped_aside.add(id)
      :delete(id) => expect start[id].kind != :folder and goal[id].kind == :folder
      else => panic("nothing calls for {operation}")
    }
  }

  for id in stepped_aside {
    expect goal.any(
      (other, item) => other != id
        and item.parent == start[id].parent
        and remote.is_same_name(item.name, start[id].name)
    )
  }
}

// Deletes come last, unless one frees a name or an id that a later operation needs.
fn is_delete_due(id: Id, remote: Model, later: [Operation]) -> Bool {
  if later.all(operation => operation is :delete(_)) { return true }
  later.any(operation => waits_for(operation, :delete(id), remote))
}

// Says whether an item can't leave its name until some operation has run that needs that name.
pub fn is_on_cycle(id: Id, remote: Model, later: [Operation]) -> Bool {
  var awaited = later.filter(operation => takes_away(operation, id)), next = 0
  while next < awaited.size {
    for other in later {
      if waits_for(awaited[next], other, remote) { awaited.push_unique(other) }
    }

    next += 1
  }

  awaited.any(operation => {
    (parent, name) = destination(operation) else return false
    remote.holder(parent, name) == id and not takes_away(operation, id)
  })
}

// Says whether an operation is held up, as the remote is now, by something that another one
// changes.
pub fn waits_for(operation: Operation, other: Operation, remote: Model) -> Bool {
  // A folder can't be deleted with an item in it that's to stay.
  if operation is :delete(id) {
    return other is :move(kept, _, _) and remote.is_within(kept, id)
  }

  (parent, name) = destination(operation) else return false
  if remote.holder(parent, name) is some(holder) and takes_away(other, holder) { return true }
  match other {
    :create(made, _) => made == parent
    :delete(top) => operation is :create(id, _) and remote.is_within(id, top)

    // A folder can't move into itself, so something between it and its new parent has to leave.
    :move(between, _, _) => operation is :move(id, _, _)
      and between != id
      and remote.is_within(parent, between)
      and remote.is_within(between, id)
    :upload(_, _) => false
  }
}

fn takes_away(operation: Operation, id: Id) -> Bool {
  match operation {
    :move(target, _, _) | :delete(target) => target == id
    :create(_, _) | :upload(_, _) => false
  }
}

pub fn destination(operation: Operation) -> (Id, Text)? {
  match operation {
    :create(_, item) => (item.parent, item.name)
    :move(_, parent, name) => (parent, name)
    :upload(_, _) | :delete(_) => none
  }
}

// The operations that no list can do without, in no useful order.
pub fn differences(start: Map<Id, Item>, goal: Map<Id, Item>) -> List<Operation> {
  var needed = List<Operation>()
  for id, item in goal {
    if not stays(id, start, goal) {
      needed.push(:create(id, item))
      continue
    }

    was = start[id]
    if was.parent != item.parent or was.name != item.name {
      needed.push(:move(id, item.parent, item.name))
    }

    if item.kind is :file(digest) and was.kind != item.kind { needed.push(:upload(id, digest)) }
  }

  for id, item in start {
    if not stays(id, start, goal) and stays(item.parent, start, goal) { needed.push(:delete(id)) }
  }

  needed
}

pub fn stays(id: Id, start: Map<Id, Item>, goal: Map<Id, Item>) -> Bool {
  if not start.has(id) or not goal.has(id) { return id == 0 }
  (start[id].kind == :folder) == (goal[id].kind == :folder)
}

test "a delete may only come early for an operation that needs it" {
  var remote = Model {}
  expect remote.apply(:create(1, folder(0, "a"))) and remote.apply(:create(2, file(1, "b")))
  expect is_delete_due(1, remote, [:delete(3)])
  expect is_delete_due(1, remote, [:move(3, 0, "a")])
  expect is_delete_due(1, remote, [:create(3, file(0, "a"))])
  expect is_delete_due(1, remote, [:create(2, folder(0, "c"))])
  expect not is_delete_due(1, remote, [:move(3, 0, "c"), :create(4, file(3, "a"))])
  expect not is_delete_due(1, remote, [:delete(3), :upload(4, "v2")])
}

test "a swap is a cycle, and a chain of renames isn't" {
  var remote = Model {}
  expect remote.apply(:create(1, file(0, "a"))) and remote.apply(:create(2, file(0, "b")))
  expect is_on_cycle(1, remote, [:move(1, 0, "b"), :move(2, 0, "a")])
  expect not is_on_cycle(1, remote, [:move(1, 0, "c"), :move(2, 0, "a")])
  expect not is_on_cycle(1, remote, [:move(1, 0, "b"), :move(2, 0, "c")])
  expect not is_on_cycle(1, remote, [:delete(1), :move(2, 0, "a")])
}

test "a swap of names in another case is a cycle, and a change of case alone isn't" {
  var remote = Model { case: :ignored }
  expect remote.apply(:create(1, file(0, "a"))) and remote.apply(:create(2, file(0, "b")))
  expect is_on_cycle(1, remote, [:move(1, 0, "B"), :move(2, 0, "A")])
  expect not is_on_cycle(1, remote, [:move(1, 0, "A")])
}
