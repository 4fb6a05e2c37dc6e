// What a good list of operations is, worked out on the model from the spec's words.

import /core/model { Model, file, folder }
import /core/tree { Id, Item, Operation }

pub fn is_temporary(operation: Operation) -> Bool {
  operation is :move(_, _, name) and name.starts_with(".pending-")
}

// Expects a list to fit at each step, to end at the goal, and to have nothing that isn't needed.
pub fn expect_right(remote: Model, plan: [Operation], goal: Map<Id, Item>) {
  var after = copy remote
  for at, operation in plan {
    if operation is :delete(id) { expect is_delete_due(id, after, plan[at + 1..]) }
    expect after.apply(operation)
  }

  expect after.items() == goal

  start = remote.items()
  needed = differences(start, goal)
  for operation in needed { expect plan.count(each => each == operation) == 1 }

  // Beyond that, an item may only get out of the way, and only once.
  var stepped_aside = Set<Id>()
  for operation in plan.filter(each => not needed.has(each)) {
    match operation {
      :move(id, _, _) => expect is_temporary(operation) and stepped_aside.add(id)
      :delete(id) => expect start[id].kind != :folder and goal[id].kind == :folder
      else => panic("nothing calls for {operation}")
    }
  }

  for id in stepped_aside {
    expect goal.any((_, item) => item.parent == start[id].parent and item.name == start[id].name)
  }
}

// Deletes come last, unless one frees a name or an id that a later operation needs.
fn is_delete_due(id: Id, remote: Model, later: [Operation]) -> Bool {
  if later.all(operation => operation is :delete(_)) { return true }
  doomed = remote.items()[id]
  later.any(operation => match operation {
    :create(made, item) => is_at(doomed, item.parent, item.name) or remote.is_within(made, id)
    :move(_, parent, name) => is_at(doomed, parent, name)
    :upload(_, _) | :delete(_) => false
  })
}

fn is_at(item: Item, parent: Id, name: Str) -> Bool { item.parent == parent and item.name == name }

// The operations that no list can do without, in no useful order.
fn differences(start: Map<Id, Item>, goal: Map<Id, Item>) -> List<Operation> {
  var needed = List<Operation>()
  for id, item in goal {
    if not stays(id, start, goal) {
      needed.push(:create(id, item))
      continue
    }

    was = start[id]
    if was.parent != item.parent or was.name != item.name {
      needed.push(:move(id, item.parent, item.name))
    }

    if item.kind is :file(digest) and was.kind != item.kind { needed.push(:upload(id, digest)) }
  }

  for id, item in start {
    if not stays(id, start, goal) and stays(item.parent, start, goal) { needed.push(:delete(id)) }
  }

  needed
}

fn stays(id: Id, start: Map<Id, Item>, goal: Map<Id, Item>) -> Bool {
  if not start.has(id) or not goal.has(id) { return id == 0 }
  (start[id].kind == :folder) == (goal[id].kind == :folder)
}

test "a delete may only come early for an operation that needs it" {
  var remote = Model {}
  expect remote.apply(:create(1, folder(0, "a"))) and remote.apply(:create(2, file(1, "b")))
  expect is_delete_due(1, remote, [:delete(3)])
  expect is_delete_due(1, remote, [:move(3, 0, "a")])
  expect is_delete_due(1, remote, [:create(3, file(0, "a"))])
  expect is_delete_due(1, remote, [:create(2, folder(0, "c"))])
  expect not is_delete_due(1, remote, [:move(3, 0, "c"), :create(4, file(3, "a"))])
  expect not is_delete_due(1, remote, [:delete(3), :upload(4, "v2")])
}
