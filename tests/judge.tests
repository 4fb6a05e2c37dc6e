// What a good list of operations is, worked out on the model from the spec's words.

import /core/model { Model }
import /core/tree { Id, Item, Operation }

pub fn is_temporary(operation: Operation) -> Bool {
  operation is :move(_, _, name) and name.starts_with(".pending-")
}

// Expects a list to fit at each step, to end at the goal, and to have nothing that isn't needed.
pub fn expect_right(remote: Model, plan: [Operation], goal: Map<Id, Item>) {
  var after = copy remote
  for operation in plan { expect after.apply(operation) }
  expect after.items() == goal

  start = remote.items()
  needed = differences(start, goal)
  for operation in needed { expect plan.count(each => each == operation) == 1 }

  // Beyond that, an item may only get out of the way, and only once.
  var stepped_aside = Set<Id>()
  for operation in plan.filter(each => not needed.has(each)) {
    match operation {
      :move(id, _, _) => expect is_temporary(operation) and stepped_aside.add(id)
      :delete(id) => expect start[id].kind != :folder and goal[id].kind == :folder
      else => panic("nothing calls for {operation}")
    }
  }

  for id in stepped_aside {
    expect goal.any((_, item) => item.parent == start[id].parent and item.name == start[id].name)
  }
}

// The operations that no list can do without, in no useful order.
fn differences(start: Map<Id, Item>, goal: Map<Id, Item>) -> List<Operation> {
  var needed = List<Operation>()
  for id, item in goal {
    if not stays(id, start, goal) {
      needed.push(:create(id, item))
      continue
    }

    was = start[id]
    if was.parent != item.parent or was.name != item.name {
      needed.push(:move(id, item.parent, item.name))
    }

    if item.kind is :file(digest) and was.kind != item.kind { needed.push(:upload(id, digest)) }
  }

  for id, item in start {
    if not stays(id, start, goal) and stays(item.parent, start, goal) { needed.push(:delete(id)) }
  }

  needed
}

fn stays(id: Id, start: Map<Id, Item>, goal: Map<Id, Item>) -> Bool {
  if not start.has(id) or not goal.has(id) { return id == 0 }
  (start[id].kind == :folder) == (goal[id].kind == :folder)
}
