// Says whether a list of operations is right, knowing nothing of how it was made.

import ./tree { Operation, Tree }

// Says whether each operation fits in its turn, and the last one leaves exactly the current tree.
pub fn leads_to(confirmed: Tree, operations: [Operation], current: Tree) -> Bool {
  var remote = copy confirmed
  for operation in operations {
    remote.apply(operation) catch _ { return false }
  }

  remote.items == current.items
}

// Says whether an operation makes again, or uploads again, an item that the remote already has.
pub fn is_resent(operation: Operation, confirmed: Tree, current: Tree) -> Bool {
  match operation {
    :create(id, _) | :upload(id, _) => {
      confirmed.items.get(id) is some(there)
        and current.items.get(id) is some(here)
        and there.kind == here.kind
    }
    :move(_, _, _) | :delete(_) => false
  }
}
