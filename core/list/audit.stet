// Says whether a list of operations is right, knowing nothing of how it was made.

import /core/trees/operation { Operation }
import /core/trees/tree { Tree, same_items_act_alike }

// The tree that each operation of a list finds, and then the one that the last leaves.
pub spec data Run { trees: List<Tree> }

pub spec fn Run.carries_out(self, operations: [Operation]) -> Bool {
  @trees.size == operations.size + 1 and every at, operation in operations {
    @trees[at].allows(operation) and @trees[at + 1].follows(@trees[at], operation)
  }
}

// Says whether each operation fits in its turn, and the last one leaves exactly the current tree.
pub spec fn turns_into(confirmed: Tree, operations: [Operation], current: Tree) -> Bool {
  any run: Run {
    run.carries_out(operations)
      and identical(run.trees[0], confirmed)
      and run.trees[operations.size].items == current.items
  }
}

// Tries the operations on a copy of the confirmed tree.
pub fn leads_to(confirmed: Tree, operations: [Operation], current: Tree) -> Bool {
  claim result == turns_into(confirmed, operations, current)
  claim never panics

  var remote = copy confirmed
  spec var run = Run { trees: [confirmed] }
  for at, operation in operations {
    // The run so far is the one that the claim says exists.
    invariant run.carries_out(operations[..at])
    invariant identical(run.trees[0], confirmed) and identical(run.trees[at], remote)

    // Any other run has the same items, so a good list is never turned down.
    invariant every other: Run {
      if other.carries_out(operations) and identical(other.trees[0], confirmed) {
        other.trees[at].items == remote.items and other.trees[at].case == remote.case
      }
    }

    prove every other: Run {
      if other.carries_out(operations) and identical(other.trees[0], confirmed) {
        remote.allows(operation) and other.trees[at + 1].follows(remote, operation)
      }
    } by {
      same_items_act_alike(other.trees[at], remote, operation)
    }

    remote.apply(operation) catch _ { return false }
    spec run = Run { trees: run.trees + [remote] }
  }

  prove run.carries_out(operations)
  remote.items == current.items
}

// Says whether an operation makes again, or uploads again, an item that the remote already has.
pub fn is_resent(operation: Operation, confirmed: Tree, current: Tree) -> Bool {
  match operation {
    :create(id, _) | :upload(id, _) => {
      confirmed.items.get(id) is some(there)
        and current.items.get(id) is some(here)
        and there.kind == here.kind
    }
    :move(_, _, _) | :delete(_) => false
  }
}
