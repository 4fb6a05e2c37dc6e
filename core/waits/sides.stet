// How an item differs between the remote and the tree that it should end up as.

import /core/for_proofs/gap { Gap }
import /core/trees/item { Id, Item }
import /core/trees/tree { Tree, is_folder, parent_holds_too }
import ./task { Task }

pub type Sides { pub readonly remote: read Tree, pub readonly goal: read Tree }
  claim @remote.case == @goal.case

pub fn Sides.new(remote: Tree, goal: Tree) -> Sides {
  proved require remote.case == goal.case

  Sides { remote, goal }
}

pub spec fn Sides.gap(self) -> Gap { Gap { remote: @remote, goal: @goal } }

// A disk may give a deleted file's id to a new folder, or the reverse. No operation does that.
pub fn is_same_type(a: Item, b: Item) -> Bool { (a.kind is :folder) == (b.kind is :folder) }

pub fn is_same_place(a: Item, b: Item) -> Bool { a.parent == b.parent and a.name == b.name }

// Says whether the remote has an item that's to stay, though perhaps not where it is.
pub fn Sides.is_kept(self, id: Id) -> Bool {
  claim result == @gap().keeps(id)

  @remote.items.get(id) is some(there)
    and @goal.items.get(id) is some(here)
    and is_same_type(there, here)
}

pub fn Sides.is_doomed(self, id: Id) -> Bool {
  claim result == @gap().dooms(id)

  there = @remote.items.get(id) else return false
  not (@goal.items.get(id) is some(here) and is_same_type(there, here))
}

// A doomed item goes with the highest doomed folder that it's in, so that one delete does for all.
pub fn Sides.doomed_top(self, id: Id) -> Id {
  proved require @gap().dooms(id)
  claim result == @gap().doomed_top(id)

  var top = id
  while @is_doomed(@remote.items[top].parent) {
    invariant @gap().dooms(top) and @gap().doomed_top(top) == @gap().doomed_top(id)
    decreases @remote.rank_of(top)

    top = @remote.items[top].parent
  }

  top
}

pub fn Sides.task_that_removes(self, id: Id) -> Task {
  proved require @gap().dooms(id)

  :remove(@doomed_top(id))
}

pub fn Sides.is_placed(self, id: Id) -> Bool {
  proved require @goal.items.has(id)
  claim result == @gap().has_placed(id)

  there = @remote.items.get(id) else return false
  here = @goal.items[id]
  is_same_place(there, here) and is_same_type(there, here)
}

// Returns the first folder, from this one upward, that belongs in a different parent. There's one
// below the folder that's trapped, or else the goal would have that inside itself.
pub fn Sides.nearest_to_move(self, folder: Id, trapped: ProofOnly<Id>) -> Id {
  proved require @gap().keeps(trapped) and @goal.items[trapped].parent == folder
  proved require is_folder(@remote.items, folder) and @remote.lies_within(folder, trapped)
  claim @gap().is_trapped(trapped, result)
  claim is_folder(@goal.items, result) and @goal.rank_of(result) < @goal.rank_of(trapped)

  var at = folder
  while @remote.items[at].parent == @goal.items[at].parent {
    invariant @gap().keeps(at) and is_folder(@goal.items, at)
    invariant @remote.lies_within(folder, at) and @remote.lies_within(at, trapped)
    invariant @goal.rank_of(at) < @goal.rank_of(trapped)
    decreases @goal.rank_of(at)

    proof parent_holds_too(@remote, folder, at)
    at = @remote.items[at].parent
  }

  at
}
