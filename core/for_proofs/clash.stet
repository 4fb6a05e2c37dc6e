// When two operations clash, in exact words, and why two that don't can run in either order. Only
// claims use this.

import /core/trees/item { Id }
import /core/trees/operation { Operation }
import /core/trees/tree { Tree, nothing_enters, outsider_is_undisturbed }

pub spec fn are_clashing(remote: Tree, a: Operation, b: Operation) -> Bool {
  a.item_id() == b.item_id()
    or need_same_name(remote, a, b)
    or (a.relocates() and passes_through(remote, b, a.item_id()))
    or (b.relocates() and passes_through(remote, a, b.item_id()))
}

pub spec fn need_same_name(remote: Tree, a: Operation, b: Operation) -> Bool {
  a.destination() is some(here)
    and b.destination() is some(there)
    and here.parent == there.parent
    and remote.case.is_same_name(here.name, there.name)
}

// Says whether an operation's old or new path passes through a folder other than the root.
pub spec fn passes_through(remote: Tree, operation: Operation, folder: Id) -> Bool {
  remote.items.has(folder)
    and ((remote.items.get(operation.item_id()) is some(item)
        and remote.lies_within(item.parent, folder))
      or (operation.destination() is some(place) and remote.lies_within(place.parent, folder)))
}

// Says whether an operation finds its item, and the folder that it puts it in, at the same paths.
pub spec fn has_same_paths(before: Tree, after: Tree, operation: Operation) -> Bool {
  after.has_same_path(before, operation.item_id())
    and if operation.destination() is some(place) {
      after.has_same_path(before, place.parent)
    } else {
      true
    }
}

pub proof fn other_is_undisturbed(before: Tree, done: Operation, after: Tree, other: Operation) {
  require before.allows(done), after.follows(before, done)
  require before.allows(other), not are_clashing(before, done, other)
  claim after.allows(other) and has_same_paths(before, after, other)
  claim every folder: Id {
    passes_through(after, other, folder) == passes_through(before, other, folder)
  }

  id = other.item_id()
  if before.items.get(id) is some(item) {
    outsider_is_undisturbed(before, done, after, id)
    outsider_is_undisturbed(before, done, after, item.parent)
  }

  if other.destination() is some(place) {
    outsider_is_undisturbed(before, done, after, place.parent)
  }
}

// So reports can come in another order than the remote's.
pub proof fn order_does_not_matter(
  start: Tree,
  a: Operation,
  b: Operation,
  after_a: Tree,
  after_b: Tree,
) {
  require start.allows(a), start.allows(b), not are_clashing(start, a, b)
  require after_a.follows(start, a), after_b.follows(start, b)
  claim after_a.allows(b) and after_b.allows(a)
  claim every id: Id { after_a.item_after(b, id) == after_b.item_after(a, id) }

  other_is_undisturbed(start, a, after_a, b)
  other_is_undisturbed(start, b, after_b, a)
  prove every id: Id { after_a.item_after(b, id) == after_b.item_after(a, id) } by {
    prove after_a.items.get(id) == start.item_after(a, id)
      and after_b.items.get(id) == start.item_after(b, id)
    if b is :delete(top) { delete_takes_the_same(start, a, after_a, top, id) }
    if a is :delete(top) { delete_takes_the_same(start, b, after_b, top, id) }
  }
}

proof fn delete_takes_the_same(before: Tree, done: Operation, after: Tree, top: Id, id: Id) {
  require before.allows(done), after.follows(before, done)
  require before.items.has(top), not are_clashing(before, done, :delete(top))
  claim after.lies_within(id, top) == before.lies_within(id, top) or not after.items.has(id)

  // An operation that doesn't clash with the delete puts nothing in its folder.
  nothing_enters(before, done, after, id, top)
}
