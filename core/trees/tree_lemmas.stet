// Facts about trees that the proofs need. None of this is built.

part of tree

// The items that rank no higher than this one, which include it and the folders that it's in.
spec fn Tree.ranked_up_to(self, id: Id) -> SpecSet<Id> {
  SpecSet.of(@items.keys()).filter(other => rank(@ranks, other) <= rank(@ranks, id))
}

proof fn parent_ranks_lower(tree: Tree, id: Id) {
  require tree.items.has(id)
  claim tree.ranked_up_to(tree.items[id].parent).size() < tree.ranked_up_to(id).size()
  claim tree.ranked_up_to(id).size() <= tree.items.size

  subset_is_smaller(tree.ranked_up_to(tree.items[id].parent), tree.ranked_up_to(id))
}

proof fn item_reaches_root(tree: Tree, items: Map<Id, Item>, id: Id, steps: Int) {
  require items == tree.items
  require id == root or (tree.items.has(id) and steps >= tree.ranked_up_to(id).size())
  claim reaches_root(items, id, steps)
  decreases rank(tree.ranks, id)

  if tree.items.get(id) is some(item) {
    parent_ranks_lower(tree, id)
    item_reaches_root(tree, items, item.parent, steps - 1)
  }
}

pub proof fn same_items_make_a_tree(tree: Tree, items: Map<Id, Item>) {
  require items == tree.items
  claim is_tree(items, tree.case) and is_tree(items, :sensitive)

  prove every id, _ in items { reaches_root(items, id, items.size) } by {
    item_reaches_root(tree, items, id, items.size)
  }
}

pub proof fn parent_holds_too(tree: Tree, id: Id, top: Id) {
  require tree.items.has(top)
  claim if tree.lies_within(id, top) { tree.lies_within(id, tree.items[top].parent) }
  decreases rank(tree.ranks, id)

  if tree.items.get(id) is some(item) { parent_holds_too(tree, item.parent, top) }
}

pub proof fn parent_is_outside(tree: Tree, id: Id) {
  require tree.items.has(id)
  claim not tree.lies_within(tree.items[id].parent, id)
}

pub proof fn file_holds_nothing(tree: Tree, file: Id, id: Id) {
  require not is_folder(tree.items, file)
  claim tree.lies_within(id, file) == (id == file)
  decreases rank(tree.ranks, id)

  if tree.items.get(id) is some(item) { file_holds_nothing(tree, file, item.parent) }
}

// What an operation does depends on the items, and not on how the tree came to have them.
pub proof fn same_items_act_alike(a: Tree, b: Tree, operation: Operation) {
  require a.items == b.items and a.case == b.case
  claim a.allows(operation) == b.allows(operation)
  claim every id: Id { a.item_after(operation, id) == b.item_after(operation, id) }

  prove every id: Id, top: Id { a.lies_within(id, top) == b.lies_within(id, top) } by {
    same_items_nest_alike(a, b, id, top)
  }
}

pub proof fn same_items_nest_alike(a: Tree, b: Tree, id: Id, top: Id) {
  require a.items == b.items
  claim a.lies_within(id, top) == b.lies_within(id, top)
  decreases rank(a.ranks, id)

  if a.items.get(id) is some(item) { same_items_nest_alike(a, b, item.parent, top) }
}

// An item stays where it is, unless an operation moves or deletes it or a folder that it's in.
pub proof fn outsider_is_undisturbed(before: Tree, operation: Operation, after: Tree, id: Id) {
  require before.allows(operation), after.follows(before, operation)
  require id == root or before.items.has(id)
  require not (operation.relocates() and before.lies_within(id, operation.item_id()))
  claim after.has_same_path(before, id)
  claim every top: Id { after.lies_within(id, top) == before.lies_within(id, top) }
  claim every top: Id {
    if before.lies_within(id, top) { after.items.has(top) == before.items.has(top) }
  }

  decreases rank(before.ranks, id)

  if before.items.get(id) is some(item) {
    outsider_is_undisturbed(before, operation, after, item.parent)
  }
}

// A folder gains nothing, unless an operation puts an item in it or somewhere under it.
pub proof fn nothing_enters(before: Tree, operation: Operation, after: Tree, id: Id, top: Id) {
  require before.allows(operation), after.follows(before, operation)
  require top != root and top != operation.item_id()
  require not (operation.destination() is some(place)
    and before.items.has(top)
    and before.lies_within(place.parent, top))
  claim if after.items.has(id) and after.lies_within(id, top) {
    before.items.has(top) and before.items.has(id) and before.lies_within(id, top)
  }

  decreases rank(after.ranks, id)

  if after.items.get(id) is some(item) {
    nothing_enters(before, operation, after, item.parent, top)
  }
}

proof fn walk_misses_nothing(tree: Tree, reached: Set<Id>, top: Id, id: Id) {
  require reached.has(top)
  require every child, item in tree.items {
    if reached.has(item.parent) { reached.has(child) }
  }

  claim if tree.lies_within(id, top) { reached.has(id) }
  decreases rank(tree.ranks, id)

  if tree.items.get(id) is some(item) { walk_misses_nothing(tree, reached, top, item.parent) }
}

// Says whether this tree is an earlier one, less some of what lay within `top`.
spec fn Tree.is_pruned_from(self, before: Tree, top: Id) -> Bool {
  every id: Id {
    @items.get(id) == before.items.get(id) or (not @items.has(id) and before.lies_within(id, top))
  }
}

proof fn nothing_is_left(before: Tree, after: Tree, top: Id, id: Id) {
  require top != root and not after.items.has(top) and after.is_pruned_from(before, top)
  claim if before.lies_within(id, top) { id != root and not after.items.has(id) }
  decreases rank(before.ranks, id)

  if before.items.get(id) is some(item) { nothing_is_left(before, after, top, item.parent) }
}
