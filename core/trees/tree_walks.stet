// Goes up and down a tree, to find paths and what's within what.

part of tree

// The names that lead from the root down to an item.
spec fn Tree.names_down_to(self, id: Id) -> [[u8]] {
  decreases rank(@ranks, id)

  item = @items.get(id) else return []
  @names_down_to(item.parent) + [item.name.bytes]
}

// Says whether this is the path to an item, or is none for an id that the tree doesn't have.
pub spec fn Tree.is_path_to(self, id: Id, path: Text?) -> Bool {
  is_there = id == root or @items.has(id)
  if path is some(text) { is_there and text == @names_down_to(id).join("/") } else { not is_there }
}

// Says whether an id leads to the same path as in an earlier tree, or is in neither.
pub spec fn Tree.has_same_path(self, before: Tree, id: Id) -> Bool {
  @items.has(id) == before.items.has(id) and @names_down_to(id) == before.names_down_to(id)
}

// Returns the names from the root down to an item, joined by slashes.
pub fn Tree.path(self, id: Id) -> Text? {
  claim @is_path_to(id, result)
  claim terminates

  var names = List<Str>(), at = id
  while at != root {
    invariant at == id or (@items.has(id) and is_folder(@items, at))
    invariant @names_down_to(at) + names.reversed() == @names_down_to(id)
    decreases rank(@ranks, at)

    item = try @items.get(at)
    names.push(item.name)
    at = item.parent
  }

  names.reverse()
  names.join("/")
}

// Counts the folders that an item is in, including the root.
pub fn Tree.depth(self, id: Id) -> Int {
  claim never panics
  claim terminates

  proof same_items_make_a_tree(self, @items)
  var depth = 0, at = id
  while @items.get(at) is some(item) {
    invariant depth >= 0 and (not @items.has(at) or reaches_root(@items, at, @items.size - depth))
    decreases rank(@ranks, at)

    depth += 1
    at = item.parent
  }

  depth
}

// Returns an item and the folders that it's in, from the item upward, without the root.
pub fn Tree.lineage(self, id: Id) -> List<Id> {
  claim every top: Id {
    result.has(top) == (@items.has(top) and @lies_within(id, top))
  }

  var ids = List<Id>(), at = id
  while @items.get(at) is some(item) {
    invariant every top: Id {
      (@items.has(top) and @lies_within(id, top))
        == (ids.has(top) or (@items.has(top) and @lies_within(at, top)))
    }

    decreases rank(@ranks, at)

    ids.push(at)
    at = item.parent
  }

  ids
}

// Returns an item and what's under it, but only looks inside the folders that `opens` accepts.
pub inline fn Tree.walk(self, top: Id, opens: pure fn(Id) -> Bool) -> Set<Id> {
  claim result.has(top)
  claim every id, item in @items {
    if result.has(item.parent) and opens(item.parent) { result.has(id) }
  }

  var ids = Set<Id>(), next = 0
  ids.add(top)
  while next < ids.size {
    invariant next <= ids.size and every at in 0..next {
      every id, item in @items {
        if item.parent == ids.key_at(at) and opens(item.parent) { ids.has(id) }
      }
    }

    // There are only so many ids, and each is taken once.
    decreases Size.max_items() - next

    spec before = ids
    if opens(ids.key_at(next)) {
      children = @children(ids.key_at(next))
      for at, child in children {
        invariant ids.size >= before.size
          and every i in 0..before.size { ids.key_at(i) == before.key_at(i) }
        invariant every id in before { ids.has(id) }
        invariant every done in children[..at] { ids.has(done) }

        ids.add(child)
      }
    }

    next += 1
  }

  ids
}

// Returns an item and all that's under it.
pub fn Tree.all_within(self, top: Id) -> List<Id> {
  claim every id: Id {
    if @lies_within(id, top) { result.has(id) }
  }

  reached = @walk(top, _ => true)
  prove every id: Id {
    if @lies_within(id, top) { reached.has(id) }
  } by {
    walk_misses_nothing(self, reached, top, id)
  }

  reached.into_list()
}

pub fn Tree.children(self, id: Id) -> List<Id> {
  claim every child, item in @items {
    if item.parent == id { result.has(child) }
  }

  listing = @listings.get(id) else return []
  listing.values()
}

// Returns one of the items in a folder by its position, which lasts until the folder changes.
pub fn Tree.child_at(self, id: Id, at: Size) -> Id? {
  listing = try @listings.get(id)
  if at < listing.size { listing.value_at(at) } else { none }
}

// Says whether `id` is `top` or is somewhere under it.
pub fn Tree.is_within(self, id: Id, top: Id) -> Bool {
  claim result == @lies_within(id, top)
  claim terminates

  var at = id
  while at != top {
    invariant @lies_within(at, top) == @lies_within(id, top)
    decreases rank(@ranks, at)

    item = @items.get(at) else return false
    at = item.parent
  }

  true
}
