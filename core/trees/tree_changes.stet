// Carries out an operation on a tree, or refuses it.

part of tree

// Says whether `apply` would accept an operation.
pub fn Tree.fits(self, operation: Operation) -> Bool {
  claim result == @allows(operation)

  if operation.destination() is some(place) {
    @check_place(operation.item_id(), place.parent, place.name) catch _ { return false }
  }

  match operation {
    :create(id, _) => id != root and not @items.has(id)
    :move(id, parent, _) => @items.has(id) and not @is_within(parent, id)
    :upload(id, _) => @items.get(id) is some(item) and item.kind is :file(_)
    :delete(id) => @items.has(id)
  }
}

// Carries out an operation, or else refuses it and changes nothing.
pub fn Tree.apply(edit self, operation: Operation) fails Refusal {
  claim succeeds == (old self).allows(operation)
  claim if succeeds { @follows(old self, operation) } else { identical(self, old self) }
  claim never panics
  claim terminates

  match operation {
    :create(id, item) => @create(id, item)
    :move(id, parent, name) => @move(id, parent, name)
    :upload(id, digest) => @write(id, digest)
    :delete(id) => @delete(id)
  }
}

fn Tree.create(edit self, id: Id, item: Item) fails Refusal {
  claim succeeds == (old self).allows(:create(id, item))
  claim if succeeds { @follows(old self, :create(id, item)) } else { identical(self, old self) }

  if id == root or @items.has(id) { fail :id_in_use(id) }
  @check_place(id, item.parent, item.name)

  @items[id] = item
  @case.with_key(item.name, key => { @listings[item.parent][key] = id })
  if item.kind is :folder { @listings[id] = Map() }
  @ranks = proof_only(:raised(@ranks, SpecSet<Id>().with_key(id), rank(@ranks, item.parent) + 1))
}

fn Tree.move(edit self, id: Id, parent: Id, name: Str) fails Refusal {
  spec operation = Operation.move(id, parent, name)
  claim succeeds == (old self).allows(operation)
  claim if succeeds { @follows(old self, operation) } else { identical(self, old self) }

  item = @items.get(id) else fail :no_such_item(id)
  @check_place(id, parent, name)
  if @is_within(parent, id) { fail :inside_itself(id) }

  spec moved = SpecSet.of(@items.keys()).filter(other => @lies_within(other, id))
  @ranks = proof_only(:raised(@ranks, moved, rank(@ranks, parent) + 1))
  @case.with_key(item.name, key => { _ = @listings[item.parent].swap_remove(key) })
  @case.with_key(name, key => { @listings[parent][key] = id })
  @items[id] = Item { parent, name, kind: item.kind }
}

fn Tree.write(edit self, id: Id, digest: Str) fails Refusal {
  claim succeeds == (old self).allows(:upload(id, digest))
  claim if succeeds { @follows(old self, :upload(id, digest)) } else { identical(self, old self) }

  edit item = @items.get(id) else fail :no_such_file(id)
  if item.kind is :folder { fail :no_such_file(id) }
  item.kind = :file(digest)
}

// Empties a folder from the bottom up. It loops, since a host's stack may be too small to recurse.
fn Tree.delete(edit self, id: Id) fails Refusal {
  claim succeeds == (old self).allows(:delete(id))
  claim if succeeds { @follows(old self, :delete(id)) } else { identical(self, old self) }

  if not @items.has(id) { fail :no_such_item(id) }

  var at = id
  loop {
    invariant @items.has(at) and @items.has(id) and (old self).lies_within(at, id)
    invariant @is_pruned_from(old self, id)
    decreases (@items.size, @items.size - @ranked_up_to(at).size())

    proof parent_ranks_lower(self, at)
    if @any_child(at) is some(child) {
      proof parent_ranks_lower(self, child)
      at = child
      continue
    }

    parent = @items[at].parent
    @remove_leaf(at)
    if at == id {
      prove every other: Id {
        if (old self).lies_within(other, id) { not @items.has(other) }
      } by {
        nothing_is_left(old self, self, id, other)
      }

      return
    }

    at = parent
  }
}

fn Tree.any_child(self, id: Id) -> Id? {
  claim if result is some(child) {
    @items.get(child) is some(item) and item.parent == id
  } else {
    every _, item in @items { item.parent != id }
  }

  listing = try @listings.get(id)
  if listing.is_empty() { none } else { listing.value_at(listing.size - 1) }
}

fn Tree.remove_leaf(edit self, id: Id) {
  require @items.has(id)
  proved require every _, item in @items { item.parent != id }
  claim every other: Id {
    @items.get(other) == if other == id { none } else { (old @items).get(other) }
  }

  claim @items.size < old @items.size

  item = @items[id]
  @case.with_key(item.name, key => { _ = @listings[item.parent].swap_remove(key) })
  @listings.swap_remove(id)
  @items.swap_remove(id)
}

// Fails unless item `id` could have this name in this folder.
fn Tree.check_place(self, id: Id, parent: Id, name: Str) fails Refusal {
  claim succeeds == @has_room(id, parent, name)

  if not is_valid_name(name) { fail :invalid_name(name) }
  if not @has_folder(parent) { fail :no_such_folder(parent) }
  if @find(parent, name) is some(holder) and holder != id { fail :name_taken(name, holder) }
}

// Any other name would make a path that leads somewhere else, or that a system call cuts short.
fn is_valid_name(name: Str) -> Bool {
  claim result == is_one_step(name)

  name != "" and name != "." and name != ".." and not name.has('/') and not name.has(0)
}
