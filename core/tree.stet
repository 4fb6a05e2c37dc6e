// A tree of files and folders, and the four operations that change one.

// A panic in an edit would close the caller's handle, and lose both trees.
must only panic explicitly

import ./counting { subset_is_smaller }
import ./item { Id, Item, root }
import ./names { Case }
import ./operation { Operation }
import ./refusal { Refusal }

pub type Tree {
  pub readonly case: Case,
  // Everything but the root.
  pub readonly items: Map<Id, Item>,
  // What's in each folder, by the key of its name. The root and empty folders have an entry too.
  listings: Map<Id, Map<Text, Id>>,
  ranks: ProofOnly<Ranks> = proof_only(Ranks.flat),
}
  // No two items in a folder have the same name.
  claim every id, item in @items {
    every other_id, other in @items {
      if item.parent == other.parent and @case.is_same_name(item.name, other.name) {
        id == other_id
      }
    }
  }
  // Every item is in a folder, under a name that's safe in a path.
  claim every id, item in @items {
    id != root and is_folder(@items, item.parent) and is_one_step(item.name)
  }
  // No folder is inside itself, since an item ranks above the folder that it's in.
  claim every id, item in @items { rank(@ranks, id) > rank(@ranks, item.parent) }
  // The listings agree with the items.
  claim every id: Id { @listings.has(id) == is_folder(@items, id) }
  claim every id, item in @items {
    key = @case.key_of(item.name)
    is_text(key) and @listings.get(item.parent) is some(listing) and listing.get(key) == id
  }
  claim every parent, listing in @listings {
    every key, id in listing {
      @items.get(id) is some(item) and item.parent == parent and @case.key_of(item.name) == key
    }
  }
  claim every method { @case == old @case }

// A claim's strings are any bytes, but only one that a Text could hold can be looked up.
spec fn is_text(bytes: [u8]) -> Bool { bytes.size <= Size.max_items() and is_utf8(bytes) }

pub spec fn is_folder(items: Map<Id, Item>, id: Id) -> Bool {
  id == root or (items.get(id) is some(item) and item.kind is :folder)
}

// Says whether a name, as a path, leads exactly one step down: it has no byte that divides or ends
// a path, and it isn't just zero, one or two dots. The code has its own test, `is_valid_name`.
pub spec fn is_one_step(name: [u8]) -> Bool {
  (every byte in name { byte != '/' and byte != 0 })
    and (name.size > 2 or any byte in name { byte != '.' })
}

// Says whether some items make a real tree.
pub spec fn is_tree(items: Map<Id, Item>, case: Case) -> Bool {
  every id, item in items {
    id != root
      and is_one_step(item.name)
      and is_folder(items, item.parent)
      and reaches_root(items, id, items.size)
      and every other_id, other in items {
        if item.parent == other.parent and case.is_same_name(item.name, other.name) {
          id == other_id
        }
      }
  }
}

// Says whether going up from an item gets to the root within so many steps.
spec fn reaches_root(items: Map<Id, Item>, id: Id, steps: Int) -> Bool {
  decreases max(steps, 0)

  id == root
    or (steps > 0 and items.get(id) is some(item) and reaches_root(items, item.parent, steps - 1))
}

// A number for each id, which only proofs use. It's kept as a history of raises, since the numbers
// in a map would have a limit.
spec type Ranks = flat | raised(before: Ranks, ids: SpecSet<Id>, amount: Int)

spec fn rank(ranks: Ranks, id: Id) -> Int {
  claim result >= 0

  match ranks {
    :flat => 0
    :raised(before, ids, amount) => rank(before, id) + if ids.has(id) { max(amount, 0) } else { 0 }
  }
}

// A number that's lower for a folder than for what's in it.
pub spec fn Tree.rank_of(self, id: Id) -> Int { rank(@ranks, id) }

// The items that rank no higher than this one, which include it and the folders that it's in.
spec fn Tree.ranked_up_to(self, id: Id) -> SpecSet<Id> {
  SpecSet.of(@items.keys()).filter(other => rank(@ranks, other) <= rank(@ranks, id))
}

proof fn parent_ranks_lower(tree: Tree, id: Id) {
  require tree.items.has(id)
  claim tree.ranked_up_to(tree.items[id].parent).size() < tree.ranked_up_to(id).size()
  claim tree.ranked_up_to(id).size() <= tree.items.size

  subset_is_smaller(tree.ranked_up_to(tree.items[id].parent), tree.ranked_up_to(id))
}

proof fn item_reaches_root(tree: Tree, items: Map<Id, Item>, id: Id, steps: Int) {
  require items == tree.items
  require id == root or (tree.items.has(id) and steps >= tree.ranked_up_to(id).size())
  claim reaches_root(items, id, steps)
  decreases rank(tree.ranks, id)

  if tree.items.get(id) is some(item) {
    parent_ranks_lower(tree, id)
    item_reaches_root(tree, items, item.parent, steps - 1)
  }
}

pub proof fn same_items_make_a_tree(tree: Tree, items: Map<Id, Item>) {
  require items == tree.items
  claim is_tree(items, tree.case) and is_tree(items, :sensitive)

  prove every id, _ in items { reaches_root(items, id, items.size) } by {
    item_reaches_root(tree, items, id, items.size)
  }
}

// Says whether `id` is `top` or is somewhere under it.
pub spec fn Tree.lies_within(self, id: Id, top: Id) -> Bool {
  claim if result { rank(@ranks, id) >= rank(@ranks, top) }
  decreases rank(@ranks, id)

  id == top or (@items.get(id) is some(item) and @lies_within(item.parent, top))
}

pub proof fn parent_holds_too(tree: Tree, id: Id, top: Id) {
  require tree.items.has(top)
  claim if tree.lies_within(id, top) { tree.lies_within(id, tree.items[top].parent) }
  decreases rank(tree.ranks, id)

  if tree.items.get(id) is some(item) { parent_holds_too(tree, item.parent, top) }
}

pub proof fn parent_is_outside(tree: Tree, id: Id) {
  require tree.items.has(id)
  claim not tree.lies_within(tree.items[id].parent, id)
}

pub proof fn file_holds_nothing(tree: Tree, file: Id, id: Id) {
  require not is_folder(tree.items, file)
  claim tree.lies_within(id, file) == (id == file)
  decreases rank(tree.ranks, id)

  if tree.items.get(id) is some(item) { file_holds_nothing(tree, file, item.parent) }
}

// Says whether item `id` could have this name in this folder.
pub spec fn Tree.has_room(self, id: Id, parent: Id, name: Str) -> Bool {
  is_one_step(name) and is_folder(@items, parent) and every other_id, other in @items {
    if other.parent == parent and @case.is_same_name(other.name, name) { other_id == id }
  }
}

// Says whether an operation makes sense in this tree.
pub spec fn Tree.allows(self, operation: Operation) -> Bool {
  match operation {
    :create(id, item) => id != root and not @items.has(id) and @has_room(id, item.parent, item.name)
    :move(id, parent, name) => {
      @items.has(id) and @has_room(id, parent, name) and not @lies_within(parent, id)
    }
    :upload(id, _) => @items.get(id) is some(item) and item.kind is :file(_)
    :delete(id) => @items.has(id)
  }
}

// Returns what the item `id` is once an operation has been carried out.
pub spec fn Tree.item_after(self, operation: Operation, id: Id) -> Item? {
  item = @items.get(id)
  match operation {
    :create(target, created) => if id == target { created } else { item }
    :move(target, parent, name) => if id == target {
      Item { ..try item, parent, name }
    } else {
      item
    }
    :upload(target, digest) => if id == target {
      Item { ..try item, kind: :file(digest) }
    } else {
      item
    }
    :delete(target) => if @lies_within(id, target) { none } else { item }
  }
}

// Says whether this tree is exactly what an operation makes of an earlier one.
pub spec fn Tree.follows(self, before: Tree, operation: Operation) -> Bool {
  @case == before.case and every id: Id { @items.get(id) == before.item_after(operation, id) }
}

// What an operation does depends on the items, and not on how the tree came to have them.
pub proof fn same_items_act_alike(a: Tree, b: Tree, operation: Operation) {
  require a.items == b.items and a.case == b.case
  claim a.allows(operation) == b.allows(operation)
  claim every id: Id { a.item_after(operation, id) == b.item_after(operation, id) }

  prove every id: Id, top: Id { a.lies_within(id, top) == b.lies_within(id, top) } by {
    same_items_nest_alike(a, b, id, top)
  }
}

pub proof fn same_items_nest_alike(a: Tree, b: Tree, id: Id, top: Id) {
  require a.items == b.items
  claim a.lies_within(id, top) == b.lies_within(id, top)
  decreases rank(a.ranks, id)

  if a.items.get(id) is some(item) { same_items_nest_alike(a, b, item.parent, top) }
}

pub fn Tree.new(case: Case = :sensitive) -> Tree {
  claim result.items.is_empty() and result.case == case

  var listings = Map<Id, Map<Text, Id>>()
  listings[root] = Map()
  Tree { case, items: Map(), listings }
}

// Builds the tree that has exactly these items, or else says why no tree does.
pub fn Tree.of(items: Map<Id, Item>, case: Case = :sensitive) -> Tree fails Refusal {
  claim if succeeds { result.items == items and result.case == case }
  claim if is_tree(items, case) { succeeds }
  claim never panics
  claim terminates

  var tree = Tree(case)
  for id, _ in items {
    // The tree has only items that were given, and all of those that have had their turn.
    invariant every made, item in tree.items { items.get(made) == item }
    invariant every other, _ in items { _rest.has(other) or tree.items.has(other) }

    if id == root { fail :id_in_use(root) }

    // An item's folders may be listed after it, but have to be made before it.
    var missing = List<Id>(), at = id
    while not tree.items.has(at) and items.get(at) is some(item) and at != root {
      invariant every each in missing { items.has(each) }
      invariant if missing.is_empty() { at == id } else { missing[0] == id }
      invariant every i, each in missing {
        each != root
          and not tree.items.has(each)
          and items[each].parent == if i + 1 < missing.size { missing[i + 1] } else { at }
      }

      invariant if is_tree(items, case) { reaches_root(items, at, items.size - missing.size) }
      decreases items.size - missing.size

      if missing.size == items.size { fail :inside_itself(at) }
      missing.push(at)
      at = item.parent
    }

    spec before = tree
    for index, next in reverse missing {
      invariant every made, item in tree.items { items.get(made) == item }
      invariant every made, _ in before.items { tree.items.has(made) }
      invariant index == missing.size or tree.items.has(missing[index])
      invariant every i in 0..index { not tree.items.has(missing[i]) }

      tree.create(next, items[next])
    }
  }

  tree
}

// Says whether an item has this name in this folder, under any spelling that's the same name.
pub spec fn Tree.has_name(self, id: Id, parent: Id, name: [u8]) -> Bool {
  @items.get(id) is some(item) and item.parent == parent and @case.is_same_name(item.name, name)
}

// Returns the item that has this name in this folder.
pub fn Tree.find(self, parent: Id, name: Str) -> Id? {
  claim if result is some(id) {
    @has_name(id, parent, name)
  } else {
    every id, _ in @items { not @has_name(id, parent, name) }
  }

  listing = try @listings.get(parent)
  @case.with_key(name, key => listing.get(key))
}

pub fn Tree.has_folder(self, id: Id) -> Bool {
  claim result == is_folder(@items, id)

  @listings.has(id)
}

// The names that lead from the root down to an item.
spec fn Tree.names_down_to(self, id: Id) -> [[u8]] {
  decreases rank(@ranks, id)

  item = @items.get(id) else return []
  @names_down_to(item.parent) + [item.name.bytes]
}

// Says whether this is the path to an item, or is none for an id that the tree doesn't have.
pub spec fn Tree.is_path_to(self, id: Id, path: Text?) -> Bool {
  is_there = id == root or @items.has(id)
  if path is some(text) { is_there and text == @names_down_to(id).join("/") } else { not is_there }
}

// Says whether an id leads to the same path as in an earlier tree, or is in neither.
pub spec fn Tree.has_same_path(self, before: Tree, id: Id) -> Bool {
  @items.has(id) == before.items.has(id) and @names_down_to(id) == before.names_down_to(id)
}

// An item stays where it is, unless an operation moves or deletes it or a folder that it's in.
pub proof fn outsider_is_undisturbed(before: Tree, operation: Operation, after: Tree, id: Id) {
  require before.allows(operation), after.follows(before, operation)
  require id == root or before.items.has(id)
  require not (operation.relocates() and before.lies_within(id, operation.item_id()))
  claim after.has_same_path(before, id)
  claim every top: Id { after.lies_within(id, top) == before.lies_within(id, top) }
  claim every top: Id {
    if before.lies_within(id, top) { after.items.has(top) == before.items.has(top) }
  }

  decreases rank(before.ranks, id)

  if before.items.get(id) is some(item) {
    outsider_is_undisturbed(before, operation, after, item.parent)
  }
}

// A folder gains nothing, unless an operation puts an item in it or somewhere under it.
pub proof fn nothing_enters(before: Tree, operation: Operation, after: Tree, id: Id, top: Id) {
  require before.allows(operation), after.follows(before, operation)
  require top != root and top != operation.item_id()
  require not (operation.destination() is some(place)
    and before.items.has(top)
    and before.lies_within(place.parent, top))
  claim if after.items.has(id) and after.lies_within(id, top) {
    before.items.has(top) and before.items.has(id) and before.lies_within(id, top)
  }

  decreases rank(after.ranks, id)

  if after.items.get(id) is some(item) {
    nothing_enters(before, operation, after, item.parent, top)
  }
}

// Returns the names from the root down to an item, joined by slashes.
pub fn Tree.path(self, id: Id) -> Text? {
  claim @is_path_to(id, result)
  claim terminates

  var names = List<Str>(), at = id
  while at != root {
    invariant at == id or (@items.has(id) and is_folder(@items, at))
    invariant @names_down_to(at) + names.reversed() == @names_down_to(id)
    decreases rank(@ranks, at)

    item = try @items.get(at)
    names.push(item.name)
    at = item.parent
  }

  names.reverse()
  names.join("/")
}

// Counts the folders that an item is in, including the root.
pub fn Tree.depth(self, id: Id) -> Int {
  claim never panics
  claim terminates

  proof same_items_make_a_tree(self, @items)
  var depth = 0, at = id
  while @items.get(at) is some(item) {
    invariant depth >= 0 and (not @items.has(at) or reaches_root(@items, at, @items.size - depth))
    decreases rank(@ranks, at)

    depth += 1
    at = item.parent
  }

  depth
}

// Returns an item and the folders that it's in, from the item upward, without the root.
pub fn Tree.lineage(self, id: Id) -> List<Id> {
  claim every top: Id {
    result.has(top) == (@items.has(top) and @lies_within(id, top))
  }

  var ids = List<Id>(), at = id
  while @items.get(at) is some(item) {
    invariant every top: Id {
      (@items.has(top) and @lies_within(id, top))
        == (ids.has(top) or (@items.has(top) and @lies_within(at, top)))
    }

    decreases rank(@ranks, at)

    ids.push(at)
    at = item.parent
  }

  ids
}

// Returns an item and what's under it, but only looks inside the folders that `opens` accepts.
pub inline fn Tree.walk(self, top: Id, opens: pure fn(Id) -> Bool) -> Set<Id> {
  claim result.has(top)
  claim every id, item in @items {
    if result.has(item.parent) and opens(item.parent) { result.has(id) }
  }

  var ids = Set<Id>(), next = 0
  ids.add(top)
  while next < ids.size {
    invariant next <= ids.size and every at in 0..next {
      every id, item in @items {
        if item.parent == ids.key_at(at) and opens(item.parent) { ids.has(id) }
      }
    }

    // There are only so many ids, and each is taken once.
    decreases Size.max_items() - next

    spec before = ids
    if opens(ids.key_at(next)) {
      children = @children(ids.key_at(next))
      for at, child in children {
        invariant ids.size >= before.size
          and every i in 0..before.size { ids.key_at(i) == before.key_at(i) }
        invariant every id in before { ids.has(id) }
        invariant every done in children[..at] { ids.has(done) }

        ids.add(child)
      }
    }

    next += 1
  }

  ids
}

// Returns an item and all that's under it.
pub fn Tree.all_within(self, top: Id) -> List<Id> {
  claim every id: Id {
    if @lies_within(id, top) { result.has(id) }
  }

  reached = @walk(top, _ => true)
  prove every id: Id {
    if @lies_within(id, top) { reached.has(id) }
  } by {
    walk_misses_nothing(self, reached, top, id)
  }

  reached.into_list()
}

proof fn walk_misses_nothing(tree: Tree, reached: Set<Id>, top: Id, id: Id) {
  require reached.has(top)
  require every child, item in tree.items {
    if reached.has(item.parent) { reached.has(child) }
  }

  claim if tree.lies_within(id, top) { reached.has(id) }
  decreases rank(tree.ranks, id)

  if tree.items.get(id) is some(item) { walk_misses_nothing(tree, reached, top, item.parent) }
}

pub fn Tree.children(self, id: Id) -> List<Id> {
  claim every child, item in @items {
    if item.parent == id { result.has(child) }
  }

  listing = @listings.get(id) else return []
  listing.values()
}

// Returns one of the items in a folder by its position, which lasts until the folder changes.
pub fn Tree.child_at(self, id: Id, at: Size) -> Id? {
  listing = try @listings.get(id)
  if at < listing.size { listing.value_at(at) } else { none }
}

// Says whether `apply` would accept an operation.
pub fn Tree.fits(self, operation: Operation) -> Bool {
  claim result == @allows(operation)

  if operation.destination() is some(place) {
    @check_place(operation.item_id(), place.parent, place.name) catch _ { return false }
  }

  match operation {
    :create(id, _) => id != root and not @items.has(id)
    :move(id, parent, _) => @items.has(id) and not @is_within(parent, id)
    :upload(id, _) => @items.get(id) is some(item) and item.kind is :file(_)
    :delete(id) => @items.has(id)
  }
}

// Carries out an operation, or else refuses it and changes nothing.
pub fn Tree.apply(edit self, operation: Operation) fails Refusal {
  claim succeeds == (old self).allows(operation)
  claim if succeeds { @follows(old self, operation) } else { identical(self, old self) }
  claim never panics
  claim terminates

  match operation {
    :create(id, item) => @create(id, item)
    :move(id, parent, name) => @move(id, parent, name)
    :upload(id, digest) => @write(id, digest)
    :delete(id) => @delete(id)
  }
}

fn Tree.create(edit self, id: Id, item: Item) fails Refusal {
  claim succeeds == (old self).allows(:create(id, item))
  claim if succeeds { @follows(old self, :create(id, item)) } else { identical(self, old self) }

  if id == root or @items.has(id) { fail :id_in_use(id) }
  @check_place(id, item.parent, item.name)

  @items[id] = item
  @case.with_key(item.name, key => { @listings[item.parent][key] = id })
  if item.kind is :folder { @listings[id] = Map() }
  @ranks = proof_only(:raised(@ranks, SpecSet<Id>().with_key(id), rank(@ranks, item.parent) + 1))
}

fn Tree.move(edit self, id: Id, parent: Id, name: Str) fails Refusal {
  spec operation = Operation.move(id, parent, name)
  claim succeeds == (old self).allows(operation)
  claim if succeeds { @follows(old self, operation) } else { identical(self, old self) }

  item = @items.get(id) else fail :no_such_item(id)
  @check_place(id, parent, name)
  if @is_within(parent, id) { fail :inside_itself(id) }

  spec moved = SpecSet.of(@items.keys()).filter(other => @lies_within(other, id))
  @ranks = proof_only(:raised(@ranks, moved, rank(@ranks, parent) + 1))
  @case.with_key(item.name, key => { _ = @listings[item.parent].swap_remove(key) })
  @case.with_key(name, key => { @listings[parent][key] = id })
  @items[id] = Item { parent, name, kind: item.kind }
}

fn Tree.write(edit self, id: Id, digest: Str) fails Refusal {
  claim succeeds == (old self).allows(:upload(id, digest))
  claim if succeeds { @follows(old self, :upload(id, digest)) } else { identical(self, old self) }

  edit item = @items.get(id) else fail :no_such_file(id)
  if item.kind is :folder { fail :no_such_file(id) }
  item.kind = :file(digest)
}

// Empties a folder from the bottom up. It loops, since a host's stack may be too small to recurse.
fn Tree.delete(edit self, id: Id) fails Refusal {
  claim succeeds == (old self).allows(:delete(id))
  claim if succeeds { @follows(old self, :delete(id)) } else { identical(self, old self) }

  if not @items.has(id) { fail :no_such_item(id) }

  var at = id
  loop {
    invariant @items.has(at) and @items.has(id) and (old self).lies_within(at, id)
    invariant @is_pruned_from(old self, id)
    decreases (@items.size, @items.size - @ranked_up_to(at).size())

    proof parent_ranks_lower(self, at)
    if @any_child(at) is some(child) {
      proof parent_ranks_lower(self, child)
      at = child
      continue
    }

    parent = @items[at].parent
    @remove_leaf(at)
    if at == id {
      prove every other: Id {
        if (old self).lies_within(other, id) { not @items.has(other) }
      } by {
        nothing_is_left(old self, self, id, other)
      }

      return
    }

    at = parent
  }
}

// Says whether this tree is an earlier one, less some of what lay within `top`.
spec fn Tree.is_pruned_from(self, before: Tree, top: Id) -> Bool {
  every id: Id {
    @items.get(id) == before.items.get(id) or (not @items.has(id) and before.lies_within(id, top))
  }
}

proof fn nothing_is_left(before: Tree, after: Tree, top: Id, id: Id) {
  require top != root and not after.items.has(top) and after.is_pruned_from(before, top)
  claim if before.lies_within(id, top) { id != root and not after.items.has(id) }
  decreases rank(before.ranks, id)

  if before.items.get(id) is some(item) { nothing_is_left(before, after, top, item.parent) }
}

fn Tree.any_child(self, id: Id) -> Id? {
  claim if result is some(child) {
    @items.get(child) is some(item) and item.parent == id
  } else {
    every _, item in @items { item.parent != id }
  }

  listing = try @listings.get(id)
  if listing.is_empty() { none } else { listing.value_at(listing.size - 1) }
}

fn Tree.remove_leaf(edit self, id: Id) {
  require @items.has(id)
  proved require every _, item in @items { item.parent != id }
  claim every other: Id {
    @items.get(other) == if other == id { none } else { (old @items).get(other) }
  }

  claim @items.size < old @items.size

  item = @items[id]
  @case.with_key(item.name, key => { _ = @listings[item.parent].swap_remove(key) })
  @listings.swap_remove(id)
  @items.swap_remove(id)
}

// Fails unless item `id` could have this name in this folder.
fn Tree.check_place(self, id: Id, parent: Id, name: Str) fails Refusal {
  claim succeeds == @has_room(id, parent, name)

  if not is_valid_name(name) { fail :invalid_name(name) }
  if not @has_folder(parent) { fail :no_such_folder(parent) }
  if @find(parent, name) is some(holder) and holder != id { fail :name_taken(name, holder) }
}

// Says whether `id` is `top` or is somewhere under it.
pub fn Tree.is_within(self, id: Id, top: Id) -> Bool {
  claim result == @lies_within(id, top)
  claim terminates

  var at = id
  while at != top {
    invariant @lies_within(at, top) == @lies_within(id, top)
    decreases rank(@ranks, at)

    item = @items.get(at) else return false
    at = item.parent
  }

  true
}

// Any other name would make a path that leads somewhere else, or that a system call cuts short.
fn is_valid_name(name: Str) -> Bool {
  claim result == is_one_step(name)

  name != "" and name != "." and name != ".." and not name.has('/') and not name.has(0)
}
