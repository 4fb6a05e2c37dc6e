// A tree of files and folders: the rules that it keeps, what each operation means, and how one is
// built. Its parts have the code that changes it, the code that walks it, and the lemmas.

part tree_changes, tree_walks, tree_lemmas

// A panic in an edit would close the caller's handle, and lose both trees.
must only panic explicitly

import /core/for_proofs/counting { subset_is_smaller }
import ./item { Id, Item, root }
import ./names { Case }
import ./operation { Operation }
import ./refusal { Refusal }

pub type Tree {
  pub readonly case: Case,
  // Everything but the root.
  pub readonly items: Map<Id, Item>,
  // What's in each folder, by the key of its name. The root and empty folders have an entry too.
  listings: Map<Id, Map<Text, Id>>,
  ranks: ProofOnly<Ranks> = proof_only(Ranks.flat),
}
  // No two items in a folder have the same name.
  claim every id, item in @items {
    every other_id, other in @items {
      if item.parent == other.parent and @case.is_same_name(item.name, other.name) {
        id == other_id
      }
    }
  }
  // Every item is in a folder, under a name that's safe in a path.
  claim every id, item in @items {
    id != root and is_folder(@items, item.parent) and is_one_step(item.name)
  }
  // No folder is inside itself, since an item ranks above the folder that it's in.
  claim every id, item in @items { rank(@ranks, id) > rank(@ranks, item.parent) }
  // The listings agree with the items.
  claim every id: Id { @listings.has(id) == is_folder(@items, id) }
  claim every id, item in @items {
    key = @case.key_of(item.name)
    is_text(key) and @listings.get(item.parent) is some(listing) and listing.get(key) == id
  }
  claim every parent, listing in @listings {
    every key, id in listing {
      @items.get(id) is some(item) and item.parent == parent and @case.key_of(item.name) == key
    }
  }
  claim every method { @case == old @case }

// A claim's strings are any bytes, but only one that a Text could hold can be looked up.
spec fn is_text(bytes: [u8]) -> Bool { bytes.size <= Size.max_items() and is_utf8(bytes) }

pub spec fn is_folder(items: Map<Id, Item>, id: Id) -> Bool {
  id == root or (items.get(id) is some(item) and item.kind is :folder)
}

// Says whether a name, as a path, leads exactly one step down: it has no byte that divides or ends
// a path, and it isn't just zero, one or two dots. The code has its own test, `is_valid_name`.
pub spec fn is_one_step(name: [u8]) -> Bool {
  (every byte in name { byte != '/' and byte != 0 })
    and (name.size > 2 or any byte in name { byte != '.' })
}

// Says whether some items make a real tree.
pub spec fn is_tree(items: Map<Id, Item>, case: Case) -> Bool {
  every id, item in items {
    id != root
      and is_one_step(item.name)
      and is_folder(items, item.parent)
      and reaches_root(items, id, items.size)
      and every other_id, other in items {
        if item.parent == other.parent and case.is_same_name(item.name, other.name) {
          id == other_id
        }
      }
  }
}

// Says whether going up from an item gets to the root within so many steps.
spec fn reaches_root(items: Map<Id, Item>, id: Id, steps: Int) -> Bool {
  decreases max(steps, 0)

  id == root
    or (steps > 0 and items.get(id) is some(item) and reaches_root(items, item.parent, steps - 1))
}

// A number for each id, which only proofs use. It's kept as a history of raises, since the numbers
// in a map would have a limit.
spec type Ranks = flat | raised(before: Ranks, ids: SpecSet<Id>, amount: Int)

spec fn rank(ranks: Ranks, id: Id) -> Int {
  claim result >= 0

  match ranks {
    :flat => 0
    :raised(before, ids, amount) => rank(before, id) + if ids.has(id) { max(amount, 0) } else { 0 }
  }
}

// A number that's lower for a folder than for what's in it.
pub spec fn Tree.rank_of(self, id: Id) -> Int { rank(@ranks, id) }

// Says whether `id` is `top` or is somewhere under it.
pub spec fn Tree.lies_within(self, id: Id, top: Id) -> Bool {
  claim if result { rank(@ranks, id) >= rank(@ranks, top) }
  decreases rank(@ranks, id)

  id == top or (@items.get(id) is some(item) and @lies_within(item.parent, top))
}

// Says whether item `id` could have this name in this folder.
pub spec fn Tree.has_room(self, id: Id, parent: Id, name: Str) -> Bool {
  is_one_step(name) and is_folder(@items, parent) and every other_id, other in @items {
    if other.parent == parent and @case.is_same_name(other.name, name) { other_id == id }
  }
}

// Says whether an operation makes sense in this tree.
pub spec fn Tree.allows(self, operation: Operation) -> Bool {
  match operation {
    :create(id, item) => id != root and not @items.has(id) and @has_room(id, item.parent, item.name)
    :move(id, parent, name) => {
      @items.has(id) and @has_room(id, parent, name) and not @lies_within(parent, id)
    }
    :upload(id, _) => @items.get(id) is some(item) and item.kind is :file(_)
    :delete(id) => @items.has(id)
  }
}

// Returns what the item `id` is once an operation has been carried out.
pub spec fn Tree.item_after(self, operation: Operation, id: Id) -> Item? {
  item = @items.get(id)
  match operation {
    :create(target, created) => if id == target { created } else { item }
    :move(target, parent, name) => if id == target {
      Item { ..try item, parent, name }
    } else {
      item
    }
    :upload(target, digest) => if id == target {
      Item { ..try item, kind: :file(digest) }
    } else {
      item
    }
    :delete(target) => if @lies_within(id, target) { none } else { item }
  }
}

// Says whether this tree is exactly what an operation makes of an earlier one.
pub spec fn Tree.follows(self, before: Tree, operation: Operation) -> Bool {
  @case == before.case and every id: Id { @items.get(id) == before.item_after(operation, id) }
}

pub fn Tree.new(case: Case = :sensitive) -> Tree {
  claim result.items.is_empty() and result.case == case

  var listings = Map<Id, Map<Text, Id>>()
  listings[root] = Map()
  Tree { case, items: Map(), listings }
}

// Builds the tree that has exactly these items, or else says why no tree does.
pub fn Tree.of(items: Map<Id, Item>, case: Case = :sensitive) -> Tree fails Refusal {
  claim if succeeds { result.items == items and result.case == case }
  claim if is_tree(items, case) { succeeds }
  claim never panics
  claim terminates

  var tree = Tree(case)
  for id, _ in items {
    // The tree has only items that were given, and all of those that have had their turn.
    invariant every made, item in tree.items { items.get(made) == item }
    invariant every other, _ in items { _rest.has(other) or tree.items.has(other) }

    if id == root { fail :id_in_use(root) }

    // An item's folders may be listed after it, but have to be made before it.
    var missing = List<Id>(), at = id
    while not tree.items.has(at) and items.get(at) is some(item) and at != root {
      invariant every each in missing { items.has(each) }
      invariant if missing.is_empty() { at == id } else { missing[0] == id }
      invariant every i, each in missing {
        each != root
          and not tree.items.has(each)
          and items[each].parent == if i + 1 < missing.size { missing[i + 1] } else { at }
      }

      invariant if is_tree(items, case) { reaches_root(items, at, items.size - missing.size) }
      decreases items.size - missing.size

      if missing.size == items.size { fail :inside_itself(at) }
      missing.push(at)
      at = item.parent
    }

    spec before = tree
    for index, next in reverse missing {
      invariant every made, item in tree.items { items.get(made) == item }
      invariant every made, _ in before.items { tree.items.has(made) }
      invariant index == missing.size or tree.items.has(missing[index])
      invariant every i in 0..index { not tree.items.has(missing[i]) }

      tree.create(next, items[next])
    }
  }

  tree
}

// Says whether an item has this name in this folder, under any spelling that's the same name.
pub spec fn Tree.has_name(self, id: Id, parent: Id, name: [u8]) -> Bool {
  @items.get(id) is some(item) and item.parent == parent and @case.is_same_name(item.name, name)
}

// Returns the item that has this name in this folder.
pub fn Tree.find(self, parent: Id, name: Str) -> Id? {
  claim if result is some(id) {
    @has_name(id, parent, name)
  } else {
    every id, _ in @items { not @has_name(id, parent, name) }
  }

  listing = try @listings.get(parent)
  @case.with_key(name, key => listing.get(key))
}

pub fn Tree.has_folder(self, id: Id) -> Bool {
  claim result == is_folder(@items, id)

  @listings.has(id)
}
