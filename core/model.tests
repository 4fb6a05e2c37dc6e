// A slow and obvious remote for the tests. It knows items by their whole paths, as a disk does, and
// calls nothing of the library's.

import random
import unicode
import /core/trees/item { Id, Item, Kind }
import /core/trees/names { Case }
import /core/trees/operation { Operation }

pub data Entry { id: Id, path: List<Text>, kind: Kind }

pub data Model {
  case: Case = :sensitive,
  entries: List<Entry> = [Entry { id: 0, path: [], kind: :folder }],
}

pub fn Model.is_same_name(self, a: Str, b: Str) -> Bool {
  if @case == :ignored { unicode.equals_no_case(a, b) } else { a == b }
}

pub fn Model.entry(self, id: Id) -> Entry? { @entries.first_where(entry => entry.id == id) }

// Returns false, and changes nothing, if a disk would refuse the operation.
pub fn Model.apply(edit self, operation: Operation) -> Bool {
  match operation {
    :create(id, item) => {
      path = @free_path(id, item.parent, item.name) else return false
      if @entry(id) is not none { return false }
      @entries.push(Entry { id, path, kind: item.kind })
    }
    :move(id, parent, name) => {
      to = @free_path(id, parent, name) else return false
      from = (@entry(id) else return false).path
      if is_under(to[..to.size - 1], from) { return false }
      for edit entry in @entries {
        if is_under(entry.path, from) { entry.path = to + entry.path[from.size..] }
      }
    }
    :upload(id, digest) => {
      at = @entries.find_where(entry => entry.id == id and entry.kind != :folder) else return false
      @entries[at].kind = :file(digest)
    }
    :delete(id) => {
      top = (@entry(id) else return false).path
      if top.is_empty() { return false }
      @entries.retain(entry => not is_under(entry.path, top))
    }
  }

  true
}

fn Model.free_path(self, id: Id, parent: Id, name: Text) -> List<Text>? {
  folder = try @entry(parent)
  if folder.kind != :folder or name is "" | "." | ".." { return none }
  if name.bytes.any(byte => byte is '/' | 0) { return none }
  if @holder(parent, name) is some(holder) and holder != id { none } else { folder.path + [name] }
}

pub fn is_under(path: [Text], top: [Text]) -> Bool { path.first_items(top.size) == top }

pub fn Model.holder(self, parent: Id, name: Text) -> Id? {
  above = (try @entry(parent)).path
  @entries.first_where(entry => {
    entry.path.size == above.size + 1
      and is_under(entry.path, above)
      and @is_same_name(entry.path[above.size], name)
  })?.id
}

pub fn Model.is_within(self, id: Id, top: Id) -> Bool {
  @entry(id) is some(inner) and @entry(top) is some(outer) and is_under(inner.path, outer.path)
}

pub fn Model.items(self) -> Map<Id, Item> {
  var items = Map<Id, Item>()
  for entry in @entries {
    name = entry.path.last() else continue
    above = entry.path[..entry.path.size - 1]
    parent = @entries.first_where(other => other.path == above) else panic("an entry has a folder")
    items[entry.id] = Item { parent: parent.id, name, kind: entry.kind }
  }

  items
}

pub fn folder(parent: Id, name: Str) -> Item { Item { parent, name, kind: :folder } }

pub fn file(parent: Id, name: Str, digest: Str = "v1") -> Item {
  Item { parent, name, kind: :file(digest) }
}

// A kind of remote, and the names that a test draws from.
pub data World { case: Case, names: List<Text> }

// Three names, in two spellings each. The Kelvin sign folds to a k, which has fewer bytes.
pub const spellings: List<Text> = ["a", "A", "é", "É", "k", "\u{212a}"]

pub const worlds: List<World> = [
  World { case: :sensitive, names: ["a", "b", "c"] },
  World { case: :sensitive, names: spellings },
  World { case: :ignored, names: spellings },
]

// Draws an operation, which may not fit. There are few ids and names, so that they often meet.
pub fn random_operation(edit rng: random.Rng, id_count: Int, names: [Text]) -> Operation {
  id = u64(rng.below(id_count + 1))
  parent = if rng.below(3) == 0 { 0 } else { u64(rng.below(id_count + 1)) }
  name = names[rng.below(names.size)]
  digest = "v{rng.below(3)}"
  match rng.below(16) {
    0..=3 => :create(id, folder(parent, name))
    4..=5 => :create(id, file(parent, name, digest))
    6..=12 => :move(id, parent, name)
    13..=14 => :upload(id, digest)
    else => :delete(id)
  }
}

// Draws a tree of most of the items 1 to `count`. A few are files, so an id may change its type.
pub fn random_tree(
  edit rng: random.Rng,
  count: Int,
  names: [Text],
  case: Case = :sensitive,
) -> Model {
  var ids = List.filled_by(count, at => Id(at + 1)), tree = Model { case }
  rng.shuffle(edit ids)
  for id in ids {
    if rng.below(10) == 0 { continue }
    kind: Kind = if rng.below(6) == 0 { :file("v{rng.below(2)}") } else { :folder }
    for _ in 0..10 {
      parent = tree.entries[rng.below(tree.entries.size)].id
      if tree.apply(:create(id, Item { parent, name: names[rng.below(names.size)], kind })) {
        break
      }
    }
  }

  tree
}
