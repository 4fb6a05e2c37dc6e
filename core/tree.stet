// A tree of files and folders, and the four operations that change one.

// The identity of a file or a folder, which stays the same when it's moved or edited.
pub type Id = u64

// The synced folder itself. It's always there, and can't be moved or deleted.
export const root: Id = 0

// Stands for a file's contents, as a hash of its bytes does. Equal digests mean equal contents.
pub type Digest = Text

pub type Kind = folder | file(Digest)

// A file or a folder, and where it is.
pub data Item { parent: Id, name: Text, kind: Kind }

// One step for the remote to take.
pub type Operation =
  // Makes an empty folder, or a file with its contents.
  | create(id: Id, item: Item)
  // Moves or renames an item. A folder takes along all that's in it.
  | move(id: Id, parent: Id, name: Text)
  // Replaces the contents of a file that's already there.
  | upload(id: Id, digest: Digest)
  // Removes an item. A folder takes along all that's in it.
  | delete(id: Id)

// Why a change doesn't fit the tree.
pub type Refusal =
  | no_such_item(Id)
  | no_such_file(Id)
  | no_such_folder(Id)
  | id_in_use(Id)
  | invalid_name(Text)
  | name_taken(name: Text, holder: Id)
  | inside_itself(Id)

Refusal is Shown {
  fn text(self) -> Text {
    match self {
      :no_such_item(id) => "there's no item {id} in the synced folder"
      :no_such_file(id) => "there's no file {id}"
      :no_such_folder(id) => "there's no folder {id}"
      :id_in_use(id) => "the id {id} is already in use"
      :invalid_name(name) => "\"{name}\" can't be the name of a file or a folder"
      :name_taken(name, holder) => "item {holder} already has the name \"{name}\""
      :inside_itself(id) => "folder {id} would be inside itself"
    }
  }
}

pub type Tree {
  // Everything but the root.
  pub readonly items: Map<Id, Item>,
  // What's in each folder, by name. The root and empty folders have an entry too.
  listings: Map<Id, Map<Text, Id>>,
}

pub fn Tree.new() -> Tree {
  var listings = Map<Id, Map<Text, Id>>()
  listings[root] = Map()
  Tree { items: Map(), listings }
}

// Builds the tree that has exactly these items, or else says why no tree does.
pub fn Tree.of(items: Map<Id, Item>) -> Tree fails Refusal {
  var tree = Tree()
  for id, _ in items {
    if id == root { fail :id_in_use(root) }

    // An item's folders may be listed after it, but have to be made before it.
    var missing = List<Id>(), at = id
    while not tree.items.has(at) and items.get(at) is some(item) and at != root {
      if missing.size == items.size { fail :inside_itself(at) }
      missing.push(at)
      at = item.parent
    }

    for _, next in reverse missing { tree.create(next, items[next]) }
  }

  tree
}

// Returns the item that has this name in this folder.
pub fn Tree.find(self, parent: Id, name: Str) -> Id? { (try @listings.get(parent)).get(name) }

pub fn Tree.has_folder(self, id: Id) -> Bool { @listings.has(id) }

// Returns the names from the root down to an item, joined by slashes.
pub fn Tree.path(self, id: Id) -> Text? {
  var names = List<Str>(), at = id
  while at != root {
    item = try @items.get(at)
    names.push(item.name)
    at = item.parent
  }

  names.reverse()
  names.join("/")
}

// Counts the folders that an item is in, including the root.
pub fn Tree.depth(self, id: Id) -> Int {
  var depth = 0, at = id
  while @items.get(at) is some(item) {
    depth += 1
    at = item.parent
  }

  depth
}

// Carries out an operation, or else refuses it and changes nothing.
pub fn Tree.apply(edit self, operation: Operation) fails Refusal {
  match operation {
    :create(id, item) => @create(id, item)
    :move(id, parent, name) => @move(id, parent, name)
    :upload(id, digest) => @write(id, digest)
    :delete(id) => @delete(id)
  }
}

fn Tree.create(edit self, id: Id, item: Item) fails Refusal {
  if id == root or @items.has(id) { fail :id_in_use(id) }
  @check_place(id, item.parent, item.name)

  @items[id] = item
  @listings[item.parent][item.name] = id
  if item.kind is :folder { @listings[id] = Map() }
}

fn Tree.move(edit self, id: Id, parent: Id, name: Str) fails Refusal {
  item = @items.get(id) else fail :no_such_item(id)
  @check_place(id, parent, name)
  if @is_within(parent, id) { fail :inside_itself(id) }

  @listings[item.parent].swap_remove(item.name)
  @listings[parent][name] = id
  @items[id] = Item { parent, name, kind: item.kind }
}

fn Tree.write(edit self, id: Id, digest: Str) fails Refusal {
  edit item = @items.get(id) else fail :no_such_file(id)
  if item.kind is :folder { fail :no_such_file(id) }
  item.kind = :file(digest)
}

// Empties a folder from the bottom up. It loops, since a host's stack may be too small to recurse.
fn Tree.delete(edit self, id: Id) fails Refusal {
  if not @items.has(id) { fail :no_such_item(id) }

  var at = id
  loop {
    if @any_child(at) is some(child) {
      at = child
      continue
    }

    parent = @items[at].parent
    @remove_leaf(at)
    if at == id { return }
    at = parent
  }
}

fn Tree.any_child(self, id: Id) -> Id? {
  listing = try @listings.get(id)
  if listing.is_empty() { none } else { listing.value_at(listing.size - 1) }
}

fn Tree.remove_leaf(edit self, id: Id) {
  item = @items[id]
  @listings[item.parent].swap_remove(item.name)
  @listings.swap_remove(id)
  @items.swap_remove(id)
}

// Fails unless item `id` could have this name in this folder.
fn Tree.check_place(self, id: Id, parent: Id, name: Str) fails Refusal {
  if not is_valid_name(name) { fail :invalid_name(name) }
  if not @has_folder(parent) { fail :no_such_folder(parent) }
  if @find(parent, name) is some(holder) and holder != id { fail :name_taken(name, holder) }
}

// Says whether `id` is `top` or is somewhere under it.
pub fn Tree.is_within(self, id: Id, top: Id) -> Bool {
  var at = id
  while at != top {
    item = @items.get(at) else return false
    at = item.parent
  }

  true
}

// Any other name would make a path that leads somewhere else, or that a system call cuts short.
fn is_valid_name(name: Str) -> Bool {
  name != "" and name != "." and name != ".." and not name.has('/') and not name.has(0)
}
