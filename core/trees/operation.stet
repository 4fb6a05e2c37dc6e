// The four operations that change a tree.

import ./item { Digest, Id, Item }

// One step for the remote to take.
pub type Operation =
  // Makes an empty folder, or a file with its contents.
  | create(id: Id, item: Item)
  // Moves or renames an item. A folder takes along all that's in it.
  | move(id: Id, parent: Id, name: Text)
  // Replaces the contents of a file that's already there.
  | upload(id: Id, digest: Digest)
  // Removes an item. A folder takes along all that's in it.
  | delete(id: Id)

// The item that an operation names.
pub fn Operation.item_id(self) -> Id {
  match self {
    :create(id, _) | :move(id, _, _) | :upload(id, _) | :delete(id) => id
  }
}

// Says whether an operation changes the path of all that's in its item.
pub fn Operation.relocates(self) -> Bool { self is :move(_, _, _) | :delete(_) }

// Says whether an operation sends a file's contents, and so takes room on the remote.
pub fn Operation.takes_room(self) -> Bool {
  claim result == match self {
    :create(_, item) => item.kind is not :folder
    :upload(_, _) => true
    :move(_, _, _) | :delete(_) => false
  }

  self is :create(_, Item { kind: :file(_), .. }) | :upload(_, _)
}

// A name in a folder.
pub data Place { parent: Id, name: Str }

// Where an operation puts its item.
pub fn Operation.destination(self) -> Place? {
  match self {
    :create(_, item) => Place { parent: item.parent, name: item.name }
    :move(_, parent, name) => Place { parent, name }
    :upload(_, _) | :delete(_) => none
  }
}
