// Boils a long run of edits to a synced folder down to a short list of remote operations.

import ./core/audit
import ./core/planner
import ./core/tree { Id, Item, Operation, Refusal, Tree }

// A folder as the remote was last confirmed to have it, and as it is now on this machine. It keeps
// no log of edits, so its size depends only on how many items there are.
pub type SyncedFolder { confirmed: Tree, current: Tree }

// Returns a folder that's empty, both here and on the remote.
export fn SyncedFolder.new() -> SyncedFolder { SyncedFolder { confirmed: Tree(), current: Tree() } }

// Picks up from what `confirmed_items` and `current_items` returned, or from a scan of each side.
export fn SyncedFolder.restore(confirmed: Map<Id, Item>, current: Map<Id, Item>) -> SyncedFolder
    fails Refusal {
  SyncedFolder { confirmed: Tree.of(confirmed), current: Tree.of(current) }
}

// Reports a new, empty folder.
export fn SyncedFolder.create_folder(edit self, id: Id, parent: Id, name: Str) fails Refusal {
  @current.apply(:create(id, Item { parent, name, kind: :folder }))
}

// Reports a new file.
export fn SyncedFolder.create_file(edit self, id: Id, parent: Id, name: Str, digest: Str)
    fails Refusal {
  @current.apply(:create(id, Item { parent, name, kind: :file(digest) }))
}

// Reports a move or a rename. If it replaced another item, report that one's deletion first.
export fn SyncedFolder.move_to(edit self, id: Id, parent: Id, name: Str) fails Refusal {
  @current.apply(:move(id, parent, name))
}

// Reports that a file has new contents.
export fn SyncedFolder.write(edit self, id: Id, digest: Str) fails Refusal {
  @current.apply(:upload(id, digest))
}

// Reports that a file is gone, or a folder and all that was in it.
export fn SyncedFolder.delete(edit self, id: Id) fails Refusal { @current.apply(:delete(id)) }

// Returns the operations that the remote still needs, to be run in order. You can stop after any of
// them and ask again, once the outcome of each that you've started is known and confirmed.
export fn SyncedFolder.plan(self) -> List<Operation> {
  operations = planner.propose(@confirmed, @current)
  if not audit.leads_to(@confirmed, operations, @current) {
    panic("the planned operations don't lead to the current tree")
  }

  if operations.any(operation => audit.is_resent(operation, @confirmed, @current)) {
    panic("a planned operation sends what the remote already has")
  }

  operations
}

// Records that the remote has carried out an operation, whatever was edited in the meantime.
// Confirm each one once, in the order that the remote did them. If a file changed before you read
// it, confirm the digest of the bytes that you really sent.
export fn SyncedFolder.confirm(edit self, operation: Operation) fails Refusal {
  @confirmed.apply(operation)
}

// Says whether the remote is known to have exactly what's here.
export fn SyncedFolder.is_synced(self) -> Bool { @confirmed.items == @current.items }

// Says whether the remote is known to have the contents that a file has now, under whatever name.
// It's false for an id that isn't a file here.
export fn SyncedFolder.is_uploaded(self, id: Id) -> Bool {
  @current.items.get(id) is some(here)
    and here.kind is :file(_)
    and @confirmed.items.get(id) is some(there)
    and there.kind == here.kind
}

// Returns where an item is on this machine, such as "docs/cv.pdf". The root's path is empty.
export fn SyncedFolder.current_path(self, id: Id) -> Text? { @current.path(id) }

// Returns where an item is on the remote, after the operations that have been confirmed.
export fn SyncedFolder.confirmed_path(self, id: Id) -> Text? { @confirmed.path(id) }

// Returns all that's on this machine, apart from the root.
export fn SyncedFolder.current_items(self) -> Map<Id, Item> { @current.items }

// Returns all that's known to be on the remote, apart from the root.
export fn SyncedFolder.confirmed_items(self) -> Map<Id, Item> { @confirmed.items }
