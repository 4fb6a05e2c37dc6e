// A folder whose remote keeps a name as it's spelled, but takes `b` and `B` for the same name.

import /core/model { Model, file, folder }
import /core/tree { Id, Item, Operation, root }
import /pending { SyncedFolder }

// Both sides start with these items.
fn synced_with(items: [(Id, Item)]) -> SyncedFolder {
  SyncedFolder.restore_with(Map.of_pairs(items), Map.of_pairs(items), :ignored)
}

// Returns the list, after running it on a remote that ignores case.
fn tried_plan(synced: SyncedFolder) -> List<Operation> {
  var remote = Model { case: :ignored }
  for id, item in synced.confirmed_items() { expect remote.apply(:create(id, item)) }

  plan = synced.plan()
  for operation in plan { expect remote.apply(operation) }
  expect remote.items() == synced.current_items()
  plan
}

test "a rename waits for a name that's held in another case" {
  var synced = synced_with([(1, file(root, "a")), (2, file(root, "B"))])
  synced.move_to(2, root, "c")
  synced.move_to(1, root, "b")
  expect tried_plan(synced) == [:move(2, root, "c"), :move(1, root, "b")]
}

test "a file is deleted before a new one takes its name in another case" {
  var synced = synced_with([(1, file(root, "Readme"))])
  synced.delete(1)
  synced.create_file(2, root, "README", "v1")
  expect tried_plan(synced) == [:delete(1), :create(2, file(root, "README"))]
}

test "a folder steps aside for a new one that takes its name in another case" {
  var synced = synced_with([(1, folder(root, "Photos")), (2, file(1, "x"))])
  synced.create_folder(3, root, "new")
  synced.move_to(2, 3, "x")
  synced.delete(1)
  synced.move_to(3, root, "photos")
  rest: List<Operation> = [:create(3, folder(root, "photos")), :move(2, 3, "x"), :delete(1)]
  expect tried_plan(synced) == [Operation.move(1, root, ".pending-1")] + rest
}
