// A folder whose remote keeps a name as it's spelled, but takes `b` and `B` for the same name.

import /core/model { Model, file, folder }
import /core/trees/item { Id, Item, root }
import /core/trees/operation { Operation }
import /pending { SyncedFolder }
import ./helpers { synced_with }

// Returns the list, after running it on a remote that ignores case.
fn tried_plan(synced: SyncedFolder) -> List<Operation> {
  var remote = Model { case: :ignored }
  for id, item in synced.confirmed_items() { expect remote.apply(:create(id, item)) }

  plan = synced.plan()
  for operation in plan { expect remote.apply(operation) }
  expect remote.items() == synced.current_items()
  plan
}

test "a rename waits for a name that's held in another case" {
  var synced = synced_with([(1, file(root, "a")), (2, file(root, "B"))], :ignored)
  synced.move_to(2, root, "c")
  synced.move_to(1, root, "b")
  expect tried_plan(synced) == [:move(2, root, "c"), :move(1, root, "b")]
}

test "a file is deleted before a new one takes its name in another case" {
  var synced = synced_with([(1, file(root, "Readme"))], :ignored)
  synced.delete(1)
  synced.create_file(2, root, "README", "v1")
  expect tried_plan(synced) == [:delete(1), :create(2, file(root, "README"))]
}

test "a folder steps aside for a new one that takes its name in another case" {
  var synced = synced_with([(1, folder(root, "Photos")), (2, file(1, "x"))], :ignored)
  synced.create_folder(3, root, "new")
  synced.move_to(2, 3, "x")
  synced.delete(1)
  synced.move_to(3, root, "photos")
  rest: List<Operation> = [:create(3, folder(root, "photos")), :move(2, 3, "x"), :delete(1)]
  expect tried_plan(synced) == [Operation.move(1, root, ".pending-1")] + rest

  synced.confirm(:move(1, root, ".pending-1"))
  restored = SyncedFolder.restore_with(synced.confirmed_items(), synced.current_items(), :ignored)
  expect tried_plan(restored) == rest
}

test "a temporary name isn't one that's held in another case" {
  var synced = synced_with(
    [
      (1, file(root, "a")),
      (2, file(root, "b")),
      (3, file(root, ".PENDING-1")),
      (4, file(root, ".Pending-2")),
    ],
    :ignored,
  )
  synced.move_to(1, root, "spare")
  synced.move_to(2, root, "A")
  synced.move_to(1, root, "B")
  expect tried_plan(synced)
    == [:move(1, root, ".pending-1-2"), :move(2, root, "A"), :move(1, root, "B")]
}

test "a change of case alone takes one move" {
  var synced = synced_with([(1, file(root, "photo.JPG"))], :ignored)
  synced.move_to(1, root, "photo.jpg")
  expect not synced.is_synced() and synced.is_uploaded(1)
  expect tried_plan(synced) == [:move(1, root, "photo.jpg")]
  expect synced.confirmed_path(1) == "photo.JPG" and synced.current_path(1) == "photo.jpg"

  synced.confirm(:move(1, root, "photo.jpg"))
  expect synced.confirmed_path(1) == "photo.jpg" and synced.is_synced()
}

test "an edit, a confirmation or a restore can't give two items the same name" {
  one = Map<Id, Item>.of_pairs([(1, file(root, "Été"))])
  var synced = SyncedFolder.restore_with(one, one, :ignored)
  expect synced.create_file(2, root, "éTÉ", "v1") fails :name_taken("éTÉ", 1)
  expect synced.confirm(:create(2, file(root, "éTÉ"))) fails :name_taken("éTÉ", 1)
  expect synced.current_items() == one and synced.confirmed_items() == one

  both = Map<Id, Item>.of_pairs([(1, file(root, "Été")), (2, file(root, "éTÉ"))])
  expect SyncedFolder.restore_with(both, one, :ignored) fails :name_taken("éTÉ", 1)
  expect SyncedFolder.restore_with(one, both, :ignored) fails :name_taken("éTÉ", 1)

  synced.create_folder(3, root, "other")
  synced.create_file(2, 3, "éTÉ", "v1")
  expect synced.move_to(2, root, "éTÉ") fails :name_taken("éTÉ", 1)
  expect tried_plan(synced).size == 2
}

// The model folds with the same tables as the library, so these pairs are from Unicode's own list.
test "names that are equal under simple case folding are the same" {
  (first, second) = each(("ς", "Σ"), ("ſ", "S"), ("ẞ", "ß"), ("Ⱥ", "ⱥ"), ("ǅ", "Ǆ"), ("𐐀", "𐐨"))
  var synced = synced_with([(1, file(root, first))], :ignored)
  expect synced.create_folder(2, root, second) fails :name_taken(_, 1)
}

test "full folding, Turkish rules and normalizing don't make two names the same" {
  (first, second) =
    each(("straße", "STRASSE"), ("ﬁ", "fi"), ("İ", "i"), ("ı", "I"), ("\u{e9}", "e\u{301}"))
  var synced = synced_with([(1, file(root, first))], :ignored)
  synced.create_folder(2, root, second)
  expect tried_plan(synced) == [:create(2, folder(root, second))]
}

test "case matters to a client that says nothing of it" {
  var synced = if each(true, false) { SyncedFolder() } else { SyncedFolder.restore(Map(), Map()) }
  synced.create_file(3, root, "a", "v1")
  synced.create_file(4, root, "A", "v1")
  synced.create_file(1, root, "Readme", "v1")
  for operation in synced.plan() { synced.confirm(operation) }

  synced.delete(1)
  synced.create_file(2, root, "README", "v1")
  expect synced.plan() == [:create(2, file(root, "README")), :delete(1)]
}
