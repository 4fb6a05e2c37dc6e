import ./core/model { file, folder }
import ./core/trees/item { root }

// Both sides have docs/ and docs/cv.
fn synced_sample() -> SyncedFolder {
  items = Map<Id, Item>.of_pairs([(1, folder(root, "docs")), (2, file(1, "cv", "v1"))])
  SyncedFolder.restore(items, items)
}

test "an edit changes only the current tree, and a confirmation only the confirmed one" {
  var synced = synced_sample()
  expect synced.is_synced()
  synced.move_to(1, root, "papers")
  expect synced.current_path(2) == "papers/cv" and synced.confirmed_path(2) == "docs/cv"
  expect synced.is_uploaded(2) and not synced.is_synced()

  synced.move_to(1, root, "work")
  synced.confirm(:move(1, root, "papers"))
  expect synced.current_path(2) == "work/cv" and synced.confirmed_path(2) == "papers/cv"
  synced.confirm(:move(1, root, "work"))
  expect synced.is_synced()
}

test "confirming an older upload doesn't mark newer contents as synced" {
  var synced = synced_sample()
  synced.write(2, "v2")
  synced.write(2, "v3")
  synced.confirm(:upload(2, "v2"))
  expect not synced.is_uploaded(2) and not synced.is_synced()
  synced.confirm(:upload(2, "v3"))
  expect synced.is_uploaded(2) and synced.is_synced()
}

test "an edit that's undone during its upload has to be undone on the remote too" {
  var synced = synced_sample()
  synced.write(2, "v2")
  synced.write(2, "v1")
  synced.confirm(:upload(2, "v2"))
  expect not synced.is_uploaded(2) and not synced.is_synced()
}

test "only a file that's here can be uploaded" {
  var synced = synced_sample()
  synced.delete(2)
  expect not synced.is_uploaded(each(root, 1, 2, 3))
}

test "a confirmation of what the remote couldn't have done is refused" {
  var synced = synced_sample()
  synced.create_folder(3, root, "new")
  synced.create_file(4, 3, "note", "v1")
  expect synced.confirm(:create(4, file(3, "note"))) fails :no_such_folder(3)
  expect synced.confirm(:upload(4, "v1")) fails :no_such_file(4)
  expect synced.confirmed_items() == synced_sample().confirmed_items()
}

test "pending work outlasts a restart" {
  var synced = synced_sample()
  synced.move_to(2, root, "cv")
  restored = SyncedFolder.restore(synced.confirmed_items(), synced.current_items())
  expect restored.current_path(2) == "cv" and restored.confirmed_path(2) == "docs/cv"
}

test "work that cancels out needs no operations" {
  var synced = synced_sample()
  synced.create_folder(3, root, "scratch")
  synced.create_file(4, 3, "draft", "v1")
  synced.move_to(2, 3, "cv")
  synced.write(2, "v2")
  synced.move_to(2, 1, "cv")
  synced.write(2, "v1")
  synced.delete(3)
  expect synced.plan() == []
}

test "a file that's deleted while it's being created is then deleted on the remote" {
  var synced = synced_sample()
  synced.create_file(3, root, "draft", "v1")
  under_way = synced.plan()[0]
  synced.delete(3)
  synced.confirm(under_way)
  expect synced.plan() == [:delete(3)]
}

test "a file that's edited and moved while it's being created gets just those changes" {
  var synced = synced_sample()
  synced.create_file(3, root, "draft", "v1")
  under_way = synced.plan()[0]
  synced.write(3, "v2")
  synced.move_to(3, 1, "final")
  synced.confirm(under_way)
  expect synced.plan() == [:move(3, 1, "final"), :upload(3, "v2")]
}

test "an older upload that's confirmed after a newer one is uploaded over" {
  var synced = synced_sample()
  synced.write(2, "v3")
  synced.confirm(:upload(2, "v3"))
  synced.confirm(:upload(2, "v2"))
  expect synced.plan() == [:upload(2, "v3")]
}

test "a deleted folder and its file are put back one at a time" {
  var synced = synced_sample()
  synced.delete(1)
  synced.create_folder(1, root, "docs")
  expect not synced.is_synced() and synced.plan() == [:delete(2)]
  synced.create_file(2, root, "cv", "v1")
  expect synced.plan() == [:move(2, root, "cv")]
  synced.move_to(2, 1, "cv")
  expect synced.plan() == [] and synced.is_synced()
}
