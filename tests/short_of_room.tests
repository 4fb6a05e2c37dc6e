// Asking for work while the remote is short of room, case by case.

import /core/model { file, folder }
import /core/trees/item { Id, Item, root }
import /core/trees/operation { Operation }
import /pending { SyncedFolder }
import ./helpers { ask, fail_on, finish, finish_all, restarted, synced_with }

// Both sides start with these items, and room is short.
fn short_with(items: [(Id, Item)]) -> SyncedFolder {
  var synced = synced_with(items)
  synced.set_short_of_room(true)
  synced
}

test "a delete goes ahead of a create that was refused, which waits for its retry" {
  var synced = synced_with([(1, file(root, "a"))])
  synced.delete(1)
  synced.create_file(2, root, "b", "v1")
  expect ask(edit synced) == [:create(2, file(root, "b"))]
  fail_on(edit synced, 2)
  expect ask(edit synced) == []

  synced.set_short_of_room(true)
  expect ask(edit synced) == [:delete(1)]
  finish(edit synced, 1)
  expect ask(edit synced) == []
  synced.retry_all()
  expect ask(edit synced) == [:create(2, file(root, "b"))]
  finish(edit synced, 2)
  expect synced.is_synced()
}

test "a delete comes first, and files wait for it but moves and new folders don't" {
  var synced = short_with([
    (1, folder(root, "a")),
    (2, file(1, "b")),
    (3, file(1, "c")),
    (4, file(root, "d")),
    (5, file(root, "e")),
  ])

  synced.write(4, "v2")
  synced.move_to(5, root, "f")
  synced.create_folder(6, root, "g")
  synced.create_file(7, root, "h", "v1")
  synced.delete(1)
  expect synced.ask_for_work(1).map(job => job.operation) == [:delete(1)]
  expect ask(edit synced) == [:move(5, root, "f"), :create(6, folder(root, "g"))]
  expect ask(edit synced) == []
  finish(edit synced, 1)
  expect ask(edit synced) == [:upload(4, "v2"), :create(7, file(root, "h"))]
}

test "a delete that's set aside holds up no file, and its retry waits for none" {
  var synced = short_with([(1, file(root, "a")), (2, file(root, "b"))])
  synced.delete(1)
  synced.delete(2)
  synced.create_file(3, root, "c", "v1")
  expect ask(edit synced) == [:delete(1), :delete(2)]
  fail_on(edit synced, 1)
  expect ask(edit synced) == []
  finish(edit synced, 2)
  expect ask(edit synced) == [:create(3, file(root, "c"))]
  synced.retry(:delete(1))
  expect ask(edit synced) == [:delete(1)] and synced.under_way().size == 2
}

test "a file waits for a delete that's waiting for an upload" {
  var synced = short_with([(1, folder(root, "a")), (2, file(1, "b"))])
  synced.write(2, "v2")
  expect ask(edit synced) == [:upload(2, "v2")]
  synced.delete(1)
  synced.create_file(3, root, "c", "v1")
  expect ask(edit synced) == []
  if each(true, false) { finish(edit synced, 2) } else { fail_on(edit synced, 2) }
  expect ask(edit synced) == [:delete(1)]
  finish(edit synced, 1)
  expect ask(edit synced) == [:create(3, file(root, "c"))]
}

test "the list stays as it is, and files go on once room isn't short or after a restart" {
  var synced = short_with([(1, file(root, "a"))])
  synced.delete(1)
  synced.create_file(2, root, "b", "v1")
  expect synced.plan() == [:create(2, file(root, "b")), :delete(1)]
  expect ask(edit synced) == [:delete(1)]
  if each(true, false) { synced.set_short_of_room(false) } else { synced = restarted(synced) }
  expect ask(edit synced) == [:create(2, file(root, "b"))] and synced.under_way().size == 2
}

test "files wait for a delete under way that's no longer needed" {
  var synced = short_with([(1, file(root, "a"))])
  synced.delete(1)
  expect ask(edit synced) == [:delete(1)]
  synced.create_file(1, root, "a", "v1")
  synced.create_file(2, root, "b", "v1")
  expect ask(edit synced) == []
  if each(true, false) {
    fail_on(edit synced, 1)
    expect ask(edit synced) == [:create(2, file(root, "b"))]
  } else {
    finish(edit synced, 1)
    expect ask(edit synced) == [:create(1, file(root, "a")), :create(2, file(root, "b"))]
  }
}

test "a folder isn't deleted with a file in it that's to stay, and new files wait for both" {
  var synced = short_with([(1, folder(root, "a")), (2, file(1, "b"))])
  synced.move_to(2, root, "b")
  synced.delete(1)
  synced.create_file(3, root, "c", "v1")
  rescue = Operation.move(2, root, "b")
  expect ask(edit synced) == [rescue]
  fail_on(edit synced, 2)
  expect ask(edit synced) == [] and synced.set_aside() == [rescue]
  synced.retry_all()
  expect ask(edit synced) == [rescue]
  finish(edit synced, 2)
  expect ask(edit synced) == [:delete(1)]
}

test "files don't wait for the delete of an item that went with its folder" {
  var synced = short_with([(1, folder(root, "a")), (2, file(1, "b"))])
  synced.delete(1)
  expect ask(edit synced) == [:delete(1)]
  synced.create_folder(1, root, "a")
  synced.create_file(3, root, "c", "v1")
  expect ask(edit synced) == []
  finish(edit synced, 1)
  expect ask(edit synced) == [:create(1, folder(root, "a")), :create(3, file(root, "c"))]
}

test "a needless create that's done makes a delete, which goes ahead of what was ready" {
  var synced = short_with([])
  synced.create_file(1, root, "a", "v1")
  expect ask(edit synced) == [:create(1, file(root, "a"))]
  synced.delete(1)
  for id in 2..=4 { synced.create_file(u64(id), root, "{id}", "v1") }
  expect synced.ask_for_work(1).size == 1
  finish(edit synced, 1)
  expect ask(edit synced) == [:delete(1)]
}

// Folder 1 holds files 2 and 3, and then it's deleted.
fn with_folder_deleted() -> SyncedFolder {
  var synced = short_with([(1, folder(root, "a")), (2, file(1, "b")), (3, file(1, "c"))])
  synced.delete(1)
  synced
}

// File 3 is put back in a new folder that has the id of file 2, so 2 has to go ahead of folder 1.
fn make_cycle(edit synced: SyncedFolder) {
  synced.create_folder(2, root, "d")
  synced.create_file(3, 2, "c", "v1")
}

test "a delete that breaks a cycle comes first too, and so does its retry" {
  var synced = with_folder_deleted()
  make_cycle(edit synced)
  for id in 4..=6 { synced.create_folder(u64(id), root, "{id}") }
  expect synced.ask_for_work(1).map(job => job.operation) == [:delete(2)]
  fail_on(edit synced, 2)
  expect synced.ask_for_work(1).size == 1
  synced.retry(:delete(2))
  expect synced.ask_for_work(1).map(job => job.operation) == [:delete(2)]
  expect finish_all(edit synced).last() == :delete(1) and synced.is_synced()
}

test "files wait for a delete that breaks a cycle, though its folder's delete is set aside" {
  var synced = with_folder_deleted()
  expect ask(edit synced) == [:delete(1)]
  fail_on(edit synced, 1)

  // That delete may first have to wait for a needless upload.
  is_held_up = each(true, false)
  if is_held_up {
    synced.create_file(2, root, "b", "v2")
    expect ask(edit synced) == [:move(2, root, "b")]
    fail_on(edit synced, 2)
    expect ask(edit synced) == [:upload(2, "v2")]
    synced.delete(2)
  }

  make_cycle(edit synced)
  synced.create_file(4, root, "e", "v1")
  if is_held_up {
    expect ask(edit synced) == []
    finish(edit synced, 2)
  }

  expect ask(edit synced) == [:delete(2)]
  expect ask(edit synced) == []
  finish(edit synced, 2)
  expect ask(edit synced) == [:create(2, folder(root, "d")), :create(4, file(root, "e"))]
}

test "a delete comes first when a move closes its cycle through a folder that's inside out" {
  var synced = short_with([
    (1, folder(root, "a")),
    (2, file(1, "b")),
    (3, folder(1, "c")),
    (4, folder(3, "d")),
    (5, folder(3, "e")),
    (6, folder(root, "f")),
  ])

  synced.delete(2)
  synced.create_folder(2, root, "b")
  for (id, parent) in [(u64(4), u64(2)), (5, 4), (3, 5)] { synced.move_to(id, parent, "a") }
  synced.delete(1)
  synced.move_to(6, root, "g")
  expect synced.ask_for_work(1).map(job => job.operation) == [:move(5, 4, "a")]
  finish(edit synced, 5)
  expect synced.ask_for_work(1).map(job => job.operation) == [:delete(2)]
}

test "deletes go last again once room isn't short, and first again once it is" {
  var synced = short_with([(1, file(root, "a")), (2, file(root, "b"))])
  synced.delete(1)
  synced.delete(2)
  synced.create_file(3, root, "c", "v1")
  expect synced.ask_for_work(1).map(job => job.operation) == [:delete(1)]
  synced.set_short_of_room(false)
  expect ask(edit synced) == [:create(3, file(root, "c"))]
  finish(edit synced, 1)
  expect ask(edit synced) == []
  synced.set_short_of_room(true)
  expect ask(edit synced) == [:delete(2)]
  expect synced.under_way().map(job => job.operation.item_id()) == [3, 2]
}
