// How asks find and break cycles, case by case.

import /core/asks/under_way { Job, SavedWork }
import /core/model { file, folder }
import /core/trees/item { Id, Item, root }
import /core/trees/operation { Operation }
import /pending { SyncedFolder }
import ./helpers { ask, fail_on, finish, finish_all, synced_with }
import ./judge { is_temporary }

// Files 1 to 4 are a, b, c and d, and then each pair that's given swaps names.
fn swapped(pairs: [(Id, Id)]) -> SyncedFolder {
  names: List<Text> = ["a", "b", "c", "d"]
  var synced = synced_with(List.filled_by(4, at => (Id(at + 1), file(root, names[at]))))
  for (one, other) in pairs {
    synced.move_to(one, root, "swap")
    synced.move_to(other, root, names[Int(one) - 1])
    synced.move_to(one, root, names[Int(other) - 1])
  }

  synced
}

test "two swaps are broken side by side, each with one temporary name" {
  var synced = swapped([(1, 2), (3, 4)])
  expect ask(edit synced) == [:move(1, root, ".pending-1"), :move(3, root, ".pending-3")]
  expect ask(edit synced) == []
  done = finish_all(edit synced)
  expect done.size == 6 and done.all(operation => operation is :move(_, _, _))
  expect synced.is_synced()
}

test "a cycle waits for the retry of a temporary name that failed" {
  var synced = swapped([(1, 2)])
  step_aside = Operation.move(1, root, ".pending-1")
  expect ask(edit synced) == [step_aside]
  fail_on(edit synced, 1)
  if each(true, false) { synced.write(4, "v1") }
  expect ask(edit synced) == [] and synced.set_aside() == [step_aside]
  synced.retry(step_aside)
  expect ask(edit synced) == [step_aside]

  // Once an edit has undone the cycle, nothing needs the temporary name.
  fail_on(edit synced, 1)
  synced.move_to(1, root, "e")
  expect synced.set_aside() == [] and ask(edit synced) == [:move(1, root, "e")]
}

test "a cycle that a needless move is breaking gets a temporary name only if that fails" {
  var synced = swapped([])
  synced.move_to(2, root, "e")
  expect ask(edit synced) == [:move(2, root, "e")]
  synced.move_to(1, root, "b")
  synced.move_to(2, root, "a")
  expect ask(edit synced) == []
  is_done = each(true, false)
  if is_done { finish(edit synced, 2) } else { fail_on(edit synced, 2) }
  expect finish_all(edit synced).count(is_temporary) == if is_done { 0 } else { 1 }
  expect synced.is_synced()
}

test "a needless move that's done can make a cycle" {
  var synced = swapped([])
  synced.move_to(2, root, "e")
  expect ask(edit synced) == [:move(2, root, "e")]
  synced.move_to(2, root, "swap")
  synced.move_to(1, root, "e")
  synced.move_to(2, root, "a")
  expect ask(edit synced) == []
  finish(edit synced, 2)
  expect finish_all(edit synced).count(is_temporary) == 1 and synced.is_synced()
}

test "a long upload doesn't keep the rest of its cycle from moving" {
  var synced = swapped([])
  synced.write(1, "v2")
  expect ask(edit synced) == [:upload(1, "v2")]
  for (id, name) in [(u64(1), "swap"), (3, "a"), (2, "c"), (1, "b")] {
    synced.move_to(id, root, name)
  }

  [step_aside] = ask(edit synced) else panic("there's one cycle")
  expect is_temporary(step_aside) and step_aside.item_id() != 1
}

test "a folder steps aside for a file in it, though another file's move out has failed" {
  var synced = synced_with([(1, folder(root, "a")), (2, file(1, "x")), (3, file(1, "y"))])
  (stuck, heir) = each((u64(2), u64(3)), (3, 2))
  synced.move_to(stuck, root, "x?")
  synced.move_to(heir, root, "swap")
  synced.delete(1)
  synced.move_to(heir, root, "a")
  expect ask(edit synced) == [:move(stuck, root, "x?")]
  fail_on(edit synced, stuck)
  expect finish_all(edit synced) == [:move(1, root, ".pending-1"), :move(heir, root, "a")]
}

test "a cycle that a job is breaking doesn't hide another through the same name" {
  var synced = synced_with([
    (1, folder(root, "a")),
    (2, file(1, "x")),
    (3, file(1, "y")),
    (4, file(root, "b")),
    (5, file(root, "c")),
  ])
  busy = each(u64(4), 5)
  synced.move_to(busy, root, "d")
  expect ask(edit synced) == [:move(busy, root, "d")]

  // Folder 1 can't go until 2 and 3 have the names of 4 and 5, which need a folder with its name.
  synced.move_to(1, root, "gone")
  synced.create_folder(6, root, "a")
  synced.move_to(4, 6, "b")
  synced.move_to(5, 6, "c")
  synced.move_to(2, root, "b")
  synced.move_to(3, root, "c")
  synced.delete(1)
  [step_aside] = ask(edit synced) else panic("one cycle is left")
  expect is_temporary(step_aside)
}

test "a cycle gets no temporary name while a delete is taking one of its items away" {
  var synced = synced_with([(1, folder(root, "docs")), (2, file(1, "a")), (3, file(root, "b"))])
  synced.delete(1)
  expect ask(edit synced) == [:delete(1)]
  synced.create_folder(1, root, "docs")
  synced.move_to(3, 1, "a")
  synced.create_file(2, root, "b", "v1")
  expect ask(edit synced) == []
  expect not finish_all(edit synced).any(is_temporary) and synced.is_synced()
}

test "a needless move can close a long cycle through a folder that's turned inside out" {
  var synced = synced_with([
    (1, folder(root, "outer")),
    (2, folder(1, "inner")),
    (3, file(root, "a")),
    (4, file(root, "b")),
    (5, file(root, "c")),
  ])

  synced.move_to(3, root, "d")
  expect ask(edit synced) == [:move(3, root, "d")]
  synced.move_to(3, root, "swap")
  synced.move_to(2, root, "d")
  synced.move_to(1, 2, "outer")
  synced.move_to(5, root, "outer")
  synced.move_to(4, root, "c")
  synced.move_to(3, root, "b")
  expect finish_all(edit synced).count(is_temporary) == 1 and synced.is_synced()
}

test "a needless retry starts no search for cycles, but has its place in one that another starts" {
  remote = Map<Id, Item>.of_pairs([
    (1, folder(root, "a")),
    (2, folder(1, "a")),
    (3, folder(root, "b")),
    (4, folder(3, "a")),
  ])
  goal = Map<Id, Item>.of_pairs([(4, folder(root, "a")), (2, folder(root, "b"))])
  needless = Operation.move(2, 1, ".pending-2")
  work = SavedWork { last_number: 1, under_way: [Job { number: 1, operation: needless }] }
  var synced = SyncedFolder.restore_with_work(remote, goal, :sensitive, work)
  expect ask(edit synced) == [:move(3, root, ".pending-3")]
  for id in [u64(2), 3] { fail_on(edit synced, id) }
  expect ask(edit synced) == []

  synced.retry(needless)
  synced.retry(:move(3, root, ".pending-3"))
  expect ask(edit synced) == [:move(1, root, ".pending-1")]
}

test "a long cycle is found through an id that a needless create has taken" {
  var synced = synced_with([(1, folder(root, "old")), (2, file(1, "kept"))])
  synced.create_file(3, 1, "draft", "v1")
  synced.move_to(2, root, "kept")
  expect ask(edit synced).size == 2

  // Folder 3 needs the draft's id, which goes with folder 1, once file 2 has a place inside 3.
  synced.delete(1)
  for id in [u64(3), 4, 5] {
    synced.create_folder(id, if id == 3 { root } else { id - 1 }, "new")
  }

  synced.move_to(2, 5, "kept")
  expect ask(edit synced) == []
  finish(edit synced, 3)
  expect ask(edit synced) == []
  fail_on(edit synced, 2)
  expect ask(edit synced) == [:delete(3)]
}

test "a temporary name that failed holds up its cycle, though a shorter one has come free" {
  var synced =
    synced_with([(1, file(root, "a")), (2, file(root, "b")), (3, file(root, ".pending-1"))])
  for (id, name) in [(u64(1), "swap"), (2, "a"), (1, "b")] { synced.move_to(id, root, name) }
  step_aside = Operation.move(1, root, ".pending-1-2")
  expect ask(edit synced) == [step_aside]
  fail_on(edit synced, 1)
  synced.move_to(3, root, "c")
  expect ask(edit synced) == [:move(3, root, "c")]
  finish(edit synced, 3)
  expect ask(edit synced) == [] and synced.set_aside() == [step_aside]
  synced.retry(step_aside)
  expect ask(edit synced) == [:move(1, root, ".pending-1")]
}
