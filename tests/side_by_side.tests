// Asking for work and reporting on it, case by case.

import /core/model { file, folder }
import /core/tree { Id, Item, Operation, root }
import /core/under_way { Job, SavedWork }
import /pending { SyncedFolder }
import ./helpers { ask, fail_on, finish, finish_all, job_on, restarted, synced_with }
import ./judge { is_temporary }

test "a new folder's files go side by side once it's made" {
  var synced = synced_with([])
  synced.create_folder(1, root, "docs")
  synced.create_file(2, 1, "a", "v1")
  synced.create_file(3, 1, "b", "v1")
  synced.create_file(4, root, "c", "v1")
  expect ask(edit synced) == [:create(1, folder(root, "docs")), :create(4, file(root, "c"))]
  expect ask(edit synced) == []
  finish(edit synced, 1)
  expect ask(edit synced) == [:create(2, file(1, "a")), :create(3, file(1, "b"))]

  number = job_on(synced, 3).number
  for id in [u64(3), 4, 2] { finish(edit synced, id) }
  expect synced.is_synced()
  expect synced.report_done(number, "v1") fails :not_under_way(number)
}

test "an ask gives no more than was asked for, each under a new number" {
  var synced = synced_with([])
  for id in 1..=5 { synced.create_folder(u64(id), root, "{id}") }
  expect synced.ask_for_work(0) == []
  first = synced.ask_for_work(2)
  second = synced.ask_for_work(9)
  expect (first + second).map(job => job.number) == [1, 2, 3, 4, 5] and first.size == 2
  expect synced.under_way() == first + second
}

test "a report gives the digest of the bytes that were really sent" {
  var synced = synced_with([])
  synced.create_file(1, root, "a", "v1")
  [job] = synced.ask_for_work(8) else panic("there's one create")
  expect synced.report_done(job.number, none) fails :no_digest(job.number)
  synced.report_done(job.number, "v0")
  expect not synced.is_uploaded(1)
  expect ask(edit synced) == [:upload(1, "v1")]
}

test "a move that's been undone is finished and moved back before its folder is deleted" {
  var synced = synced_with([(1, folder(root, "docs")), (2, file(root, "a"))])
  synced.move_to(2, 1, "a")
  expect ask(edit synced) == [:move(2, 1, "a")]
  synced.move_to(2, root, "a")
  synced.delete(1)
  expect ask(edit synced) == []
  finish(edit synced, 2)
  expect ask(edit synced) == [:move(2, root, "a")]
  finish(edit synced, 2)
  expect ask(edit synced) == [:delete(1)]
}

test "a delete goes early only if it frees a name or an id" {
  var synced = synced_with([(1, file(root, "a")), (2, file(root, "b")), (3, file(root, "c"))])
  for id in 1..=3 { synced.delete(u64(id)) }
  synced.create_file(4, root, "a", "v1")
  synced.create_folder(2, root, "d")
  expect ask(edit synced) == [:delete(1), :delete(2)]
  for id in 1..=2 { finish(edit synced, u64(id)) }
  expect ask(edit synced) == [:create(2, folder(root, "d")), :create(4, file(root, "a"))]
  finish(edit synced, 2)
  expect ask(edit synced) == []
  finish(edit synced, 4)
  expect ask(edit synced) == [:delete(3)]
}

test "a file that's put back while its folder is being deleted isn't uploaded" {
  var synced = synced_with([(1, folder(root, "docs")), (2, file(1, "a"))])
  synced.delete(1)
  expect ask(edit synced) == [:delete(1)]
  synced.create_folder(1, root, "docs")
  synced.create_file(2, 1, "a", "v1")
  expect not synced.is_synced() and not synced.is_uploaded(2) and synced.plan() == []
  expect ask(edit synced) == []
  finish(edit synced, 1)
  expect ask(edit synced) == [:create(1, folder(root, "docs"))]
}

test "a plain confirmation is refused until nothing is under way" {
  var synced = synced_with([])
  synced.create_folder(1, root, "a")
  synced.create_folder(2, 1, "b")
  synced.create_folder(3, 2, "c")
  expect ask(edit synced) == [:create(1, folder(root, "a"))]
  expect synced.confirm(:create(9, folder(root, "z"))) fails :id_in_use(1)
  finish(edit synced, 1)
  synced.confirm(:create(2, folder(1, "b")))
  expect ask(edit synced) == [:create(3, folder(2, "c"))]
}

test "a folder's move and an upload inside it take turns, however the first one ends" {
  var synced = synced_with([(1, folder(root, "docs")), (2, file(1, "a")), (3, file(root, "b"))])
  synced.move_to(1, root, "papers")
  synced.write(2, "v2")
  synced.write(3, "v2")
  rivals: List<Operation> = [:move(1, root, "papers"), :upload(2, "v2")]
  [first, beside] = ask(edit synced) else panic("there are two operations")
  expect rivals.has(first) and beside == :upload(3, "v2")
  expect ask(edit synced) == []

  if each(true, false) {
    finish(edit synced, first.item_id())
  } else {
    fail_on(edit synced, first.item_id())
  }

  expect ask(edit synced) == rivals.filter(other => other != first)
}

test "a create that fails is set aside, and holds up a delete until an edit replaces it" {
  var synced = synced_with([(1, file(root, "old"))])
  synced.delete(1)
  synced.create_file(2, root, "a?", "v1")
  synced.create_file(3, root, "b", "v1")
  refused = Operation.create(2, file(root, "a?"))
  expect ask(edit synced) == [refused, :create(3, file(root, "b"))]
  numbers = synced.under_way().map(job => job.number)
  fail_on(edit synced, 2)
  finish(edit synced, 3)
  expect ask(edit synced) == [] and synced.set_aside() == [refused]

  synced.retry(refused)
  expect synced.set_aside() == []
  expect ask(edit synced) == [refused] and not numbers.has(job_on(synced, 2).number)
  fail_on(edit synced, 2)
  synced.move_to(2, root, "a")
  expect synced.set_aside() == []
  expect ask(edit synced) == [:create(2, file(root, "a"))]
  finish(edit synced, 2)
  expect ask(edit synced) == [:delete(1)]
}

test "a name that a needless create has taken in another case is freed first" {
  var synced = synced_with([], :ignored)
  synced.create_file(1, root, "Readme", "v1")
  expect ask(edit synced) == [:create(1, file(root, "Readme"))]
  synced.delete(1)
  synced.create_file(2, root, "README", "v1")
  expect ask(edit synced) == []
  if each(true, false) {
    finish(edit synced, 1)
    expect ask(edit synced) == [:delete(1)]
    finish(edit synced, 1)
  } else {
    fail_on(edit synced, 1)
  }

  expect ask(edit synced) == [:create(2, file(root, "README"))]
}

test "a move that's set aside doesn't hold up its file's upload, and outlasts other edits" {
  var synced = synced_with([(1, file(root, "a"))])
  synced.move_to(1, root, "b")
  expect ask(edit synced) == [:move(1, root, "b")]
  number = job_on(synced, 1).number
  synced.report_failed(number)
  expect synced.report_failed(number) fails :not_under_way(number)

  synced.move_to(1, root, "a")
  expect synced.is_synced() and synced.set_aside() == []
  synced.move_to(1, root, "b")
  synced.write(1, "v2")
  expect ask(edit synced) == [:upload(1, "v2")]
  finish(edit synced, 1)
  expect ask(edit synced) == [] and synced.set_aside() == [:move(1, root, "b")]
  synced.retry_all()
  expect ask(edit synced) == [:move(1, root, "b")]
}

// Files 1 to 4 are a, b, c and d, and then each pair that's given swaps names.
fn swapped(pairs: [(Id, Id)]) -> SyncedFolder {
  names: List<Text> = ["a", "b", "c", "d"]
  var synced = synced_with(List.filled_by(4, at => (Id(at + 1), file(root, names[at]))))
  for (one, other) in pairs {
    synced.move_to(one, root, "swap")
    synced.move_to(other, root, names[Int(one) - 1])
    synced.move_to(one, root, names[Int(other) - 1])
  }

  synced
}

test "two swaps are broken side by side, each with one temporary name" {
  var synced = swapped([(1, 2), (3, 4)])
  expect ask(edit synced) == [:move(1, root, ".pending-1"), :move(3, root, ".pending-3")]
  expect ask(edit synced) == []
  done = finish_all(edit synced)
  expect done.size == 6 and done.all(operation => operation is :move(_, _, _))
  expect synced.is_synced()
}

test "a cycle waits for the retry of a temporary name that failed" {
  var synced = swapped([(1, 2)])
  step_aside = Operation.move(1, root, ".pending-1")
  expect ask(edit synced) == [step_aside]
  fail_on(edit synced, 1)
  if each(true, false) { synced.write(4, "v1") }
  expect ask(edit synced) == [] and synced.set_aside() == [step_aside]
  synced.retry(step_aside)
  expect ask(edit synced) == [step_aside]

  // Once an edit has undone the cycle, nothing needs the temporary name.
  fail_on(edit synced, 1)
  synced.move_to(1, root, "e")
  expect synced.set_aside() == [] and ask(edit synced) == [:move(1, root, "e")]
}

test "a cycle that a needless move is breaking gets a temporary name only if that fails" {
  var synced = swapped([])
  synced.move_to(2, root, "e")
  expect ask(edit synced) == [:move(2, root, "e")]
  synced.move_to(1, root, "b")
  synced.move_to(2, root, "a")
  expect ask(edit synced) == []
  is_done = each(true, false)
  if is_done { finish(edit synced, 2) } else { fail_on(edit synced, 2) }
  expect finish_all(edit synced).count(is_temporary) == if is_done { 0 } else { 1 }
  expect synced.is_synced()
}

test "a needless move that's done can make a cycle" {
  var synced = swapped([])
  synced.move_to(2, root, "e")
  expect ask(edit synced) == [:move(2, root, "e")]
  synced.move_to(2, root, "swap")
  synced.move_to(1, root, "e")
  synced.move_to(2, root, "a")
  expect ask(edit synced) == []
  finish(edit synced, 2)
  expect finish_all(edit synced).count(is_temporary) == 1 and synced.is_synced()
}

test "a long upload doesn't keep the rest of its cycle from moving" {
  var synced = swapped([])
  synced.write(1, "v2")
  expect ask(edit synced) == [:upload(1, "v2")]
  for (id, name) in [(u64(1), "swap"), (3, "a"), (2, "c"), (1, "b")] {
    synced.move_to(id, root, name)
  }

  [step_aside] = ask(edit synced) else panic("there's one cycle")
  expect is_temporary(step_aside) and step_aside.item_id() != 1
}

test "a folder steps aside for a file in it, though another file's move out has failed" {
  var synced = synced_with([(1, folder(root, "a")), (2, file(1, "x")), (3, file(1, "y"))])
  (stuck, heir) = each((u64(2), u64(3)), (3, 2))
  synced.move_to(stuck, root, "x?")
  synced.move_to(heir, root, "swap")
  synced.delete(1)
  synced.move_to(heir, root, "a")
  expect ask(edit synced) == [:move(stuck, root, "x?")]
  fail_on(edit synced, stuck)
  expect finish_all(edit synced) == [:move(1, root, ".pending-1"), :move(heir, root, "a")]
}

test "an upload that's been undone is still under way after a restart" {
  var synced = synced_with([(1, file(root, "a", "v1"))])
  synced.write(1, "v2")
  [job] = synced.ask_for_work(8) else panic("there's one upload")
  synced.write(1, "v1")
  expect not synced.is_synced() and not synced.is_uploaded(1) and ask(edit synced) == []

  synced = restarted(synced)
  expect synced.under_way() == [job] and job.operation == :upload(1, "v2")
  expect synced.confirm(job.operation) fails :id_in_use(1)
  if each(true, false) {
    synced.report_done(job.number, "v2")
    expect ask(edit synced) == [:upload(1, "v1")] and job_on(synced, 1).number != job.number
  } else {
    synced.report_failed(job.number)
    expect synced.is_synced() and synced.is_uploaded(1)
  }
}

test "what was set aside is tried again after a restart, under a new number" {
  var synced = synced_with([])
  synced.create_folder(1, root, "a")
  [job] = synced.ask_for_work(8) else panic("there's one create")
  synced.report_failed(job.number)
  synced = restarted(synced)
  expect synced.set_aside() == []
  expect synced.ask_for_work(8) == [Job { ..job, number: job.number + 1 }]
}

// Both sides have docs/cv, and these were under way.
fn restored(jobs: [(u64, Operation)], last_number: u64 = 9) -> SyncedFolder {
  items = Map<Id, Item>.of_pairs([(1, folder(root, "docs")), (2, file(1, "cv"))])
  under_way = jobs.map(((number, operation)) => Job { number, operation })
  SyncedFolder.restore_with_work(items, items, :ignored, SavedWork { last_number, under_way })
}

test "a restore is refused if the operations don't fit, clash or share a number" {
  upload = Operation.upload(2, "v2")
  create = Operation.create(3, folder(root, "new"))
  expect restored([(1, upload), (2, create)]).under_way().size == 2
  expect restored([(1, upload), (2, :delete(3))]) fails :does_not_fit(2)
  expect restored([(1, :create(3, folder(root, "DOCS")))]) fails :does_not_fit(1)
  expect restored([(1, upload), (2, :delete(1))]) fails :clashes(2)
  expect restored([(1, create), (2, :move(2, root, "NEW"))]) fails :clashes(2)
  expect restored([(1, upload), (1, create)]) fails :number_shared(1)

  orphan = Map<Id, Item>.of_pairs([(2, file(1, "cv"))])
  nothing = SavedWork { last_number: 0, under_way: [] }
  expect SyncedFolder.restore_with_work(orphan, orphan, :sensitive, nothing) fails :not_a_tree(_)
}

test "numbers go on from the highest that was saved, and never start again" {
  var synced = restored([(20, :upload(2, "v2"))], last_number: 9)
  synced.create_folder(3, root, "new")
  expect synced.ask_for_work(8).map(job => job.number) == [21]

  synced = restored([], last_number: u64.max_value() - 1)
  for id in 3..=4 { synced.create_folder(u64(id), root, "{id}") }
  expect synced.ask_for_work(8).map(job => job.number) == [u64.max_value()]
}

test "a cycle that a job is breaking doesn't hide another through the same name" {
  var synced = synced_with([
    (1, folder(root, "a")),
    (2, file(1, "x")),
    (3, file(1, "y")),
    (4, file(root, "b")),
    (5, file(root, "c")),
  ])
  busy = each(u64(4), 5)
  synced.move_to(busy, root, "d")
  expect ask(edit synced) == [:move(busy, root, "d")]

  // Folder 1 can't go until 2 and 3 have the names of 4 and 5, which need a folder with its name.
  synced.move_to(1, root, "gone")
  synced.create_folder(6, root, "a")
  synced.move_to(4, 6, "b")
  synced.move_to(5, 6, "c")
  synced.move_to(2, root, "b")
  synced.move_to(3, root, "c")
  synced.delete(1)
  [step_aside] = ask(edit synced) else panic("one cycle is left")
  expect is_temporary(step_aside)
}

test "a cycle gets no temporary name while a delete is taking one of its items away" {
  var synced = synced_with([(1, folder(root, "docs")), (2, file(1, "a")), (3, file(root, "b"))])
  synced.delete(1)
  expect ask(edit synced) == [:delete(1)]
  synced.create_folder(1, root, "docs")
  synced.move_to(3, 1, "a")
  synced.create_file(2, root, "b", "v1")
  expect ask(edit synced) == []
  expect not finish_all(edit synced).any(is_temporary) and synced.is_synced()
}

test "a needless move can close a long cycle through a folder that's turned inside out" {
  var synced = synced_with([
    (1, folder(root, "outer")),
    (2, folder(1, "inner")),
    (3, file(root, "a")),
    (4, file(root, "b")),
    (5, file(root, "c")),
  ])

  synced.move_to(3, root, "d")
  expect ask(edit synced) == [:move(3, root, "d")]
  synced.move_to(3, root, "swap")
  synced.move_to(2, root, "d")
  synced.move_to(1, 2, "outer")
  synced.move_to(5, root, "outer")
  synced.move_to(4, root, "c")
  synced.move_to(3, root, "b")
  expect finish_all(edit synced).count(is_temporary) == 1 and synced.is_synced()
}

test "a needless retry starts no search for cycles, but has its place in one that another starts" {
  remote = Map<Id, Item>.of_pairs([
    (1, folder(root, "a")),
    (2, folder(1, "a")),
    (3, folder(root, "b")),
    (4, folder(3, "a")),
  ])
  goal = Map<Id, Item>.of_pairs([(4, folder(root, "a")), (2, folder(root, "b"))])
  needless = Operation.move(2, 1, ".pending-2")
  work = SavedWork { last_number: 1, under_way: [Job { number: 1, operation: needless }] }
  var synced = SyncedFolder.restore_with_work(remote, goal, :sensitive, work)
  expect ask(edit synced) == [:move(3, root, ".pending-3")]
  for id in [u64(2), 3] { fail_on(edit synced, id) }
  expect ask(edit synced) == []

  synced.retry(needless)
  synced.retry(:move(3, root, ".pending-3"))
  expect ask(edit synced) == [:move(1, root, ".pending-1")]
}

test "a long cycle is found through an id that a needless create has taken" {
  var synced = synced_with([(1, folder(root, "old")), (2, file(1, "kept"))])
  synced.create_file(3, 1, "draft", "v1")
  synced.move_to(2, root, "kept")
  expect ask(edit synced).size == 2

  // Folder 3 needs the draft's id, which goes with folder 1, once file 2 has a place inside 3.
  synced.delete(1)
  for id in [u64(3), 4, 5] {
    synced.create_folder(id, if id == 3 { root } else { id - 1 }, "new")
  }

  synced.move_to(2, 5, "kept")
  expect ask(edit synced) == []
  finish(edit synced, 3)
  expect ask(edit synced) == []
  fail_on(edit synced, 2)
  expect ask(edit synced) == [:delete(3)]
}

test "a temporary name that failed holds up its cycle, though a shorter one has come free" {
  var synced =
    synced_with([(1, file(root, "a")), (2, file(root, "b")), (3, file(root, ".pending-1"))])
  for (id, name) in [(u64(1), "swap"), (2, "a"), (1, "b")] { synced.move_to(id, root, name) }
  step_aside = Operation.move(1, root, ".pending-1-2")
  expect ask(edit synced) == [step_aside]
  fail_on(edit synced, 1)
  synced.move_to(3, root, "c")
  expect ask(edit synced) == [:move(3, root, "c")]
  finish(edit synced, 3)
  expect ask(edit synced) == [] and synced.set_aside() == [step_aside]
  synced.retry(step_aside)
  expect ask(edit synced) == [:move(1, root, ".pending-1")]
}

test "what's set aside is listed by item, and then in the order that it failed" {
  var synced = synced_with([(1, file(root, "a")), (2, file(root, "b"))])
  synced.write(2, "v2")
  expect ask(edit synced) == [:upload(2, "v2")]
  fail_on(edit synced, 2)
  synced.move_to(2, root, "c")
  synced.write(1, "v2")
  expect ask(edit synced) == [:upload(1, "v2"), :move(2, root, "c")]
  fail_on(edit synced, 2)
  fail_on(edit synced, 1)
  expect synced.set_aside() == [:upload(1, "v2"), :upload(2, "v2"), :move(2, root, "c")]
}

test "a move under way isn't retried, and a digest in its report is ignored" {
  var synced = synced_with([(1, file(root, "a", "v1"))])
  synced.move_to(1, root, "b")
  [job] = synced.ask_for_work(8) else panic("there's one move")
  synced.retry(job.operation)
  expect ask(edit synced) == []
  synced.report_done(job.number, "v9")
  expect synced.is_synced() and synced.confirmed_items()[1] == file(root, "b", "v1")
}
