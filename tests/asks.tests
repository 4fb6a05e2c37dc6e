// Asking for work and reporting on it, case by case.

import /core/model { file, folder }
import /core/trees/item { root }
import /core/trees/operation { Operation }
import ./helpers { ask, fail_on, finish, job_on, synced_with }

test "a new folder's files go side by side once it's made" {
  var synced = synced_with([])
  synced.create_folder(1, root, "docs")
  synced.create_file(2, 1, "a", "v1")
  synced.create_file(3, 1, "b", "v1")
  synced.create_file(4, root, "c", "v1")
  expect ask(edit synced) == [:create(1, folder(root, "docs")), :create(4, file(root, "c"))]
  expect ask(edit synced) == []
  finish(edit synced, 1)
  expect ask(edit synced) == [:create(2, file(1, "a")), :create(3, file(1, "b"))]

  number = job_on(synced, 3).number
  for id in [u64(3), 4, 2] { finish(edit synced, id) }
  expect synced.is_synced()
  expect synced.report_done(number, "v1") fails :not_under_way(number)
}

test "an ask gives no more than was asked for, each under a new number" {
  var synced = synced_with([])
  for id in 1..=5 { synced.create_folder(u64(id), root, "{id}") }
  expect synced.ask_for_work(0) == []
  first = synced.ask_for_work(2)
  second = synced.ask_for_work(9)
  expect (first + second).map(job => job.number) == [1, 2, 3, 4, 5] and first.size == 2
  expect synced.under_way() == first + second
}

test "a report gives the digest of the bytes that were really sent" {
  var synced = synced_with([])
  synced.create_file(1, root, "a", "v1")
  [job] = synced.ask_for_work(8) else panic("there's one create")
  expect synced.report_done(job.number, none) fails :no_digest(job.number)
  synced.report_done(job.number, "v0")
  expect not synced.is_uploaded(1)
  expect ask(edit synced) == [:upload(1, "v1")]
}

test "a move that's been undone is finished and moved back before its folder is deleted" {
  var synced = synced_with([(1, folder(root, "docs")), (2, file(root, "a"))])
  synced.move_to(2, 1, "a")
  expect ask(edit synced) == [:move(2, 1, "a")]
  synced.move_to(2, root, "a")
  synced.delete(1)
  expect ask(edit synced) == []
  finish(edit synced, 2)
  expect ask(edit synced) == [:move(2, root, "a")]
  finish(edit synced, 2)
  expect ask(edit synced) == [:delete(1)]
}

test "a delete goes early only if it frees a name or an id" {
  var synced = synced_with([(1, file(root, "a")), (2, file(root, "b")), (3, file(root, "c"))])
  for id in 1..=3 { synced.delete(u64(id)) }
  synced.create_file(4, root, "a", "v1")
  synced.create_folder(2, root, "d")
  expect ask(edit synced) == [:delete(1), :delete(2)]
  for id in 1..=2 { finish(edit synced, u64(id)) }
  expect ask(edit synced) == [:create(2, folder(root, "d")), :create(4, file(root, "a"))]
  finish(edit synced, 2)
  expect ask(edit synced) == []
  finish(edit synced, 4)
  expect ask(edit synced) == [:delete(3)]
}

test "a file that's put back while its folder is being deleted isn't uploaded" {
  var synced = synced_with([(1, folder(root, "docs")), (2, file(1, "a"))])
  synced.delete(1)
  expect ask(edit synced) == [:delete(1)]
  synced.create_folder(1, root, "docs")
  synced.create_file(2, 1, "a", "v1")
  expect not synced.is_synced() and not synced.is_uploaded(2) and synced.plan() == []
  expect ask(edit synced) == []
  finish(edit synced, 1)
  expect ask(edit synced) == [:create(1, folder(root, "docs"))]
}

test "a plain confirmation is refused until nothing is under way" {
  var synced = synced_with([])
  synced.create_folder(1, root, "a")
  synced.create_folder(2, 1, "b")
  synced.create_folder(3, 2, "c")
  expect ask(edit synced) == [:create(1, folder(root, "a"))]
  expect synced.confirm(:create(9, folder(root, "z"))) fails :id_in_use(1)
  finish(edit synced, 1)
  synced.confirm(:create(2, folder(1, "b")))
  expect ask(edit synced) == [:create(3, folder(2, "c"))]
}

test "a folder's move and an upload inside it take turns, however the first one ends" {
  var synced = synced_with([(1, folder(root, "docs")), (2, file(1, "a")), (3, file(root, "b"))])
  synced.move_to(1, root, "papers")
  synced.write(2, "v2")
  synced.write(3, "v2")
  rivals: List<Operation> = [:move(1, root, "papers"), :upload(2, "v2")]
  [first, beside] = ask(edit synced) else panic("there are two operations")
  expect rivals.has(first) and beside == :upload(3, "v2")
  expect ask(edit synced) == []

  if each(true, false) {
    finish(edit synced, first.item_id())
  } else {
    fail_on(edit synced, first.item_id())
  }

  expect ask(edit synced) == rivals.filter(other => other != first)
}

test "a name that a needless create has taken in another case is freed first" {
  var synced = synced_with([], :ignored)
  synced.create_file(1, root, "Readme", "v1")
  expect ask(edit synced) == [:create(1, file(root, "Readme"))]
  synced.delete(1)
  synced.create_file(2, root, "README", "v1")
  expect ask(edit synced) == []
  if each(true, false) {
    finish(edit synced, 1)
    expect ask(edit synced) == [:delete(1)]
    finish(edit synced, 1)
  } else {
    fail_on(edit synced, 1)
  }

  expect ask(edit synced) == [:create(2, file(root, "README"))]
}
