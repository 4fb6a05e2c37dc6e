// Operations that fail, are set aside and are retried, case by case.

import /core/model { file }
import /core/trees/item { root }
import /core/trees/operation { Operation }
import ./helpers { ask, fail_on, finish, job_on, synced_with }

test "a create that fails is set aside, and holds up a delete until an edit replaces it" {
  var synced = synced_with([(1, file(root, "old"))])
  synced.delete(1)
  synced.create_file(2, root, "a?", "v1")
  synced.create_file(3, root, "b", "v1")
  refused = Operation.create(2, file(root, "a?"))
  expect ask(edit synced) == [refused, :create(3, file(root, "b"))]
  numbers = synced.under_way().map(job => job.number)
  fail_on(edit synced, 2)
  finish(edit synced, 3)
  expect ask(edit synced) == [] and synced.set_aside() == [refused]

  synced.retry(refused)
  expect synced.set_aside() == []
  expect ask(edit synced) == [refused] and not numbers.has(job_on(synced, 2).number)
  fail_on(edit synced, 2)
  synced.move_to(2, root, "a")
  expect synced.set_aside() == []
  expect ask(edit synced) == [:create(2, file(root, "a"))]
  finish(edit synced, 2)
  expect ask(edit synced) == [:delete(1)]
}

test "a move that's set aside doesn't hold up its file's upload, and outlasts other edits" {
  var synced = synced_with([(1, file(root, "a"))])
  synced.move_to(1, root, "b")
  expect ask(edit synced) == [:move(1, root, "b")]
  number = job_on(synced, 1).number
  synced.report_failed(number)
  expect synced.report_failed(number) fails :not_under_way(number)

  synced.move_to(1, root, "a")
  expect synced.is_synced() and synced.set_aside() == []
  synced.move_to(1, root, "b")
  synced.write(1, "v2")
  expect ask(edit synced) == [:upload(1, "v2")]
  finish(edit synced, 1)
  expect ask(edit synced) == [] and synced.set_aside() == [:move(1, root, "b")]
  synced.retry_all()
  expect ask(edit synced) == [:move(1, root, "b")]
}

test "what's set aside is listed by item, and then in the order that it failed" {
  var synced = synced_with([(1, file(root, "a")), (2, file(root, "b"))])
  synced.write(2, "v2")
  expect ask(edit synced) == [:upload(2, "v2")]
  fail_on(edit synced, 2)
  synced.move_to(2, root, "c")
  synced.write(1, "v2")
  expect ask(edit synced) == [:upload(1, "v2"), :move(2, root, "c")]
  fail_on(edit synced, 2)
  fail_on(edit synced, 1)
  expect synced.set_aside() == [:upload(1, "v2"), :upload(2, "v2"), :move(2, root, "c")]
}

test "a move under way isn't retried, and a digest in its report is ignored" {
  var synced = synced_with([(1, file(root, "a", "v1"))])
  synced.move_to(1, root, "b")
  [job] = synced.ask_for_work(8) else panic("there's one move")
  synced.retry(job.operation)
  expect ask(edit synced) == []
  synced.report_done(job.number, "v9")
  expect synced.is_synced() and synced.confirmed_items()[1] == file(root, "b", "v1")
}
