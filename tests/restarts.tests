// Restoring a folder along with what's under way, case by case.

import /core/asks/under_way { Job, SavedWork }
import /core/model { file, folder }
import /core/trees/item { Id, Item, root }
import /core/trees/operation { Operation }
import /pending { SyncedFolder }
import ./helpers { ask, job_on, restarted, synced_with }

test "an upload that's been undone is still under way after a restart" {
  var synced = synced_with([(1, file(root, "a", "v1"))])
  synced.write(1, "v2")
  [job] = synced.ask_for_work(8) else panic("there's one upload")
  synced.write(1, "v1")
  expect not synced.is_synced() and not synced.is_uploaded(1) and ask(edit synced) == []

  synced = restarted(synced)
  expect synced.under_way() == [job] and job.operation == :upload(1, "v2")
  expect synced.confirm(job.operation) fails :id_in_use(1)
  if each(true, false) {
    synced.report_done(job.number, "v2")
    expect ask(edit synced) == [:upload(1, "v1")] and job_on(synced, 1).number != job.number
  } else {
    synced.report_failed(job.number)
    expect synced.is_synced() and synced.is_uploaded(1)
  }
}

test "what was set aside is tried again after a restart, under a new number" {
  var synced = synced_with([])
  synced.create_folder(1, root, "a")
  [job] = synced.ask_for_work(8) else panic("there's one create")
  synced.report_failed(job.number)
  synced = restarted(synced)
  expect synced.set_aside() == []
  expect synced.ask_for_work(8) == [Job { ..job, number: job.number + 1 }]
}

// Both sides have docs/cv, and these were under way.
fn restored(jobs: [(u64, Operation)], last_number: u64 = 9) -> SyncedFolder {
  items = Map<Id, Item>.of_pairs([(1, folder(root, "docs")), (2, file(1, "cv"))])
  under_way = jobs.map(((number, operation)) => Job { number, operation })
  SyncedFolder.restore_with_work(items, items, :ignored, SavedWork { last_number, under_way })
}

test "a restore is refused if the operations don't fit, clash or share a number" {
  upload = Operation.upload(2, "v2")
  create = Operation.create(3, folder(root, "new"))
  expect restored([(1, upload), (2, create)]).under_way().size == 2
  expect restored([(1, upload), (2, :delete(3))]) fails :does_not_fit(2)
  expect restored([(1, :create(3, folder(root, "DOCS")))]) fails :does_not_fit(1)
  expect restored([(1, upload), (2, :delete(1))]) fails :clashes(2)
  expect restored([(1, create), (2, :move(2, root, "NEW"))]) fails :clashes(2)
  expect restored([(1, upload), (1, create)]) fails :number_shared(1)

  orphan = Map<Id, Item>.of_pairs([(2, file(1, "cv"))])
  nothing = SavedWork { last_number: 0, under_way: [] }
  expect SyncedFolder.restore_with_work(orphan, orphan, :sensitive, nothing) fails :not_a_tree(_)
}

test "numbers go on from the highest that was saved, and never start again" {
  var synced = restored([(20, :upload(2, "v2"))], last_number: 9)
  synced.create_folder(3, root, "new")
  expect synced.ask_for_work(8).map(job => job.number) == [21]

  synced = restored([], last_number: u64.max_value() - 1)
  for id in 3..=4 { synced.create_folder(u64(id), root, "{id}") }
  expect synced.ask_for_work(8).map(job => job.number) == [u64.max_value()]
}
