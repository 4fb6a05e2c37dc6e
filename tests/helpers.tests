// Short ways for a test to call the library. The helpers that know nothing of it, which build items
// and draw trees, are in core/model.tests.

import /core/asks/under_way { Job, Number }
import /core/trees/item { Id, Item }
import /core/trees/names { Case }
import /core/trees/operation { Operation }
import /pending { SyncedFolder }

// Both sides start with these items.
pub fn synced_with(items: [(Id, Item)], case: Case = :sensitive) -> SyncedFolder {
  SyncedFolder.restore_with(Map.of_pairs(items), Map.of_pairs(items), case)
}

pub fn report_edit(edit synced: SyncedFolder, change: Operation) {
  match change {
    :create(id, item) => match item.kind {
      :folder => synced.create_folder(id, item.parent, item.name)
      :file(digest) => synced.create_file(id, item.parent, item.name, digest)
    }
    :move(id, parent, name) => synced.move_to(id, parent, name)
    :upload(id, digest) => synced.write(id, digest)
    :delete(id) => synced.delete(id)
  }
}

// Asks for up to eight, and returns what's handed out in the order of its items.
pub fn ask(edit synced: SyncedFolder) -> List<Operation> {
  synced.ask_for_work(8).map(job => job.operation).sorted_by(operation => operation.item_id())
}

pub fn job_on(synced: SyncedFolder, id: Id) -> Job {
  synced.under_way().first_where(job => job.operation.item_id() == id) else panic("no job on {id}")
}

// Reports that a job is done, with the digest that's in `done` if that sends a file.
pub fn report_done_as(edit synced: SyncedFolder, number: Number, done: Operation) {
  synced.report_done(number, match done {
    :create(_, Item { kind: :file(digest), .. }) | :upload(_, digest) => digest
    else => none
  })
}

// Reports that the operation on an item was done just as it was handed out.
pub fn finish(edit synced: SyncedFolder, id: Id) {
  job = job_on(synced, id)
  report_done_as(edit synced, job.number, job.operation)
}

pub fn fail_on(edit synced: SyncedFolder, id: Id) {
  synced.report_failed(job_on(synced, id).number)
}

// Reports the oldest job done and asks again, until there's none. Returns what was done.
pub fn finish_all(edit synced: SyncedFolder) -> List<Operation> {
  var done = List<Operation>()
  loop {
    _ = ask(edit synced)
    job = synced.under_way().first() else return done
    finish(edit synced, job.operation.item_id())
    done.push(job.operation)
  }
}

pub fn restarted(synced: SyncedFolder) -> SyncedFolder {
  (confirmed, current) = (synced.confirmed_items(), synced.current_items())
  SyncedFolder.restore_with_work(confirmed, current, :sensitive, synced.saved_work())
}
