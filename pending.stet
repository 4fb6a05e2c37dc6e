// Boils a long run of edits to a synced folder down to a short list of remote operations.
//
// This file has every call that a client can make, and what's claimed of each. pending_proofs.stet
// defines the terms in those claims, and core/README.md says where the work is done.

part pending_proofs

// No call aborts or hangs, including any that's added later.
must not panic
must terminate

import ./core/asks/agenda { Agenda }
import ./core/asks/leftovers { leftovers_stay_true }
import ./core/asks/scene { Scene }
import ./core/asks/set_aside { SetAside }
import ./core/asks/under_way {
  Job, Number, RestoreRefusal, SavedWork, UnderWay, can_coexist, rest_are_undisturbed,
  same_items_suit_alike,
}
import ./core/for_proofs/clash { has_same_paths }
import ./core/for_proofs/gap
import ./core/list/audit
import ./core/list/planner
import ./core/trees/differences { Differences }
import ./core/trees/item { Id, Item }
import ./core/trees/names { Case }
import ./core/trees/operation { Operation }
import ./core/trees/refusal { Refusal }
import ./core/trees/tree { Tree, is_tree, same_items_make_a_tree }
import ./core/waits/needs { is_wanted }
import ./core/waits/sides { Sides }

// A folder as the remote was last confirmed to have it, and as it is now on this machine. It keeps
// no log of edits, so its size depends only on how many items there are, and on how many operations
// are under way or set aside.
pub type SyncedFolder {
  confirmed: Tree,
  current: Tree,
  differences: Differences,
  jobs: UnderWay = UnderWay(),
  last_number: Number = 0,
  failed: SetAside = SetAside(),
  is_short_of_room: Bool = false,
  // An edit drops this, and the next ask makes it again. A client that never asks never has one.
  agenda: Agenda? = none,
}
  // Only a confirmation or a report of success changes what's known of the remote.
  claim every method except [confirm, report_done, record] { identical(@confirmed, old @confirmed) }
  // Both trees compare names as the remote does, for as long as the folder lasts.
  claim @current.case == @confirmed.case
  claim every method { @confirmed.case == old @confirmed.case }
  claim @differences.is_true_of(@confirmed, @current)
  // Each operation under way fits the confirmed tree, and no two clash.
  claim @jobs.suits(@confirmed)
  // Only an ask or a report changes what's under way.
  claim every method except [ask_for_work, report_done, report_failed, end_job] {
    identical(@jobs, old @jobs)
  }
  // No number that's been handed out is above the last one.
  claim every _, entry in @jobs.entries { entry.job.number <= @last_number }
  claim every method except [ask_for_work] { @last_number == old @last_number }
  claim if @agenda is some(agenda) { agenda.leftovers.is_true_of(Sides(@confirmed, @current)) }
  claim every method except [set_short_of_room] { @is_short_of_room == old @is_short_of_room }
  claim if @agenda is some(agenda) {
    agenda.priority.is_short_of_room() == @is_short_of_room
      and agenda.awaits_deletes(Sides(@confirmed, @current), @jobs, @failed)
  }

// Why a report isn't accepted. These aren't cases of Refusal, which a client may match in full.
pub type ReportRefusal = not_under_way(Number) | no_digest(Number)

ReportRefusal is Shown {
  fn text(self) -> Text {
    match self {
      :not_under_way(number) => "operation {number} isn't under way"
      :no_digest(number) => "operation {number} sends a file, so its report needs a digest"
    }
  }
}

// Returns a folder that's empty, both here and on a remote that tells `b` from `B`.
export fn SyncedFolder.new() -> SyncedFolder {
  claim result.confirmed.items.is_empty() and result.current.items.is_empty()
  claim result.jobs.is_empty() and not result.is_short_of_room
  claim result.confirmed.case == :sensitive

  SyncedFolder.new_with(:sensitive)
}

// Returns an empty folder, for a remote that treats case in this way.
export fn SyncedFolder.new_with(case: Case) -> SyncedFolder {
  claim result.confirmed.items.is_empty() and result.current.items.is_empty()
  claim result.jobs.is_empty() and not result.is_short_of_room
  claim result.confirmed.case == case

  SyncedFolder.of(Tree(case), Tree(case))
}

// Picks up from what `confirmed_items` and `current_items` returned, or from a scan of each side,
// for a remote that tells `b` from `B`.
export fn SyncedFolder.restore(confirmed: Map<Id, Item>, current: Map<Id, Item>) -> SyncedFolder
    fails Refusal {
  claim if succeeds { result.has_trees(confirmed, current) }
  claim if succeeds {
    result.confirmed.case == :sensitive and result.jobs.is_empty() and not result.is_short_of_room
  }

  claim if is_tree(confirmed, :sensitive) and is_tree(current, :sensitive) { succeeds }

  SyncedFolder.restore_with(confirmed, current, :sensitive)
}

// Does as `restore` does, for a remote that treats case in this way. The saved items don't record
// that choice, so make it again each time.
export fn SyncedFolder.restore_with(
  confirmed: Map<Id, Item>,
  current: Map<Id, Item>,
  case: Case,
) -> SyncedFolder fails Refusal {
  claim if succeeds { result.has_trees(confirmed, current) }
  claim if succeeds {
    result.confirmed.case == case and result.jobs.is_empty() and not result.is_short_of_room
  }

  claim if is_tree(confirmed, case) and is_tree(current, case) { succeeds }

  SyncedFolder.of(Tree.of(confirmed, case), Tree.of(current, case))
}

// Does as `restore_with` does, and picks up from what `saved_work` returned. What was under way
// still is, so look at the remote and report on each. Nothing is set aside.
export fn SyncedFolder.restore_with_work(
  confirmed: Map<Id, Item>,
  current: Map<Id, Item>,
  case: Case,
  work: SavedWork,
) -> SyncedFolder fails RestoreRefusal {
  claim if succeeds {
    result.confirmed.items == confirmed
      and result.current.items == current
      and result.confirmed.case == case
      and not result.is_short_of_room
      and result.last_number >= work.last_number
      and can_coexist(work.under_way, result.confirmed)
      and every job: Job { result.jobs.has(job) == work.under_way.has(job) }
  }

  claim every tree: Tree {
    if tree.items == confirmed
        and tree.case == case
        and is_tree(confirmed, case)
        and is_tree(current, case)
        and can_coexist(work.under_way, tree) {
      succeeds
    }
  }

  synced = SyncedFolder.restore_with(confirmed, current, case) catch refusal {
    fail :not_a_tree(refusal)
  }

  prove every tree: Tree {
    if tree.items == confirmed and tree.case == case and can_coexist(work.under_way, tree) {
      can_coexist(work.under_way, synced.confirmed)
    }
  } by {
    same_items_suit_alike(tree, synced.confirmed, work.under_way)
  }

  jobs = UnderWay.of(work.under_way, synced.confirmed)

  // A client that saves each job as it's handed out may have an older `last_number`.
  var last_number = work.last_number
  for at, job in work.under_way {
    invariant last_number >= work.last_number
      and every done in work.under_way[..at] { done.number <= last_number }

    last_number = max(last_number, job.number)
  }

  SyncedFolder {
    confirmed: take synced.confirmed,
    current: take synced.current,
    differences: take synced.differences,
    jobs,
    last_number,
  }
}

// Reports a new, empty folder.
export fn SyncedFolder.create_folder(edit self, id: Id, parent: Id, name: Str) fails Refusal {
  claim is_outcome(
    old @current,
    :create(id, Item { parent, name, kind: :folder }),
    succeeds,
    @current,
  )

  @edit_current(:create(id, Item { parent, name, kind: :folder }))
}

// Reports a new file.
export fn SyncedFolder.create_file(edit self, id: Id, parent: Id, name: Str, digest: Str)
    fails Refusal {
  claim is_outcome(
    old @current,
    :create(id, Item { parent, name, kind: :file(digest) }),
    succeeds,
    @current,
  )

  @edit_current(:create(id, Item { parent, name, kind: :file(digest) }))
}

// Reports a move or a rename. If it replaced another item, report that one's deletion first.
export fn SyncedFolder.move_to(edit self, id: Id, parent: Id, name: Str) fails Refusal {
  claim is_outcome(old @current, :move(id, parent, name), succeeds, @current)

  @edit_current(:move(id, parent, name))
}

// Reports that a file has new contents.
export fn SyncedFolder.write(edit self, id: Id, digest: Str) fails Refusal {
  claim is_outcome(old @current, :upload(id, digest), succeeds, @current)

  @edit_current(:upload(id, digest))
}

// Reports that a file is gone, or a folder and all that was in it.
export fn SyncedFolder.delete(edit self, id: Id) fails Refusal {
  claim is_outcome(old @current, :delete(id), succeeds, @current)

  @edit_current(:delete(id))
}

// Returns the operations that the remote still needs, to be run in order. You can stop after any of
// them and ask again, once the outcome of each that you've started is known and confirmed.
export fn SyncedFolder.plan(self) -> List<Operation> {
  claim audit.turns_into(@confirmed, result, @current)

  // Each operation mends a difference that's still there, or breaks a cycle, and deletes come last
  // unless one frees a name or an id.
  claim gap.is_lean(@confirmed, result, @current)

  // Work that cancels out costs nothing.
  claim result.is_empty() == (@confirmed.items == @current.items)
  claim if @jobs.is_empty() { result.is_empty() == @is_synced() }
  claim every operation in result {
    @confirmed.items.get(gap.target(operation)) != @current.items.get(gap.target(operation))
  }

  // A file whose contents the remote already has is never sent, wherever it has moved to.
  claim every id, item in @current.items {
    if item.kind is :file(digest) and has_contents(@confirmed, id, digest) {
      every operation in result {
        every any_digest: Text { not sends(operation, id, any_digest) }
      }
    }
  }

  // A change of case alone is a move straight to the new name, with no temporary one and no upload.
  claim every operation in result {
    id = gap.target(operation)
    if @confirmed.items.get(id) is some(there)
        and @current.items.get(id) is some(here)
        and there.parent == here.parent
        and there.kind == here.kind
        and @confirmed.case.is_same_name(there.name, here.name) {
      operation is :move(_, parent, name) and parent == here.parent and name == here.name
    }
  }

  operations = planner.propose(@confirmed, @current, @differences)
  proof gap.lean_list_is_right(@confirmed, operations, @current)

  // The audit is proved to pass. It stays as a second line of defense, since a build that isn't a
  // release skips the proofs, and a bad list can destroy files.
  if not audit.leads_to(@confirmed, operations, @current) {
    panic("the planned operations don't lead to the current tree")
  }

  if operations.any(operation => audit.is_resent(operation, @confirmed, @current)) {
    panic("a planned operation sends what the remote already has")
  }

  operations
}

// Records that the remote has carried out an operation, whatever was edited in the meantime.
// Confirm each one once, in the order that the remote did them. If a file changed before you read
// it, confirm the digest of the bytes that you really sent. While anything is under way, it's
// refused with `id_in_use` and the item of one such operation.
export fn SyncedFolder.confirm(edit self, operation: Operation) fails Refusal {
  claim if (old @jobs).is_empty() {
    is_outcome(old @confirmed, operation, succeeds, @confirmed)
  } else {
    fails and identical(self, old self)
  }

  claim identical(@current, old @current)

  // Confirming contents that a file no longer has never marks it as synced.
  claim every id: Id, digest: Text {
    if succeeds and sends(operation, id, digest) and not has_contents(@current, id, digest) {
      not @is_uploaded(id) and not @is_synced()
    }
  }

  if @jobs.any_item() is some(id) { fail :id_in_use(id) }
  @record(operation)
}

// Hands out up to `count` operations, which can run side by side with each other and with all
// that's under way. You get fewer only if the rest must wait. Each is under way until you report on
// it.
export fn SyncedFolder.ask_for_work(edit self, count: Size) -> List<Job> {
  claim result.size <= count and identical(@current, old @current)
  claim every job: Job { @jobs.has(job) == ((old @jobs).has(job) or result.has(job)) }

  // Each number is higher than all before it.
  claim @last_number == old @last_number + result.size
  claim every at, job in result { job.number == old @last_number + at + 1 }

  // Each operation mends a difference that's there after the latest edit, or breaks a cycle.
  claim every job in result { is_wanted(job.operation, Sides(@confirmed, @current)) }

  // A file whose contents the remote already has is never sent, and nor is it deleted.
  claim every id, item in @current.items {
    if item.kind is :file(digest) and has_contents(@confirmed, id, digest) {
      every job in result {
        not (job.operation is :delete(top) and @confirmed.lies_within(id, top))
          and every any_digest: Text { not sends(job.operation, id, any_digest) }
      }
    }
  }

  // While room is short, a file is only sent once the deletes have made all the room that they can.
  claim every at, job in result {
    if @is_short_of_room and job.operation.takes_room() { @has_made_room(old @jobs, result[..at]) }
  }

  sides = Sides(@confirmed, @current)
  var agenda =
    @agenda.take() else Agenda(Scene(sides, @jobs, @failed), @differences, @is_short_of_room)
  var handed_out = List<Job>()
  while handed_out.size < count and @last_number < u64.max_value() {
    invariant agenda.leftovers.is_true_of(sides) and @jobs.suits(@confirmed)
    invariant agenda.priority.is_short_of_room() == @is_short_of_room
      and agenda.awaits_deletes(sides, @jobs, @failed)
    invariant every at, job in handed_out {
      if @is_short_of_room and job.operation.takes_room() {
        @has_made_room(old @jobs, handed_out[..at])
      }
    }

    invariant every _, entry in @jobs.entries { entry.job.number <= @last_number }
    invariant handed_out.size <= count and @last_number == old @last_number + handed_out.size
    invariant every at, job in handed_out {
      job.number == old @last_number + at + 1 and is_wanted(job.operation, sides)
    }

    invariant every job: Job {
      @jobs.has(job) == ((old @jobs).has(job) or handed_out.has(job))
    }

    operation = agenda.next(Scene(sides, @jobs, @failed)) else break
    @last_number += 1
    job = Job { number: @last_number, operation }
    @jobs.start(job, @confirmed)
    handed_out.push(job)
  }

  @agenda = agenda
  handed_out
}

// Reports that the remote has carried out an operation, even one that's no longer needed. For a
// file's create or upload, `sent` is the digest of the bytes that you really sent.
export fn SyncedFolder.report_done(edit self, number: Number, sent: Str?) fails ReportRefusal {
  claim identical(@current, old @current) and (succeeds or identical(self, old self))
  claim if succeeds {
    @has_ended(number, old @jobs) and @has_kept_paths(old @confirmed)
  }

  claim if (old @jobs).operation_numbered(number) is some(asked)
      and as_sent(asked, sent) is some(done) {
    succeeds and @confirmed.follows(old @confirmed, done)
  } else {
    fails
  }

  // The remote is taken to have the bytes that were sent, so older ones never pass for newer.
  claim every id: Id, planned: Text {
    if (old @jobs).operation_numbered(number) is some(asked)
        and sends(asked, id, planned)
        and sent is some(digest) {
      has_contents(@confirmed, id, digest)
        and (has_contents(@current, id, digest) or not (@is_uploaded(id) or @is_synced()))
    }
  }

  asked = @jobs.operation_numbered(number) else fail :not_under_way(number)
  done = as_sent(asked, sent) else fail :no_digest(number)
  @end_job(done.item_id())
  @record(done) catch refusal { panic("an operation under way doesn't fit: {refusal}") }
}

// Reports that the remote changed nothing. That exact operation is set aside until you retry it.
export fn SyncedFolder.report_failed(edit self, number: Number) fails ReportRefusal {
  claim succeeds == ((old @jobs).operation_numbered(number) is not none)
  claim identical(@current, old @current)
  claim if succeeds { @has_ended(number, old @jobs) } else { identical(self, old self) }

  asked = @jobs.operation_numbered(number) else fail :not_under_way(number)
  @failed.add(asked)
  @end_job(asked.item_id())
}

// Returns the operations that have been handed out and not yet reported on, oldest first.
export fn SyncedFolder.under_way(self) -> List<Job> {
  claim every job: Job { result.has(job) == @jobs.has(job) }

  @jobs.jobs()
}

// Returns the operations that have failed, haven't been retried, and are still needed.
export fn SyncedFolder.set_aside(self) -> List<Operation> {
  @failed.still_needed(Sides(@confirmed, @current))
}

// Lets an operation that's set aside be handed out again. For any other, it does nothing.
export fn SyncedFolder.retry(edit self, operation: Operation) {
  if not @failed.has(operation) { return }
  @failed.remove(operation)
  if edit @agenda is some(agenda) { agenda.note_retry(operation, Sides(@confirmed, @current)) }
}

// Retries all that's set aside, and so forgets the failures that are no longer needed too.
export fn SyncedFolder.retry_all(edit self) {
  for operation in @failed.operations() { @retry(operation) }
}

// Says that the remote is short of room, or that it no longer is. While it is, an ask gives deletes
// first, and no file's create or upload until they're done or set aside. This retries nothing, and
// isn't saved.
export fn SyncedFolder.set_short_of_room(edit self, is_short: Bool) {
  claim identical(self, SyncedFolder { ..old self, is_short_of_room: is_short, agenda: @agenda })
  claim if is_short == old @is_short_of_room { identical(self, old self) }

  // A client may say it again for each file that's refused, so that has to cost nothing.
  if is_short == @is_short_of_room { return }
  @is_short_of_room = is_short
  @agenda = none
}

// Says whether the remote is known to have exactly what's here, with nothing under way. It
// takes no longer in a large folder.
export fn SyncedFolder.is_synced(self) -> Bool {
  claim result
    == (@jobs.is_empty() and every id: Id { @confirmed.items.get(id) == @current.items.get(id) })

  // "Up to date" is never shown while a file here has contents that the remote lacks.
  claim every id, item in @current.items {
    if result and item.kind is :file(digest) { has_contents(@confirmed, id, digest) }
  }

  @jobs.is_empty() and @differences.is_empty()
}

// Says whether the remote is known to have the contents that a file has now, under whatever name.
// It's false for an id that isn't a file here, and while an operation that's under way would
// replace or remove those contents.
export fn SyncedFolder.is_uploaded(self, id: Id) -> Bool {
  claim result
    == (@current.items.get(id) is some(item)
      and item.kind is :file(digest)
      and has_contents(@confirmed, id, digest)
      and every _, entry in @jobs.entries { not would_spoil(entry.job.operation, id, @confirmed) })

  @current.items.get(id) is some(here)
    and here.kind is :file(_)
    and @confirmed.items.get(id) is some(there)
    and there.kind == here.kind
    and not @jobs.endangers(id, @confirmed)
}

// Returns where an item is on this machine, such as "docs/cv.pdf". The root's path is empty.
export fn SyncedFolder.current_path(self, id: Id) -> Text? {
  claim @current.is_path_to(id, result)

  @current.path(id)
}

// Returns where an item is on the remote, after the operations that have been confirmed.
export fn SyncedFolder.confirmed_path(self, id: Id) -> Text? {
  claim @confirmed.is_path_to(id, result)

  @confirmed.path(id)
}

// Returns all that's on this machine, apart from the root.
export fn SyncedFolder.current_items(self) -> Map<Id, Item> { @current.items }

// Returns all that's known to be on the remote, apart from the root.
export fn SyncedFolder.confirmed_items(self) -> Map<Id, Item> { @confirmed.items }

// Returns what's under way, and the last number that was handed out. Save it along with both trees,
// after each ask and before you start any of the work.
export fn SyncedFolder.saved_work(self) -> SavedWork {
  claim result.last_number == @last_number and can_coexist(result.under_way, @confirmed)
  claim every job: Job { result.under_way.has(job) == @jobs.has(job) }

  SavedWork { last_number: @last_number, under_way: @jobs.jobs() }
}

// The rest is private to the calls above.

fn SyncedFolder.of(take confirmed: Tree, take current: Tree) -> SyncedFolder {
  proved require confirmed.case == current.case

  differences = Differences(confirmed, current)
  SyncedFolder { confirmed, current, differences }
}

fn SyncedFolder.edit_current(edit self, change: Operation) fails Refusal {
  claim is_outcome(old @current, change, succeeds, @current)

  @differences.apply(change, edit @current, @confirmed)
  @agenda = none
}

fn SyncedFolder.record(edit self, operation: Operation) fails Refusal {
  proved require not @jobs.clashes_with(operation, @confirmed)
  claim is_outcome(old @confirmed, operation, succeeds, @confirmed)
  claim identical(@current, old @current) and (succeeds or identical(self, old self))
  claim if succeeds { @has_kept_paths(old @confirmed) }

  if edit @agenda is some(agenda) and @confirmed.fits(operation) {
    agenda.note_change(operation, Sides(@confirmed, @current))
  }

  @differences.apply(operation, edit @confirmed, @current)
  proof {
    rest_are_undisturbed(@jobs, old @confirmed, operation, @confirmed)
    if @agenda is some(agenda) {
      leftovers_stay_true(
        agenda.leftovers,
        Sides(old @confirmed, @current),
        operation,
        Sides(@confirmed, @current),
      )
    }
  }
}

fn SyncedFolder.end_job(edit self, id: Id) {
  @jobs.finish(id)
  if edit @agenda is some(agenda) { agenda.note_report(id) }
}

// Returns what the remote really did, or none if that takes a digest and there isn't one.
fn as_sent(operation: Operation, sent: Str?) -> Operation? {
  claim match operation {
    :create(id, item) if item.kind is :file(_) => if sent is some(digest) {
      result is some(:create(made, file))
        and made == id
        and file.parent == item.parent
        and file.name == item.name
        and sends(:create(made, file), id, digest)
    } else {
      result is none
    }
    :upload(id, _) => if sent is some(digest) {
      result is some(:upload(file, held)) and file == id and held == digest
    } else {
      result is none
    }
    :create(_, _) | :move(_, _, _) | :delete(_) => result == operation
  }

  match operation {
    :create(id, item) if item.kind is :file(_) =>
      :create(id, Item { ..item, kind: :file(try sent) })
    :upload(id, _) => :upload(id, try sent)
    else => operation
  }
}
