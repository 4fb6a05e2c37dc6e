// The terms that pending.stet's claims use, and the claims that are about several calls. None of
// this is built.

part of pending

// Says whether a call carried out an operation if it made sense, and otherwise changed nothing.
spec fn is_outcome(before: Tree, operation: Operation, is_accepted: Bool, after: Tree) -> Bool {
  is_accepted == before.allows(operation)
    and if is_accepted { after.follows(before, operation) } else { identical(after, before) }
}

// Says whether these are what `plan` takes the remote to have and its goal, and are what a client
// would save. It takes both halves, since `confirmed_items` and `current_items` have no claims, and
// could hide a restore that swapped the trees by swapping them back.
spec fn SyncedFolder.has_trees(self, confirmed: Map<Id, Item>, current: Map<Id, Item>) -> Bool {
  @confirmed.items == confirmed
    and @current.items == current
    and @confirmed_items() == confirmed
    and @current_items() == current
}

spec fn has_contents(tree: Tree, id: Id, digest: Str) -> Bool {
  tree.items.get(id) is some(item) and item.kind is :file(held) and held == digest
}

spec fn sends(operation: Operation, id: Id, digest: Str) -> Bool {
  match operation {
    :create(target, item) => target == id and item.kind is :file(sent) and sent == digest
    :upload(target, sent) => target == id and sent == digest
    :move(_, _, _) | :delete(_) => false
  }
}

// Says whether an operation would replace or remove a file's contents.
spec fn would_spoil(operation: Operation, file: Id, remote: Tree) -> Bool {
  match operation {
    :upload(id, _) => id == file
    :delete(top) => remote.lies_within(file, top)
    :create(_, _) | :move(_, _, _) => false
  }
}

// Says whether each operation under way has the paths that it had in an earlier confirmed tree.
spec fn SyncedFolder.has_kept_paths(self, before: Tree) -> Bool {
  every _, entry in @jobs.entries { has_same_paths(before, @confirmed, entry.job.operation) }
}

// Says whether none of these jobs is a delete, and all that's gone from here but is still on the
// remote is covered by a delete that's set aside.
spec fn SyncedFolder.has_made_room(self, under_way: UnderWay, just_started: [Job]) -> Bool {
  (every job: Job {
    if under_way.has(job) or just_started.has(job) { job.operation is not :delete(_) }
  })
    and every id, _ in @confirmed.items {
      if Sides(@confirmed, @current).gap().is_doomed_top(id) { @failed.has(:delete(id)) }
    }
}

// Says whether what's under way is what was before, less the operation with this number.
spec fn SyncedFolder.has_ended(self, number: Number, before: UnderWay) -> Bool {
  every job: Job { @jobs.has(job) == (before.has(job) and job.number != number) }
}

// A client can always restart: whatever state it saves is accepted, and comes back the same.
pub proof fn saved_state_is_restored(
  saved: SyncedFolder,
  confirmed: Map<Id, Item>,
  current: Map<Id, Item>,
) {
  // The items may be read back in another order.
  require confirmed == saved.confirmed_items() and current == saved.current_items()

  spec restored = SyncedFolder.restore_with(confirmed, current, saved.confirmed.case)
  claim restored.confirmed.items == saved.confirmed.items
  claim restored.current.items == saved.current.items

  // So does a client that says nothing of case.
  spec plain = SyncedFolder.restore(confirmed, current)
  claim plain.confirmed.items == saved.confirmed.items
    and plain.current.items == saved.current.items

  same_items_make_a_tree(saved.confirmed, confirmed)
  same_items_make_a_tree(saved.current, current)
}

// So can a client that asks for work, and the same operations are under way with the same numbers.
pub proof fn saved_work_is_restored(
  saved: SyncedFolder,
  confirmed: Map<Id, Item>,
  current: Map<Id, Item>,
) {
  require confirmed == saved.confirmed_items() and current == saved.current_items()

  spec restored =
    SyncedFolder.restore_with_work(confirmed, current, saved.confirmed.case, saved.saved_work())
  claim restored.confirmed.items == saved.confirmed.items
  claim restored.current.items == saved.current.items
  claim restored.last_number >= saved.last_number
  claim every job: Job { restored.jobs.has(job) == saved.jobs.has(job) }

  same_items_make_a_tree(saved.confirmed, confirmed)
  same_items_make_a_tree(saved.current, current)
}
