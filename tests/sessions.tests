// Long random sessions, in which edits go on while operations are under way.

import random
import /core/model { Model, World, random_operation, worlds }
import /core/trees/operation { Operation }
import /pending { SyncedFolder }
import ./helpers { report_edit }
import ./judge { expect_right }

type Session {
  synced: SyncedFolder,
  disk: Model,
  remote: Model,
  // What's left of the last list, which may be out of date.
  unsent: List<Operation> = [],
  // What the remote has done, and the library hasn't yet been told of.
  unconfirmed: List<Operation> = [],
}

fn Session.edit_disk(edit self, change: Operation) {
  is_accepted = {
    report_edit(edit @synced, change)
    true
  } catch _ {
    false
  }

  expect is_accepted == @disk.apply(change)
}

fn Session.send_one(edit self) {
  if @unsent.is_empty() { return }
  operation = @unsent.remove(0)
  expect @remote.apply(operation)
  @unconfirmed.push(operation)
}

fn Session.confirm_one(edit self) {
  if not @unconfirmed.is_empty() { @synced.confirm(@unconfirmed.remove(0)) }
}

fn Session.plan_again(edit self) {
  while not @unconfirmed.is_empty() { @confirm_one() }
  @unsent = @synced.plan()
  expect_right(@remote, @unsent, @disk.items())
  expect @unsent.is_empty() == @synced.is_synced()
}

fn Session.restart(edit self) {
  before = @synced.plan()
  @synced =
    SyncedFolder.restore_with(@synced.confirmed_items(), @synced.current_items(), @remote.case)
  expect @synced.plan() == before
}

fn Session.expect_truthful(self) {
  expect @synced.current_items() == @disk.items()
  if not @unconfirmed.is_empty() { return }

  expect @synced.confirmed_items() == @remote.items()
  for entry in @disk.entries {
    is_there = @remote.entry(entry.id) is some(there) and there.kind == entry.kind
    expect @synced.is_uploaded(entry.id) == (is_there and entry.kind != :folder)
  }
}

fn random_session(seed: u64, world: World) -> Session {
  empty = Model { case: world.case }
  var session = Session { synced: SyncedFolder.new_with(world.case), disk: empty, remote: empty }
  var rng = random.new(seed)
  id_count = 3 + rng.below(14)
  most_edits = 1 + rng.below(60)
  for _ in 0..40 {
    for _ in 0..rng.below(most_edits) {
      session.edit_disk(random_operation(edit rng, id_count, world.names))
    }

    if rng.below(2) == 0 { session.plan_again() }
    for _ in 0..rng.below(10) { session.send_one() }
    for _ in 0..rng.below(10) { session.confirm_one() }
    if rng.below(10) == 0 { session.restart() }
    session.expect_truthful()
  }

  session
}

test "the remote catches up, however edits and confirmations are mixed" (seed: u64) {
  set_time_limit(120s)
  var session = random_session(seed, each(worlds))
  session.plan_again()
  while not session.unsent.is_empty() { session.send_one() }
  session.plan_again()
  expect session.remote.items() == session.disk.items() and session.synced.is_synced()
}

test "asking for a new list after every operation gets there too" (seed: u64) {
  set_time_limit(120s)
  var session = random_session(seed, each(worlds))
  session.plan_again()

  // At worst each item steps aside, moves and is uploaded, or is deleted and made again.
  for _ in 0..2 * session.remote.entries.size + session.disk.entries.size {
    session.send_one()
    session.plan_again()
  }

  expect session.synced.is_synced()
}
