// Random sessions in which several operations are under way at once. The remote does them in one
// order, and they're reported in another, while edits, failures and restarts go on.

import random
import /core/asks/under_way { Job }
import /core/model { Model, World, random_operation, random_tree, worlds }
import /core/trees/item { Item }
import /core/trees/operation { Operation }
import /pending { SyncedFolder }
import ./helpers { report_done_as, report_edit }
import ./work_judge { Situation, paths_of, sends_file }

type Outcome = running | done(Operation) | failed

data Worker { job: Job, paths: List<List<Text>>, outcome: Outcome = :running }

type Session {
  synced: SyncedFolder,
  disk: Model,
  remote: Model,
  known: Model,
  workers: List<Worker> = [],
  failed: List<Operation> = [],
  numbers: Set<u64> = Set(),
  is_short_of_room: Bool = false,
}

fn Session.situation(self) -> Situation {
  under_way = @workers.map(worker => worker.job.operation)
  Situation {
    known: @known,
    goal: @disk.items(),
    under_way,
    failed: @failed,
    is_short_of_room: @is_short_of_room,
  }
}

fn Session.ask(edit self, count: Size) {
  jobs = @synced.ask_for_work(count)
  for job in jobs {
    expect @numbers.add(job.number)
    @situation().expect_may_start(job.operation)
    @workers.push(Worker { job, paths: paths_of(job.operation, @known) })
  }

  if @is_short_of_room and jobs.any(job => sends_file(job.operation)) {
    expect not @workers.any(worker => worker.job.operation is :delete(_))
  }

  expect jobs.size <= count
  if jobs.size < count { @situation().expect_all_must_wait() }
}

// Has the remote do a worker's operation or refuse it. A file may have other contents by then.
fn Session.run(edit self, at: Size, is_refused: Bool = false, digest: Text? = none) {
  edit worker = @workers[at]
  if worker.outcome != :running { return }
  expect paths_of(worker.job.operation, @remote) == worker.paths
  done = match (worker.job.operation, digest) {
    (:create(id, item), some(sent)) if item.kind != :folder =>
      Operation.create(id, Item { ..item, kind: :file(sent) })
    (:upload(id, _), some(sent)) => Operation.upload(id, sent)
    else => copy worker.job.operation
  }

  if not is_refused { expect @remote.apply(done) }
  worker.outcome = if is_refused { :failed } else { :done(done) }
}

fn Session.report(edit self, at: Size) {
  if @workers[at].outcome == :running { return }
  worker = @workers.remove(at)
  number = worker.job.number
  if worker.outcome is :done(done) {
    report_done_as(edit @synced, number, done)
    expect @known.apply(done)
  } else {
    @synced.report_failed(number)
    @failed.push_unique(worker.job.operation)
  }

  expect @synced.report_failed(number) fails :not_under_way(_)
}

fn Session.retry(edit self, operation: Operation) {
  @synced.retry(operation)
  @failed.retain(other => other != operation)
}

fn Session.set_short_of_room(edit self, is_short: Bool) {
  plan = @synced.plan()
  @synced.set_short_of_room(is_short)
  @is_short_of_room = is_short
  expect @synced.plan() == plan
}

// The disk may be quite different after a restart, which leaves most that's under way needless.
fn Session.restart(edit self, disk: Model) {
  (confirmed, work) = (@synced.confirmed_items(), @synced.saved_work())
  @synced = SyncedFolder.restore_with_work(confirmed, disk.items(), disk.case, work)
  @disk = disk
  @failed = []
  @is_short_of_room = false
}

// Confirms whatever fits, as a client may between asks.
fn Session.confirm(edit self, operation: Operation) {
  if @workers.is_empty() and @remote.apply(operation) {
    expect @known.apply(operation)
    @synced.confirm(operation)
  } else {
    expect @synced.confirm(operation) fails _
  }
}

fn Session.expect_truthful(self) {
  expect @synced.confirmed_items() == @known.items() and @synced.current_items() == @disk.items()
  expect @synced.under_way() == @workers.map(worker => worker.job)
  expect @synced.is_synced() == (@workers.is_empty() and @remote.items() == @disk.items())
  @situation().expect_set_aside(@synced.set_aside())

  for entry in @disk.entries {
    is_in_danger = @workers.any(worker => match worker.job.operation {
      :upload(id, _) => id == entry.id
      :delete(top) => @known.is_within(entry.id, top)
      else => false
    })

    is_there = entry.kind != :folder and @known.entry(entry.id)?.kind == entry.kind
    expect @synced.is_uploaded(entry.id) == (is_there and not is_in_danger)
    if @synced.is_uploaded(entry.id) { expect @remote.entry(entry.id)?.kind == entry.kind }
  }
}

// Retries only what's listed, so nothing may be held up by a failure that the client can't see.
fn Session.expect_to_catch_up(edit self, edit rng: random.Rng) {
  for _ in 0..3 * (@known.entries.size + @disk.entries.size + @workers.size) {
    for operation in @synced.set_aside() { @retry(operation) }
    @ask(1 + rng.below(8))
    if @workers.is_empty() { break }
    at = rng.below(@workers.size)
    @run(at)
    @report(at)
  }

  expect @synced.is_synced() and @remote.items() == @disk.items()
}

fn random_session(edit rng: random.Rng, world: World, may_fill_up: Bool = false) -> Session {
  count = 3 + rng.below(12)
  names = world.names[..2 + rng.below(world.names.size - 1)]
  remote = random_tree(edit rng, count, names, world.case)
  disk = random_tree(edit rng, count, names, world.case)
  synced = SyncedFolder.restore_with(remote.items(), disk.items(), world.case)
  var session = Session { synced, disk, remote, known: remote }

  // An edit makes the library start afresh, so some sessions have long runs with none.
  calm = 30 + rng.below(70)
  for _ in 0..rng.below(150) {
    if may_fill_up and rng.below(if session.is_short_of_room { 30 } else { 3 }) == 0 {
      session.set_short_of_room(rng.below(3) != 0)
    }

    worker = if session.workers.is_empty() { none } else { rng.below(session.workers.size) }
    match (rng.below(calm), worker) {
      (0, _) => session.restart(random_tree(edit rng, count, names, world.case))
      (1 | 2, _) => for _ in 0..rng.below(20) {
        change = random_operation(edit rng, count, names)
        if session.disk.apply(change) { report_edit(edit session.synced, change) }
      }
      (3, _) => {
        session.synced.retry_all()
        session.failed = []
      }
      (4 | 5, _) => if rng.choice(session.failed) is some(operation) {
        session.retry(copy operation)
      }
      (6..=9, _) => session.confirm(random_operation(edit rng, count, names))
      (n, some(at)) if n % 3 != 0 => {
        session.run(at, rng.below(5) == 0, if rng.below(5) == 0 { "v{rng.below(3)}" } else { none })
        if rng.below(3) != 0 { session.report(at) }
      }
      else => session.ask(rng.below(9))
    }

    session.expect_truthful()
  }

  session
}

test "each operation fits, none waits needlessly, and the remote catches up" (seed: u64) {
  set_time_limit(300s)
  world = each(worlds)
  var rng = random.new(seed)
  for _ in 0..10 {
    var session = random_session(edit rng, world)
    session.expect_to_catch_up(edit rng)
  }
}

test "so too while room is short, when deletes come first and files wait for them" (seed: u64) {
  set_time_limit(300s)
  world = each(worlds)
  var rng = random.new(seed)
  for _ in 0..10 {
    var session = random_session(edit rng, world, may_fill_up: true)
    session.expect_to_catch_up(edit rng)
  }
}
