// A client that does just what README.md says, crashes, and syncs to a remote that knows only
// paths.

import random
import /core/asks/under_way { Job, SavedWork }
import /core/model { Model, file, random_operation, random_tree, worlds }
import /core/trees/item { Id, Item, Kind, root }
import /core/trees/operation { Operation }
import /pending { SyncedFolder }
import ./helpers { report_done_as, report_edit }

type Crash {}

// The current tree isn't needed, since a restart scans the disk.
data Saved { confirmed: Map<Id, Item>, work: SavedWork }

type Client {
  synced: SyncedFolder,
  saved: Saved,
  disk: Model,
  // Its ids mean nothing to the client, which finds an item there by its path alone.
  remote: Model,
  tells_digests: Bool = true,
  batch_size: Size = 8,
  files_sent: Int = 0,
  moments_to_crash: Int? = none,
  // One of these is made at each moment, while a sync goes on.
  edits_to_come: List<Operation> = [],
}

// Starts with both sides the same, and that saved.
fn Client.new(disk: Model) -> Client {
  synced = SyncedFolder.restore_with(disk.items(), disk.items(), disk.case)
  Client { synced, saved: state_of(synced), disk, remote: disk }
}

fn state_of(synced: SyncedFolder) -> Saved {
  Saved { confirmed: synced.confirmed_items(), work: synced.saved_work() }
}

fn contents_of(model: Model) -> Map<Text, Kind> {
  Map.of(model.entries, entry => (entry.path.join("/"), entry.kind))
}

fn Client.edit_disk(edit self, change: Operation) {
  if @disk.apply(change) { report_edit(edit @synced, change) }
}

fn Client.expect_truthful(self) {
  if @synced.is_synced() { expect contents_of(@remote) == contents_of(@disk) }
}

fn Client.pass_moment(edit self) {
  if @edits_to_come.pop() is some(change) { @edit_disk(change) }
  @expect_truthful()
  left = @moments_to_crash else return
  @moments_to_crash = if left == 0 { none } else { left - 1 }
  if left == 0 { fail Crash {} }
}

// Returns the remote's own id for what it has at an item's confirmed path.
fn Client.find_on_remote(self, id: Id) -> Id? {
  path = try @synced.confirmed_path(id)
  @remote.entries.first_where(entry => entry.path.join("/") == path)?.id
}

// Returns an operation in the remote's own ids, or none if it has nothing at one of the paths.
fn Client.request_for(self, operation: Operation) -> Operation? {
  match operation {
    :create(_, item) => {
      id = (try @remote.entries.max_by(entry => entry.id)).id + 1
      :create(id, Item { ..item, parent: try @find_on_remote(item.parent) })
    }
    :move(id, parent, name) => :move(try @find_on_remote(id), try @find_on_remote(parent), name)
    :upload(id, digest) => :upload(try @find_on_remote(id), digest)
    :delete(id) => :delete(try @find_on_remote(id))
  }
}

// Returns an operation with the contents that its file has now, or none if the file has gone.
fn Client.as_read(self, operation: Operation) -> Operation? {
  if not operation.takes_room() { return operation }
  :file(digest) = (try @disk.entry(operation.item_id())).kind else return none
  match operation {
    :create(id, item) => :create(id, Item { ..item, kind: :file(digest) })
    else => :upload(operation.item_id(), digest)
  }
}

// Returns what was done, and the remote has to accept it. A crash may come just before or after.
fn Client.send(edit self, operation: Operation) -> Operation? {
  @pass_moment()
  done = try @as_read(operation)
  expect @request_for(done) is some(request) and @remote.apply(request)
  if done.takes_room() { @files_sent += 1 }
  @pass_moment()
  done
}

fn Client.sync(edit self) {
  var running = List<Job>()
  loop {
    jobs = @synced.ask_for_work(@batch_size - running.size)
    if not jobs.is_empty() { @saved = state_of(@synced) }
    running.append(jobs)

    job = running.pop() else break
    match @send(job.operation) {
      some(done) => report_done_as(edit @synced, job.number, done)
      none => @synced.report_failed(job.number)
    }
  }

  // All that failed here was a file that had gone, and it may come back.
  @synced.retry_all()
}

fn Client.restart(edit self) {
  @synced = SyncedFolder.restore_with_work(@saved.confirmed, @disk.items(), @disk.case, @saved.work)
  for job in @synced.under_way() {
    found = @look_at_remote(job.operation)
    if (found is none) != (job.operation is :delete(_)) {
      @synced.report_failed(job.number)
    } else if found is some(:file(digest)) {
      @synced.report_done(job.number, if @tells_digests { digest } else { "unknown" })
    } else {
      @synced.report_done(job.number, none)
    }
  }

  @synced.retry_all()
}

// Returns what's at an operation's new path, or else at its item's.
fn Client.look_at_remote(self, operation: Operation) -> Kind? {
  path = if operation.destination() is some(place) {
    "{try @synced.confirmed_path(place.parent)}/{place.name}"
  } else {
    try @synced.confirmed_path(operation.item_id())
  }

  contents_of(@remote).get(path.trim_prefix("/"))
}

test "two files that swap names end up right, whichever move a crash comes before or after" {
  var disk = Model {}
  expect disk.apply(:create(1, file(root, "a", "one")))
    and disk.apply(:create(2, file(root, "b", "two")))
  var client = Client(disk)
  for change in [Operation.move(1, root, "swap"), :move(2, root, "a"), :move(1, root, "b")] {
    client.edit_disk(change)
  }

  client.moments_to_crash = each(0..6)
  expect client.sync() fails Crash {}
  client.restart()
  client.sync()
  expect contents_of(client.remote)
    == Map<Text, Kind>.of_pairs([("", :folder), ("a", :file("two")), ("b", :file("one"))])
  expect client.files_sent == 0 and client.synced.is_synced()
}

test "no crash leaves the folder stuck, or shown as synced while the remote differs" (seed: u64) {
  set_time_limit(120s)
  world = each(worlds)
  var rng = random.new(seed)
  for _ in 0..10 {
    count = 3 + rng.below(8)
    var client = Client(random_tree(edit rng, count, world.names, world.case))
    client.tells_digests = rng.below(2) == 0
    client.batch_size = 1 + rng.below(8)
    for _ in 0..rng.below(12) {
      changes = List.filled_by(rng.below(40), _ => random_operation(edit rng, count, world.names))
      match rng.below(4) {
        // The client crashes between syncs, and the disk changes while it's down.
        0 => {
          for change in changes { _ = client.disk.apply(change) }
          client.restart()
        }
        1 => for change in changes { client.edit_disk(change) }
        else => {
          client.edits_to_come = changes
          client.moments_to_crash = rng.below(12)
          client.sync() catch Crash {} { client.restart() }
        }
      }

      client.expect_truthful()
    }

    client.edits_to_come = []
    client.moments_to_crash = none
    client.sync()
    expect client.synced.is_synced() and contents_of(client.remote) == contents_of(client.disk)
  }
}
