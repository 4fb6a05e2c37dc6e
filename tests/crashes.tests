// A client that does just what README.md says, crashes, and syncs to a remote that knows only
// paths.

import /core/model { Model, file }
import /core/tree { Id, Item, Kind, Operation, root }
import /pending { SyncedFolder }
import ./sessions { report_edit }

type Crash {}

data Saved { confirmed: Map<Id, Item>, current: Map<Id, Item> }

type Client {
  synced: SyncedFolder,
  saved: Saved,
  disk: Model,
  // Its ids mean nothing to the client, which finds an item there by its path alone.
  remote: Model,
  files_sent: Int = 0,
  moments_to_crash: Int? = none,
}

// Starts with both sides the same, and that saved.
fn Client.new(disk: Model) -> Client {
  synced = SyncedFolder.restore_with(disk.items(), disk.items(), disk.case)
  Client { synced, saved: state_of(synced), disk, remote: disk }
}

fn state_of(synced: SyncedFolder) -> Saved {
  Saved { confirmed: synced.confirmed_items(), current: synced.current_items() }
}

fn contents_of(model: Model) -> Map<Text, Kind> {
  Map.of(model.entries, entry => (entry.path.join("/"), entry.kind))
}

fn Client.edit_disk(edit self, change: Operation) {
  if @disk.apply(change) { report_edit(edit @synced, change) }
}

fn Client.pass_moment(edit self) {
  left = @moments_to_crash else return
  @moments_to_crash = if left == 0 { none } else { left - 1 }
  if left == 0 { fail Crash {} }
}

// Returns the remote's own id for what it has at an item's confirmed path.
fn Client.find_on_remote(self, id: Id) -> Id? {
  path = try @synced.confirmed_path(id)
  @remote.entries.first_where(entry => entry.path.join("/") == path)?.id
}

// Returns an operation in the remote's own ids, or none if it has nothing at one of the paths.
fn Client.request_for(self, operation: Operation) -> Operation? {
  match operation {
    :create(_, item) => {
      id = (try @remote.entries.max_by(entry => entry.id)).id + 1
      :create(id, Item { ..item, parent: try @find_on_remote(item.parent) })
    }
    :move(id, parent, name) => :move(try @find_on_remote(id), try @find_on_remote(parent), name)
    :upload(id, digest) => :upload(try @find_on_remote(id), digest)
    :delete(id) => :delete(try @find_on_remote(id))
  }
}

// The remote has to accept all that it's sent. A crash may come just before that, or just after.
fn Client.send(edit self, operation: Operation) {
  @pass_moment()
  expect @request_for(operation) is some(request) and @remote.apply(request)
  if operation.takes_room() { @files_sent += 1 }
  @pass_moment()
}

fn Client.sync(edit self) {
  @saved = state_of(@synced)
  for operation in @synced.plan() {
    @send(operation)
    @synced.confirm(operation)
  }

  @saved = state_of(@synced)
}

fn Client.restart(edit self) {
  @synced = SyncedFolder.restore_with(@saved.confirmed, @saved.current, @disk.case)
}

test "two files that swap names end up right, whichever move a crash comes before or after" {
  var disk = Model {}
  expect disk.apply(:create(1, file(root, "a", "one")))
    and disk.apply(:create(2, file(root, "b", "two")))
  var client = Client(disk)
  for change in [Operation.move(1, root, "swap"), :move(2, root, "a"), :move(1, root, "b")] {
    client.edit_disk(change)
  }

  client.moments_to_crash = each(0..6)
  expect client.sync() fails Crash {}
  client.restart()
  client.sync()
  expect contents_of(client.remote)
    == Map<Text, Kind>.of_pairs([("", :folder), ("a", :file("two")), ("b", :file("one"))])
  expect client.files_sent == 0 and client.synced.is_synced()
}
