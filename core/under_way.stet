// The operations that have been handed out and not yet reported on, and what would clash with them.

import ./tree { Id, Operation, Refusal, Tree }

// Stands for one attempt at an operation. A folder never hands out the same number twice.
pub type Number = u64

// An operation that's been handed out, and the number to report on it by.
pub data Job { number: Number, operation: Operation }

// What a client that asks for work has to save, besides the two trees. It matters even with nothing
// under way, since numbers go on from the last one.
pub data SavedWork { last_number: Number, under_way: List<Job> }

// Why a saved state isn't accepted.
pub type RestoreRefusal =
  | not_a_tree(Refusal)
  | does_not_fit(Number)
  | clashes(Number)
  | number_shared(Number)

RestoreRefusal is Shown {
  fn text(self) -> Text {
    match self {
      :not_a_tree(refusal) => "{refusal}"
      :does_not_fit(number) => "operation {number} doesn't fit the confirmed tree"
      :clashes(number) => "operation {number} clashes with another that's under way"
      :number_shared(number) => "two operations have the number {number}"
    }
  }
}

// What an operation relies on while it's under way, besides its own item.
data Footprint {
  // The folder that it puts its item in, and the key of the name that it needs there.
  name: (Id, Text)?,
  // The folders that its old and new paths pass through.
  folders: List<Id>,
}

data Entry { job: Job, footprint: Footprint }

// A client may have any number of jobs, so a clash is looked up and not searched for. No two jobs
// name the same item, so each is known here by its item's id.
pub type UnderWay {
  entries: Map<Id, Entry> = Map(),
  by_number: Map<Number, Id> = Map(),
  by_name: Map<(Id, Text), Id> = Map(),
  by_folder: Map<Id, Set<Id>> = Map(),
}

pub fn UnderWay.new() -> UnderWay { UnderWay {} }

// Puts saved jobs under way again, or else says why they couldn't all be.
pub fn UnderWay.of(jobs: [Job], remote: Tree) -> UnderWay fails RestoreRefusal {
  var under_way = UnderWay()
  for job in jobs {
    if under_way.by_number.has(job.number) { fail :number_shared(job.number) }
    if not remote.fits(job.operation) { fail :does_not_fit(job.number) }
    if under_way.find_clash(job.operation, remote) is not none { fail :clashes(job.number) }
    under_way.start(job, remote)
  }

  under_way
}

pub fn UnderWay.is_empty(self) -> Bool { @entries.is_empty() }

pub fn UnderWay.any_item(self) -> Id? {
  if @is_empty() { none } else { @entries.key_at(0) }
}

// Returns the jobs in the order of their numbers.
pub fn UnderWay.jobs(self) -> List<Job> {
  @entries.map((_, entry) => entry.job).sorted_by(job => job.number)
}

// Returns the operation under way that names an item.
pub fn UnderWay.operation_on(self, id: Id) -> read Operation? {
  (try @entries.get(id)).job.operation
}

pub fn UnderWay.operation_numbered(self, number: Number) -> read Operation? {
  @operation_on(try @by_number.get(number))
}

// Returns the item of some job whose old or new path passes through a folder.
pub fn UnderWay.find_passing(self, folder: Id) -> Id? {
  ids = try @by_folder.get(folder)
  if ids.is_empty() { none } else { ids.key_at(ids.size - 1) }
}

// Returns the item of a job that an operation clashes with.
pub fn UnderWay.find_clash(self, operation: Operation, remote: Tree) -> Id? {
  id = operation.item_id()
  if @entries.has(id) { return id }
  if relocates(operation) and @find_passing(id) is some(other) { return other }

  footprint = footprint_of(operation, remote)
  if footprint.name is some(name) and @by_name.get(name) is some(other) { return other }
  for folder in footprint.folders {
    if @operation_on(folder) is some(other) and relocates(other) { return folder }
  }

  none
}

// Returns an item, or a folder that it's in, if a job would delete that.
pub fn UnderWay.find_delete(self, id: Id, remote: Tree) -> Id? {
  if @is_empty() { return none }
  remote.lineage(id).first_where(each => @operation_on(each) is some(:delete(_)))
}

// Says whether a job would replace or remove a file's contents.
pub fn UnderWay.endangers(self, file: Id, remote: Tree) -> Bool {
  @operation_on(file) is some(:upload(_, _)) or @find_delete(file, remote) is not none
}

// Puts a job under way. It has to fit the remote, and clash with no other.
pub fn UnderWay.start(edit self, job: Job, remote: Tree) {
  id = job.operation.item_id()
  footprint = footprint_of(job.operation, remote)
  for folder in footprint.folders { @by_folder.get_or_insert(folder, Set()).add(id) }
  if footprint.name is some(name) { @by_name[name] = id }
  @by_number[job.number] = id
  @entries[id] = Entry { job, footprint }
}

// Forgets the job that names an item.
pub fn UnderWay.finish(edit self, id: Id) {
  entry = @entries.swap_remove(id) else return
  @by_number.swap_remove(entry.job.number)
  if entry.footprint.name is some(name) { @by_name.swap_remove(name) }
  for folder in entry.footprint.folders {
    edit ids = @by_folder.get(folder) else continue
    ids.swap_remove(id)
    if ids.is_empty() { @by_folder.swap_remove(folder) }
  }
}

// Says whether an operation changes the path of all that's in its item.
fn relocates(operation: Operation) -> Bool { operation is :move(_, _, _) | :delete(_) }

fn footprint_of(operation: Operation, remote: Tree) -> Footprint {
  var folders = List<Id>()
  if remote.items.get(operation.item_id()) is some(item) { folders = remote.lineage(item.parent) }
  place = operation.destination() else return Footprint { name: none, folders }

  folders.append(remote.lineage(place.parent))
  key: Text = remote.case.with_key(place.name, key => copy key)
  Footprint { name: (place.parent, key), folders }
}
