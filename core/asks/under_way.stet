// The operations that have been handed out and not yet reported on, and what would clash with them.

import /core/for_proofs/clash { are_clashing, has_same_paths, other_is_undisturbed, passes_through }
import /core/trees/item { Id }
import /core/trees/operation { Operation }
import /core/trees/refusal { Refusal }
import /core/trees/tree { Tree, same_items_nest_alike }

// Stands for one attempt at an operation. A folder never hands out the same number twice.
pub type Number = u64

// An operation that's been handed out, and the number to report on it by.
pub data Job { number: Number, operation: Operation }

// What a client that asks for work has to save, besides the two trees. It matters even with nothing
// under way, since numbers go on from the last one.
pub data SavedWork { last_number: Number, under_way: List<Job> }

// Why a saved state isn't accepted.
pub type RestoreRefusal =
  | not_a_tree(Refusal)
  | does_not_fit(Number)
  | clashes(Number)
  | number_shared(Number)

RestoreRefusal is Shown {
  fn text(self) -> Text {
    match self {
      :not_a_tree(refusal) => "{refusal}"
      :does_not_fit(number) => "operation {number} doesn't fit the confirmed tree"
      :clashes(number) => "operation {number} clashes with another that's under way"
      :number_shared(number) => "two operations have the number {number}"
    }
  }
}

// What an operation relies on while it's under way, besides its own item.
pub data Footprint {
  // The folder that it puts its item in, and the key of the name that it needs there.
  name: (Id, Text)?,
  // The folders that its old and new paths pass through.
  folders: List<Id>,
}

pub data Entry { job: Job, footprint: Footprint }

// A client may have any number of jobs, so a clash is looked up and not searched for. No two jobs
// name the same item, so each is known here by its item's id.
pub type UnderWay {
  pub readonly entries: Map<Id, Entry> = Map(),
  by_number: Map<Number, Id> = Map(),
  by_name: Map<(Id, Text), Id> = Map(),
  by_folder: Map<Id, Set<Id>> = Map(),
}
  claim every id, entry in @entries {
    entry.job.operation.item_id() == id
      and @by_number.get(entry.job.number) == id
      and (if entry.footprint.name is some(name) { @by_name.get(name) == id } else { true })
  }
  claim every number, id in @by_number {
    @entries.get(id) is some(entry) and entry.job.number == number
  }
  claim every name, id in @by_name {
    @entries.get(id) is some(entry) and entry.footprint.name == name
  }
  claim every folder: Id, id: Id {
    is_passing(@by_folder, id, folder)
      == (@entries.get(id) is some(entry) and entry.footprint.folders.has(folder))
  }

spec fn is_passing(by_folder: Map<Id, Set<Id>>, id: Id, folder: Id) -> Bool {
  by_folder.get(folder) is some(ids) and ids.has(id)
}

pub spec fn UnderWay.has(self, job: Job) -> Bool {
  @entries.get(job.operation.item_id()) is some(entry) and entry.job == job
}

// Says whether each job fits the remote, and no two clash.
pub spec fn UnderWay.suits(self, remote: Tree) -> Bool {
  every id, entry in @entries {
    remote.allows(entry.job.operation)
      and is_footprint(entry.footprint, entry.job.operation, remote)
      and every other_id, other in @entries {
        id == other_id or not are_clashing(remote, entry.job.operation, other.job.operation)
      }
  }
}

pub spec fn UnderWay.clashes_with(self, operation: Operation, remote: Tree) -> Bool {
  any _, entry in @entries { are_clashing(remote, entry.job.operation, operation) }
}

// Says whether some jobs could all be under way at once.
pub spec fn can_coexist(jobs: [Job], remote: Tree) -> Bool {
  every at, job in jobs {
    remote.allows(job.operation) and every earlier in 0..at {
      jobs[earlier].number != job.number
        and not are_clashing(remote, jobs[earlier].operation, job.operation)
    }
  }
}

spec fn is_footprint(footprint: Footprint, operation: Operation, remote: Tree) -> Bool {
  (every folder: Id {
    footprint.folders.has(folder) == passes_through(remote, operation, folder)
  })
    and if operation.destination() is some(place) {
      footprint.name is some((parent, key))
        and parent == place.parent
        and key == remote.case.key_of(place.name)
    } else {
      footprint.name is none
    }
}

pub fn UnderWay.new() -> UnderWay {
  claim result.entries.is_empty()

  UnderWay {}
}

// Puts saved jobs under way again, or else says why they couldn't all be.
pub fn UnderWay.of(jobs: [Job], remote: Tree) -> UnderWay fails RestoreRefusal {
  claim succeeds == can_coexist(jobs, remote)
  claim if succeeds {
    result.suits(remote) and every job: Job { result.has(job) == jobs.has(job) }
  }

  var under_way = UnderWay()
  for at, job in jobs {
    invariant under_way.suits(remote) and can_coexist(jobs[..at], remote)
    invariant every earlier in 0..at { under_way.has(jobs[earlier]) }
    invariant every _, entry in under_way.entries { jobs[..at].has(entry.job) }

    if under_way.by_number.has(job.number) { fail :number_shared(job.number) }
    if not remote.fits(job.operation) { fail :does_not_fit(job.number) }
    if under_way.find_clash(job.operation, remote) is not none { fail :clashes(job.number) }
    under_way.start(job, remote)
  }

  under_way
}

pub fn UnderWay.is_empty(self) -> Bool { @entries.is_empty() }

pub fn UnderWay.any_item(self) -> Id? {
  if @is_empty() { none } else { @entries.key_at(0) }
}

// Returns the jobs in the order of their numbers.
pub fn UnderWay.jobs(self) -> List<Job> {
  claim every job: Job { result.has(job) == @has(job) }
  claim every at, job in result {
    every earlier in 0..at { result[earlier].number != job.number }
  }

  @entries.map((_, entry) => entry.job).sorted_by(job => job.number)
}

// Returns the operation under way that names an item.
pub fn UnderWay.operation_on(self, id: Id) -> read Operation? {
  (try @entries.get(id)).job.operation
}

pub fn UnderWay.operation_numbered(self, number: Number) -> read Operation? {
  claim if result is some(operation) {
    @has(Job { number, operation })
  } else {
    every _, entry in @entries { entry.job.number != number }
  }

  @operation_on(try @by_number.get(number))
}

// Returns the item of some job whose old or new path passes through a folder.
pub fn UnderWay.find_passing(self, folder: Id) -> Id? {
  claim if result is some(id) {
    @entries.get(id) is some(entry) and entry.footprint.folders.has(folder)
  } else {
    every _, entry in @entries { not entry.footprint.folders.has(folder) }
  }

  ids = try @by_folder.get(folder)
  if ids.is_empty() { none } else { ids.key_at(ids.size - 1) }
}

// Returns the item of a job that an operation clashes with.
pub fn UnderWay.find_clash(self, operation: Operation, remote: Tree) -> Id? {
  claim if @suits(remote) { (result is not none) == @clashes_with(operation, remote) }

  id = operation.item_id()
  if @entries.has(id) { return id }
  if operation.relocates() and @find_passing(id) is some(other) { return other }

  footprint = footprint_of(operation, remote)
  if footprint.name is some(name) and @by_name.get(name) is some(other) { return other }
  for at, folder in footprint.folders {
    invariant every earlier in footprint.folders[..at] {
      not (@operation_on(earlier) is some(other) and other.relocates())
    }

    if @operation_on(folder) is some(other) and other.relocates() { return folder }
  }

  none
}

// Returns an item, or a folder that it's in, if a job would delete that.
pub fn UnderWay.find_delete(self, id: Id, remote: Tree) -> Id? {
  claim (result is not none) == any top, entry in @entries {
    entry.job.operation is :delete(_) and remote.items.has(top) and remote.lies_within(id, top)
  }

  if @is_empty() { return none }
  remote.lineage(id).first_where(each => @operation_on(each) is some(:delete(_)))
}

// Says whether a job would replace or remove a file's contents.
pub fn UnderWay.endangers(self, file: Id, remote: Tree) -> Bool {
  if @is_empty() { return false }
  @operation_on(file) is some(:upload(_, _)) or @find_delete(file, remote) is not none
}

// Puts a job under way.
pub fn UnderWay.start(edit self, job: Job, remote: Tree) {
  proved require @suits(remote)
    and remote.allows(job.operation)
    and not @clashes_with(job.operation, remote)
  proved require every _, entry in @entries { entry.job.number != job.number }
  claim @suits(remote) and @has(job)
  claim every other: Id {
    other == job.operation.item_id() or identical(@entries.get(other), (old @entries).get(other))
  }

  id = job.operation.item_id()
  footprint = footprint_of(job.operation, remote)
  for at, folder in footprint.folders {
    invariant every each: Id, other: Id {
      is_passing(@by_folder, other, each)
        == (is_passing(old @by_folder, other, each)
          or (other == id and footprint.folders[..at].has(each)))
    }

    @by_folder.get_or_insert(folder, Set()).add(id)
  }

  if footprint.name is some(name) { @by_name[name] = id }
  @by_number[job.number] = id
  @entries[id] = Entry { job, footprint }
}

// Forgets the job that names an item.
pub fn UnderWay.finish(edit self, id: Id) {
  claim every other: Id {
    identical(@entries.get(other), if other == id { none } else { (old @entries).get(other) })
  }

  entry = @entries.swap_remove(id) else return
  @by_number.swap_remove(entry.job.number)
  if entry.footprint.name is some(name) { @by_name.swap_remove(name) }
  for at, folder in entry.footprint.folders {
    invariant every each: Id, other: Id {
      is_passing(@by_folder, other, each)
        == (is_passing(old @by_folder, other, each)
          and not (other == id and entry.footprint.folders[..at].has(each)))
    }

    edit ids = @by_folder.get(folder) else continue
    ids.swap_remove(id)
    if ids.is_empty() { @by_folder.swap_remove(folder) }
  }
}

fn footprint_of(operation: Operation, remote: Tree) -> Footprint {
  claim is_footprint(result, operation, remote)

  var folders = List<Id>()
  if remote.items.get(operation.item_id()) is some(item) { folders = remote.lineage(item.parent) }
  place = operation.destination() else return Footprint { name: none, folders }

  folders.append(remote.lineage(place.parent))
  key: Text = remote.case.with_key(place.name, key => copy key)
  Footprint { name: (place.parent, key), folders }
}

// Whichever job the remote does next, each of the rest still fits, at the same paths.
pub proof fn rest_are_undisturbed(rest: UnderWay, before: Tree, done: Operation, after: Tree) {
  require rest.suits(before), not rest.clashes_with(done, before)
  require before.allows(done), after.follows(before, done)
  claim rest.suits(after)
  claim every _, entry in rest.entries { has_same_paths(before, after, entry.job.operation) }

  prove every _, entry in rest.entries {
    operation = entry.job.operation
    after.allows(operation) and has_same_paths(before, after, operation) and every folder: Id {
      passes_through(after, operation, folder) == passes_through(before, operation, folder)
    }
  } by {
    other_is_undisturbed(before, done, after, entry.job.operation)
  }
}

// Whether jobs fit and clash depends on the items, and not on how the tree came to have them.
pub proof fn same_items_suit_alike(a: Tree, b: Tree, jobs: [Job]) {
  require a.items == b.items and a.case == b.case, can_coexist(jobs, a)
  claim can_coexist(jobs, b)

  prove every id: Id, top: Id { a.lies_within(id, top) == b.lies_within(id, top) } by {
    same_items_nest_alike(a, b, id, top)
  }
}
