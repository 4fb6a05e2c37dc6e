// Which operations are still needed, in exact words, given what the remote has and what it should
// have. Only claims use this, and it knows nothing of how a list is made.

part gap_lemmas

import /core/list/audit { Run, turns_into }
import /core/trees/item { Id, Item }
import /core/trees/operation { Operation }
import /core/trees/tree { Tree, is_folder }
import /core/waits/task { Task }
import ./counting { subset_is_smaller }

// The remote as it is at some point in a list, and the tree that it should end up as.
pub spec data Gap { remote: Tree, goal: Tree }

// Says whether a list gets all the way, with each operation called for when its turn comes.
pub spec fn is_lean(confirmed: Tree, operations: [Operation], current: Tree) -> Bool {
  any end: Tree {
    is_all_needed(confirmed, operations, end, current) and end.items == current.items
  }
}

// Says whether a list takes `start` to `end`, with each operation called for when its turn comes.
pub spec fn is_all_needed(start: Tree, operations: [Operation], end: Tree, goal: Tree) -> Bool {
  opaque

  any run: Run { is_needed_run(run, start, operations, end, goal) }
}

spec fn is_needed_run(
  run: Run,
  start: Tree,
  operations: [Operation],
  end: Tree,
  goal: Tree,
) -> Bool {
  run.carries_out(operations)
    and identical(run.trees[0], start)
    and identical(run.trees[operations.size], end)
    and every at, operation in operations {
      Gap { remote: run.trees[at], goal }.calls_for(operation)
    }
}

// Says whether an operation mends a difference, or else is the way out of a cycle.
pub spec fn Gap.calls_for(self, operation: Operation) -> Bool {
  match operation {
    :create(id, item) => @goal.items.get(id) == item and not @remote.items.has(id)
    :move(id, parent, name) => {
      (@keeps(id) and not @has_placed(id) and is_at(@goal, id, parent, name))
        or @may_step_aside(id, parent, name)
    }
    :upload(id, digest) => {
      @keeps(id) and not @has_sent(id) and @goal.items[id].kind is :file(held) and held == digest
    }
    :delete(id) => @may_delete(id) and @is_time_to_delete(id)
  }
}

// A temporary name is one that the goal doesn't use, for an item that's in the way on a cycle.
pub spec fn Gap.may_step_aside(self, id: Id, parent: Id, name: [u8]) -> Bool {
  @remote.items.get(id) is some(there)
    and there.parent == parent
    and (every other, _ in @goal.items { not @goal.has_name(other, parent, name) })
    and any other, _ in @goal.items {
      @is_in_way(id, other) and @are_on_cycle(:place(other), @task_that_clears(id))
    }
}

// A delete takes nothing that's to stay. One does for a whole folder, but a file in it may go
// ahead of the rest if a new folder needs its id.
pub spec fn Gap.may_delete(self, id: Id) -> Bool {
  @dooms(id)
    and (every other: Id {
      if @remote.lies_within(other, id) { @dooms(other) }
    })
    and (@is_doomed_top(id) or (@goal.items.has(id) and not is_folder(@remote.items, id)))
}

// Deletes come last, unless one frees a name or an id that an item is waiting for.
pub spec fn Gap.is_time_to_delete(self, id: Id) -> Bool {
  @has_whole_goal() or any other, _ in @goal.items { @needs_gone(other, id) }
}

// Says whether an item has yet to be placed, and a doomed one has its name, or has or holds its id.
pub spec fn Gap.needs_gone(self, id: Id, doomed: Id) -> Bool {
  @goal.items.has(id)
    and @dooms(doomed)
    and (@is_in_way(doomed, id) or (@dooms(id) and @remote.lies_within(id, doomed)))
}

spec data Ring { tasks: List<Task> }

// Says whether two tasks are on a ring of tasks that each wait for the next.
pub spec fn Gap.are_on_cycle(self, a: Task, b: Task) -> Bool {
  opaque

  any ring: Ring {
    @is_cycle(ring.tasks) and ring.tasks.has(a) and ring.tasks.has(b)
  }
}

pub spec fn Gap.is_cycle(self, tasks: [Task]) -> Bool {
  every at, task in tasks {
    @waits_for(task, tasks[if at + 1 < tasks.size { at + 1 } else { 0 }])
  }
}

// Says whether a task is held up, as the remote is now, by something that another one changes.
pub spec fn Gap.waits_for(self, task: Task, other: Task) -> Bool {
  @is_pending(task) and @is_pending(other) and match (task, other) {
    (:place(id), :place(first)) => {
      @is_in_way(first, id) or @lacks_folder(id, first) or @is_trapped(id, first)
    }
    (:place(id), :remove(doomed)) => @needs_gone(id, doomed)
    (:remove(doomed), :place(id)) => @is_stranded(id, doomed)
    (:remove(_), :remove(_)) => false
  }
}

pub spec fn Gap.is_pending(self, task: Task) -> Bool {
  match task {
    :place(id) => @goal.items.has(id) and not @has_placed(id)
    :remove(id) => @is_doomed_top(id)
  }
}

pub spec fn Gap.task_that_clears(self, id: Id) -> Task {
  if @dooms(id) { :remove(id) } else { :place(id) }
}

// Says whether one item has the name and the folder that another should have.
pub spec fn Gap.is_in_way(self, holder: Id, id: Id) -> Bool {
  holder != id
    and @goal.items.get(id) is some(here)
    and @remote.has_name(holder, here.parent, here.name)
}

// Says whether an item belongs in a folder that has yet to be made.
pub spec fn Gap.lacks_folder(self, id: Id, folder: Id) -> Bool {
  @goal.items.get(id) is some(here)
    and here.parent == folder
    and not is_folder(@remote.items, folder)
}

// Says whether a folder's new parent is inside it, and would leave it if `between` were placed.
pub spec fn Gap.is_trapped(self, id: Id, between: Id) -> Bool {
  id != between
    and @keeps(id)
    and @changes_folder(between)
    and @remote.lies_within(@goal.items[id].parent, between)
    and @remote.lies_within(between, id)
}

pub spec fn Gap.changes_folder(self, id: Id) -> Bool {
  @keeps(id) and @remote.items[id].parent != @goal.items[id].parent
}

// Says whether the remote has an item that's to stay, though perhaps not where it is.
pub spec fn Gap.keeps(self, id: Id) -> Bool {
  @remote.items.has(id)
    and @goal.items.has(id)
    and is_folder(@remote.items, id) == is_folder(@goal.items, id)
}

pub spec fn Gap.dooms(self, id: Id) -> Bool { @remote.items.has(id) and not @keeps(id) }

pub spec fn Gap.is_doomed_top(self, id: Id) -> Bool {
  @dooms(id) and not @dooms(@remote.items[id].parent)
}

// The highest folder that's reached from an item by going up through doomed folders.
pub spec fn Gap.doomed_top(self, id: Id) -> Id {
  claim if @dooms(id) { @is_doomed_top(result) and @remote.lies_within(id, result) }
  claim result == id or is_folder(@remote.items, result)
  decreases @remote.rank_of(id)

  if @remote.items.get(id) is some(item) and @dooms(item.parent) {
    @doomed_top(item.parent)
  } else {
    id
  }
}

// Says whether an item has to be moved out before the doomed folder `top` can be deleted.
pub spec fn Gap.is_stranded(self, id: Id, top: Id) -> Bool {
  @keeps(id) and @dooms(@remote.items[id].parent) and @doomed_top(@remote.items[id].parent) == top
}

pub spec fn Gap.has_placed(self, id: Id) -> Bool {
  @keeps(id) and is_at(@remote, id, @goal.items[id].parent, @goal.items[id].name)
}

pub spec fn Gap.has_sent(self, id: Id) -> Bool {
  @keeps(id) and @remote.items[id].kind == @goal.items[id].kind
}

// Says whether an item is the same on both sides, apart perhaps from the spelling of its name.
pub spec fn Gap.is_only_respelled(self, id: Id) -> Bool {
  @has_sent(id) and @remote.has_name(id, @goal.items[id].parent, @goal.items[id].name)
}

// Says whether only deletes are left.
pub spec fn Gap.has_whole_goal(self) -> Bool {
  every id, _ in @goal.items { @has_placed(id) and @has_sent(id) }
}

// Says whether an item is in this folder, with its name spelled exactly this way.
pub spec fn is_at(tree: Tree, id: Id, parent: Id, name: [u8]) -> Bool {
  tree.items.get(id) is some(item) and item.parent == parent and item.name == name
}

// The item that an operation names.
pub spec fn target(operation: Operation) -> Id {
  match operation {
    :create(id, _) | :move(id, _, _) | :upload(id, _) | :delete(id) => id
  }
}
