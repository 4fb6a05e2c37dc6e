// Every operation that's called for narrows the gap, and undoes nothing that was done.

part of gap

// Once nothing is stranded in a doomed folder, all that's in it is doomed.
pub proof fn only_doomed_remain(gap: Gap, top: Id, id: Id) {
  require gap.is_doomed_top(top), every other: Id { not gap.is_stranded(other, top) }
  claim if gap.remote.lies_within(id, top) { gap.dooms(id) and gap.doomed_top(id) == top }
  decreases gap.remote.rank_of(id)

  if gap.remote.items.get(id) is some(item) { only_doomed_remain(gap, top, item.parent) }
}

// Says whether what was done in an earlier gap is still done, and what's left is in the same
// folder.
pub spec fn Gap.is_narrowed_from(self, before: Gap) -> Bool {
  identical(@goal, before.goal) and every id: Id {
    @has_not_slipped(before, id)
      and if @dooms(id) { @doomed_top(id) == before.doomed_top(id) } else { true }
  }
}

spec fn Gap.has_not_slipped(self, before: Gap, id: Id) -> Bool {
  (@keeps(id) or not before.keeps(id))
    and (@has_placed(id) or not before.has_placed(id))
    and (@has_sent(id) or not before.has_sent(id))
    and (not @remote.items.has(id)
      or @has_placed(id)
      or (before.remote.items.has(id)
        and before.remote.items[id].parent == @remote.items[id].parent
        and is_folder(before.remote.items, id) == is_folder(@remote.items, id)))
}

// Says whether this gap is what an operation that was called for has made of an earlier one.
pub spec fn Gap.follows(self, before: Gap, operation: Operation) -> Bool {
  identical(@goal, before.goal)
    and before.remote.case == @goal.case
    and before.calls_for(operation)
    and before.remote.allows(operation)
    and @remote.follows(before.remote, operation)
}

pub proof fn operation_narrows(before: Gap, operation: Operation, after: Gap) {
  require after.follows(before, operation)
  claim after.is_narrowed_from(before)

  prove every id: Id { after.has_not_slipped(before, id) }

  prove every id: Id {
    if after.dooms(id) { after.doomed_top(id) == before.doomed_top(id) }
  } by {
    doomed_top_stays(before, after, id)
  }
}

proof fn doomed_top_stays(before: Gap, after: Gap, id: Id) {
  require identical(after.goal, before.goal),
    every other: Id { after.has_not_slipped(before, other) }
  claim if after.dooms(id) { after.doomed_top(id) == before.doomed_top(id) }
  decreases after.remote.rank_of(id)

  if after.remote.items.get(id) is some(item) {
    prove after.has_not_slipped(before, id) and after.has_not_slipped(before, item.parent)
    doomed_top_stays(before, after, item.parent)
  }
}

// How many differences are left. A name that's in the way counts as one of its own.
pub spec fn Gap.width(self) -> Int {
  claim result >= 0

  @unplaced().size() + @unsent().size() + @blocked().size() + @doomed().size()
}

spec fn Gap.unplaced(self) -> SpecSet<Id> { ids(@goal).filter(id => not @has_placed(id)) }
spec fn Gap.unsent(self) -> SpecSet<Id> { ids(@goal).filter(id => not @has_sent(id)) }
spec fn Gap.blocked(self) -> SpecSet<Id> { ids(@goal).filter(id => @is_blocked(id)) }
spec fn Gap.doomed(self) -> SpecSet<Id> { ids(@remote).filter(id => @dooms(id)) }

spec fn Gap.is_blocked(self, id: Id) -> Bool {
  any holder: Id { @is_in_way(holder, id) }
}

spec fn ids(tree: Tree) -> SpecSet<Id> { SpecSet.of(tree.items.keys()) }

// So no list of operations that are called for goes on forever.
pub proof fn operation_lessens_width(before: Gap, operation: Operation, after: Gap) {
  require after.follows(before, operation)
  claim after.width() < before.width()

  operation_narrows(before, operation, after)
  prove every id: Id, holder: Id {
    if after.is_in_way(holder, id) { before.is_in_way(holder, id) }
  } by {
    prove after.remote.items.get(holder) == before.remote.item_after(operation, holder)
    cases operation
  }

  subset_is_smaller(after.unplaced(), before.unplaced())
  subset_is_smaller(after.unsent(), before.unsent())
  subset_is_smaller(after.blocked(), before.blocked())
  subset_is_smaller(after.doomed(), before.doomed())

  id = target(operation)
  prove after.remote.items.get(id) == before.remote.item_after(operation, id)
  if operation is :delete(_) {
    prove before.doomed().has(id) and not after.doomed().has(id)
  } else if operation is :upload(_, _) {
    prove before.unsent().has(id) and not after.unsent().has(id)
  } else if operation is :move(_, parent, name) and before.may_step_aside(id, parent, name) {
    prove every other, _ in before.goal.items {
      if before.is_in_way(id, other) { after.blocked().size() < before.blocked().size() }
    } by {
      prove not after.is_blocked(other)
      prove before.blocked().has(other) and not after.blocked().has(other)
    }
  } else {
    prove before.unplaced().has(id) and not after.unplaced().has(id)
  }
}

pub proof fn list_starts(start: Tree, goal: Tree) {
  claim is_all_needed(start, [], start, goal)

  prove is_needed_run(Run { trees: [start] }, start, [], start, goal)
}

pub proof fn list_grows(
  start: Tree,
  operations: [Operation],
  before: Gap,
  operation: Operation,
  after: Gap,
) {
  require is_all_needed(start, operations, before.remote, before.goal),
    after.follows(before, operation)
  claim is_all_needed(start, operations + [operation], after.remote, after.goal)

  prove every run: Run {
    if is_needed_run(run, start, operations, before.remote, before.goal) {
      is_all_needed(start, operations + [operation], after.remote, after.goal)
    }
  } by {
    longer = Run { trees: run.trees + [after.remote] }
    prove longer.carries_out(operations + [operation])
  }
}

// Says whether an operation would redo something that's the same on both sides.
pub spec fn Gap.is_redone_by(self, operation: Operation) -> Bool {
  id = target(operation)
  @remote.items.get(id) == @goal.items.get(id)
    or (@has_sent(id) and (operation is :create(_, _) or operation is :upload(_, _)))
}

// Says whether an operation does more to an item than respell it, when that's all that it needs.
pub spec fn Gap.is_overdone_by(self, operation: Operation) -> Bool {
  id = target(operation)
  @is_only_respelled(id)
    and not (operation is :move(_, parent, name) and is_at(@goal, id, parent, name))
}

// A lean list is a right one, and leaves alone all that was right when it began.
pub proof fn lean_list_is_right(confirmed: Tree, operations: [Operation], current: Tree) {
  require is_lean(confirmed, operations, current), confirmed.case == current.case

  spec first = Gap { remote: confirmed, goal: current }
  claim turns_into(confirmed, operations, current)
  claim every operation in operations {
    not first.is_redone_by(operation) and not first.is_overdone_by(operation)
  }

  prove every end: Tree, run: Run {
    if is_needed_run(run, confirmed, operations, end, current) {
      every operation in operations {
        not first.is_redone_by(operation) and not first.is_overdone_by(operation)
      }
    }
  } by {
    run_redoes_nothing(run, confirmed, operations, end, current, operations.size)
  }
}

proof fn run_redoes_nothing(
  run: Run,
  start: Tree,
  operations: [Operation],
  end: Tree,
  goal: Tree,
  count: Int,
) {
  require is_needed_run(run, start, operations, end, goal), 0 <= count <= operations.size
  require start.case == goal.case

  spec first = Gap { remote: start, goal }
  claim Gap { remote: run.trees[count], goal }.is_narrowed_from(first)
  claim run.trees[count].case == goal.case
  claim every at in 0..count { not first.is_redone_by(operations[at]) }
  claim every at in 0..count { not first.is_overdone_by(operations[at]) }
  claim every id: Id {
    if first.is_only_respelled(id) { Gap { remote: run.trees[count], goal }.is_only_respelled(id) }
  }

  decreases count

  if count == 0 { return }
  run_redoes_nothing(run, start, operations, end, goal, count - 1)
  before = Gap { remote: run.trees[count - 1], goal }
  after = Gap { remote: run.trees[count], goal }
  operation_narrows(before, operations[count - 1], after)
  prove before.has_not_slipped(first, target(operations[count - 1]))
  prove not first.is_redone_by(operations[count - 1])
  respelled_item_just_moves(before, operations[count - 1], after)
}

// The goal gives its name to no other item, so it's never in the way.
proof fn respelled_item_just_moves(before: Gap, operation: Operation, after: Gap) {
  require after.follows(before, operation)
  claim not before.is_overdone_by(operation)
  claim every id: Id {
    if before.is_only_respelled(id) { after.is_only_respelled(id) }
  }
}
