// Finds the operations that turn the confirmed tree into the current one, and an order for them.
//
// Each item that differs gets one task. The tasks are run on a copy of the remote, and one that
// can't run yet waits for the task that's in its way. When the waits form a cycle, one item steps
// aside under a temporary name.

import /core/for_proofs/gap {
  Gap, is_all_needed, is_lean, list_grows, list_starts, only_doomed_remain, operation_lessens_width,
  operation_narrows,
}
import /core/trees/differences { Differences }
import /core/trees/item { Id }
import /core/trees/operation { Operation }
import /core/trees/tree { Tree }
import /core/waits/chain {
  Chain, Wait, chain_has_cycle, chain_is_bounded, chain_outlasts_obstacle, chain_outlasts_task,
  completes, count_ended, ended_count_falls, ended_count_stays, has_ended, is_founded,
}
import /core/waits/needs { can_be_placed, first_wait_to_place, placing, uploading }
import /core/waits/sides { Sides }
import /core/waits/task { Task }
import /core/waits/ways_out { way_out }

type Planner {
  start: ProofOnly<Tree>,
  goal: read Tree,
  // The remote as it will be after `operations`.
  remote: Tree,
  operations: List<Operation> = [],
  // For each folder that's to be deleted, the items that may still have to be moved out first.
  // The asks keep `Leftovers` instead, since a needless operation of theirs can strand more.
  to_rescue: Map<Id, List<Id>> = Map(),
}
  claim @remote.case == @goal.case
  claim is_all_needed(@start, @operations, @remote, @goal)
  claim every top, ids in @to_rescue {
    every id in ids { @gap().has_placed(id) or @gap().is_stranded(id, top) }
  }
  // No step undoes an earlier one, or loses track of an item that has to be rescued.
  claim every method {
    identical(@start, old @start) and @gap().is_narrowed_from((old self).gap())
  }
  claim every method except [note_if_stranded] {
    if (old self).knows_all_stranded() { @knows_all_stranded() }
  }

fn Planner.sides(self) -> Sides { Sides(@remote, @goal) }

spec fn Planner.gap(self) -> Gap { Gap { remote: @remote, goal: @goal } }

spec fn Planner.knows_if_stranded(self, id: Id) -> Bool {
  every top: Id {
    if @gap().is_stranded(id, top) { @to_rescue.get(top) is some(ids) and ids.has(id) }
  }
}

spec fn Planner.knows_all_stranded(self) -> Bool {
  every id: Id { @knows_if_stranded(id) }
}

// Deletes come last unless they free a name or an id. So if the run is cut short, the remote has
// seldom lost an old file without having gained the new one.
pub fn propose(confirmed: Tree, current: Tree, differences: Differences) -> List<Operation> {
  proved require confirmed.case == current.case and differences.is_true_of(confirmed, current)
  claim is_lean(confirmed, result, current)
  claim never panics
  claim terminates

  proof list_starts(confirmed, current)
  var planner = Planner { start: proof_only(confirmed), goal: current, remote: confirmed }
  spec first = planner.gap()
  stale = differences.within(confirmed)

  // Work from the top down. A folder that moves early into one that has yet to move can trap it.
  var changed = differences.within(current)
  changed.sort_by_int(id => current.depth(id))

  for at, id in stale {
    invariant identical(planner.start, confirmed) and identical(planner.gap(), first)
    invariant every done in stale[..at] { planner.knows_if_stranded(done) }

    planner.note_if_stranded(id)
  }

  prove every id: Id { planner.knows_if_stranded(id) } by {
    prove stale.has(id) or not confirmed.items.has(id) or first.has_placed(id)
  }

  for at, id in changed {
    invariant identical(planner.start, confirmed) and planner.gap().is_narrowed_from(first)
    invariant planner.knows_all_stranded()
    invariant every done in changed[..at] { planner.gap().has_placed(done) }

    planner.finish(:place(id))
  }

  prove every id, _ in current.items { planner.gap().has_placed(id) } by {
    prove changed.has(id) or first.has_placed(id)
  }

  for at, id in changed {
    invariant identical(planner.start, confirmed) and planner.gap().is_narrowed_from(first)
    invariant planner.knows_all_stranded()
    invariant every other, _ in current.items { planner.gap().has_placed(other) }
    invariant every done in changed[..at] { planner.gap().has_sent(done) }

    planner.upload_if_edited(id)
  }

  prove every id, _ in current.items { planner.gap().has_sent(id) } by {
    prove changed.has(id) or first.has_sent(id)
  }

  for at, id in stale {
    invariant identical(planner.start, confirmed) and planner.gap().is_narrowed_from(first)
    invariant planner.knows_all_stranded() and planner.gap().has_whole_goal()
    invariant every done in stale[..at] { not planner.gap().dooms(done) }

    if planner.sides().is_doomed(id) { planner.finish(planner.sides().task_that_removes(id)) }
  }

  prove every id: Id { planner.remote.items.get(id) == current.items.get(id) } by {
    prove stale.has(id) or not first.dooms(id)
    prove not planner.gap().dooms(id)
  }

  prove is_all_needed(confirmed, planner.operations, planner.remote, current)
  prove planner.remote.items == current.items

  planner.operations
}

fn Planner.note_if_stranded(edit self, id: Id) {
  proved require @remote.items.has(id)
  claim identical(@gap(), (old self).gap()) and @knows_if_stranded(id)
  claim every other: Id {
    if (old self).knows_if_stranded(other) { @knows_if_stranded(other) }
  }

  if not @sides().is_kept(id) { return }
  parent = @remote.items[id].parent
  if @sides().is_doomed(parent) {
    @to_rescue.get_or_insert(@sides().doomed_top(parent), []).push(id)
  }
}

// Runs a task, after all that it waits for.
fn Planner.finish(edit self, first: Task) {
  proved require @knows_all_stranded()
  proved require match first {
    :place(id) => @goal.items.has(id)
    :remove(id) => @gap().is_doomed_top(id) and @gap().has_whole_goal()
  }

  claim not @gap().is_pending(first)

  if first is :place(id) and @sides().is_placed(id) { return }

  var task = first, chain = Chain()
  loop {
    invariant identical(@start, old @start) and @gap().is_narrowed_from((old self).gap())

    // The task in hand is never one that's done already, so running it always makes progress.
    invariant @knows_all_stranded() and @gap().is_pending(task)
    invariant chain.is_founded_in(@gap()) and chain.leads_to(task)
    invariant first == if chain.waits.is_empty() { task } else { chain.waits[0].task }

    // Each pass narrows the gap, or drops a wait that has ended, or makes the chain longer.
    decreases (
      @gap().width(),
      count_ended(chain.waits, @gap()),
      @goal.items.size + @remote.items.size - chain.waits.size,
    )

    spec before = @gap()
    proof chain_is_bounded(chain, before)
    wait = @find_wait(task) else {
      prove if task is :remove(id) { before.is_time_to_delete(id) } by {
        if chain.waits.last() is some(last) { prove is_founded(last, before) }
      }

      @run(task)
      proof chain_outlasts_task(chain, task, before, @operations[@operations.size - 1], @gap())
      task = (chain.pop() else return).task
      continue
    }

    proof ended_count_stays(chain.waits, wait, before)
    chain.push(wait)
    from = chain.find(wait.needs) else {
      task = wait.needs
      continue
    }

    // If one of its waits has ended, this may not be a cycle at all, so look again from there.
    task = if @last_ended_wait(chain, from) is some(at) {
      proof ended_count_falls(chain.waits, at, before)
      chain.back_up_to(at)
    } else {
      @break_cycle(edit chain, proof_only(from))
    }
  }
}

// Looks only at the cycle that starts at `from`, since a long chain may lead to many short cycles.
fn Planner.last_ended_wait(self, chain: Chain, from: Size) -> Size? {
  proved require chain.is_founded_in(@gap())
  claim if result is some(at) {
    at < chain.waits.size and has_ended(chain.waits[at], @gap())
  } else {
    chain.holds_from(from, @gap())
  }

  for index, at in reverse chain.traps {
    invariant every later in index..chain.traps.size {
      not has_ended(chain.waits[chain.traps[later]], @gap())
    }

    if at < from { break }
    trap = chain.waits[at]
    if trap.task is :place(id) and trap.needs is :place(between) {
      if not @remote.is_within(@goal.items[id].parent, between) { return at }
      if not @remote.is_within(between, id) { return at }
    }
  }

  none
}

// Clears the last obstacle on the cycle that a chain ends with, and returns the task that it held
// up.
fn Planner.break_cycle(edit self, edit chain: Chain, from: ProofOnly<Size>) -> Task {
  proved require chain.is_founded_in(@gap()) and chain.holds_from(from, @gap())
  proved require from < chain.waits.size
    and chain.waits[from].task == chain.waits[chain.waits.size - 1].needs
  claim chain.is_founded_in(@gap()) and chain.leads_to(result) and @gap().is_pending(result)
  claim (old chain).waits[0].task
    == if chain.waits.is_empty() { result } else { chain.waits[0].task }
  claim @gap().width() < (old self).gap().width()

  spec before = @gap()
  at = chain.last_obstacle(from, proof_only(before))
  proof chain_has_cycle(chain, before, from, at)
  wait = copy chain.waits[at]
  task = chain.back_up_to(at)
  @perform(way_out(wait, @sides()) else panic("the wait has an obstacle"))
  proof chain_outlasts_obstacle(chain, wait, before, @operations[@operations.size - 1], @gap())
  task
}

// Says whether nothing holds a task up.
spec fn Planner.is_ready(self, task: Task) -> Bool {
  match task {
    :place(id) => can_be_placed(id, @sides())
    :remove(id) => every other: Id { not @gap().is_stranded(other, id) }
  }
}

spec fn Planner.is_answer(self, found: Wait?, task: Task) -> Bool {
  if found is some(wait) {
    wait.task == task and is_founded(wait, @gap()) and not has_ended(wait, @gap())
  } else {
    @is_ready(task)
  }
}

fn Planner.find_wait(edit self, task: Task) -> Wait? {
  proved require @gap().is_pending(task) and @knows_all_stranded()
  claim identical(@gap(), (old self).gap()) and @is_answer(result, task)

  match task {
    :place(id) => first_wait_to_place(@sides(), id)
    :remove(id) => Wait { task, needs: :place(try @next_to_rescue(id)) }
  }
}

fn Planner.next_to_rescue(edit self, folder: Id) -> Id? {
  proved require @knows_all_stranded()
  claim identical(@gap(), (old self).gap())
  claim if result is some(id) { @gap().is_stranded(id, folder) } else { @is_ready(:remove(folder)) }

  loop {
    invariant identical(@start, old @start) and identical(@gap(), (old self).gap())
    invariant @knows_all_stranded()
    decreases if @to_rescue.get(folder) is some(ids) { ids.size } else { 0 }

    id = try (try @to_rescue.get(folder)).last()
    if not @sides().is_placed(id) { return id }
    _ = @to_rescue[folder].pop()
  }
}

// Says whether exactly one operation has been added since an earlier state.
spec fn Planner.has_stepped_from(self, before: Planner) -> Bool {
  @operations.last() is some(operation)
    and @gap().follows(before.gap(), operation)
    and @gap().width() < before.gap().width()
}

fn Planner.run(edit self, task: Task) {
  proved require @gap().is_pending(task) and @is_ready(task)
  proved require if task is :remove(id) { @gap().is_time_to_delete(id) }
  claim @has_stepped_from(old self) and not @gap().is_pending(task)
  claim completes(@operations[@operations.size - 1], task, (old self).gap())

  match task {
    :place(id) => @perform(placing(@sides(), id) else panic("the item has yet to be placed"))
    :remove(id) => {
      prove every other: Id {
        if @remote.lies_within(other, id) { @gap().dooms(other) }
      } by {
        only_doomed_remain(@gap(), id, other)
      }

      @perform(:delete(id))
    }
  }
}

fn Planner.upload_if_edited(edit self, id: Id) {
  proved require @gap().has_placed(id)
  claim @gap().has_sent(id)

  if uploading(@sides(), id) is some(upload) { @perform(upload) }
}

// Every operation is added here, so each is proved to fit and to be called for.
fn Planner.perform(edit self, take operation: Operation) {
  proved require @remote.allows(operation) and @gap().calls_for(operation)
  claim @has_stepped_from(old self) and @operations.last() == operation

  @remote.apply(operation) catch refusal { panic("a planned operation doesn't fit: {refusal}") }
  spec after = Gap { remote: @remote, goal: @goal }
  proof {
    operation_narrows((old self).gap(), operation, after)
    operation_lessens_width((old self).gap(), operation, after)
    list_grows(@start, @operations, (old self).gap(), operation, after)
  }

  @operations.push(operation)
}
