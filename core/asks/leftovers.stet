// What's left in each doomed folder. It's remembered, since a large folder's delete may be looked
// at after every report.

import /core/trees/item { Id, root }
import /core/trees/operation { Operation }
import /core/trees/tree { nothing_enters }
import /core/waits/needs { is_stranded, wanted_within }
import /core/waits/sides { Sides }

pub type Contents = something_to_stay | a_needed_id | nothing_needed

pub type Leftovers {
  // The items that were found to be stranded in a folder. Some may have left since, or come.
  stranded: Map<Id, List<Id>> = Map(),
  // The folders that hold nothing that's to stay, and whether each holds an id that's needed.
  cleared: Map<Id, Bool> = Map(),
}

pub spec fn holds_nothing_to_stay(sides: Sides, top: Id) -> Bool {
  every id: Id {
    not (sides.remote.lies_within(id, top) and sides.gap().keeps(id))
  }
}

pub spec fn Leftovers.is_true_of(self, sides: Sides) -> Bool {
  every top, _ in @cleared { top != root and holds_nothing_to_stay(sides, top) }
}

pub fn Leftovers.new() -> Leftovers { Leftovers {} }

pub fn Leftovers.look_in(edit self, top: Id, sides: Sides) -> Contents {
  proved require @is_true_of(sides) and sides.gap().dooms(top)
  claim @is_true_of(sides)
  claim result == :something_to_stay or holds_nothing_to_stay(sides, top)

  if not @cleared.has(top) {
    if edit @stranded.get(top) is some(ids) {
      while ids.last() is some(id) {
        if is_stranded(sides, id, top) { return :something_to_stay }
        _ = ids.pop()
      }
    }

    wanted = wanted_within(sides, top)
    if wanted.any(id => sides.is_kept(id)) {
      @stranded[top] = wanted
      return :something_to_stay
    }

    @stranded.swap_remove(top)
    @cleared[top] = not wanted.is_empty()
  }

  if @cleared[top] { :a_needed_id } else { :nothing_needed }
}

// Notes an operation that the remote has done, while `sides` still has it as it was before.
pub fn Leftovers.note_change(edit self, operation: Operation, sides: Sides) {
  claim if (old self).is_true_of(sides) { @is_true_of(sides) }
  claim @is_clear_of(operation, sides)

  if @cleared.is_empty() { return }
  var changed = sides.remote.lineage(operation.item_id())
  changed.push(operation.item_id())
  if operation.destination() is some(place) { changed.append(sides.remote.lineage(place.parent)) }
  for at, id in changed {
    invariant every top, _ in @cleared { (old @cleared).has(top) and not changed[..at].has(top) }

    @cleared.swap_remove(id)
  }
}

// Says whether an operation puts nothing in a folder that's taken to be cleared.
pub spec fn Leftovers.is_clear_of(self, operation: Operation, sides: Sides) -> Bool {
  every top, _ in @cleared {
    top != operation.item_id()
      and not (operation.destination() is some(place)
        and sides.remote.items.has(top)
        and sides.remote.lies_within(place.parent, top))
  }
}

pub proof fn leftovers_stay_true(
  leftovers: Leftovers,
  before: Sides,
  operation: Operation,
  after: Sides,
) {
  require leftovers.is_true_of(before), leftovers.is_clear_of(operation, before)
  require before.remote.allows(operation), after.remote.follows(before.remote, operation)
  require identical(after.goal, before.goal)
  claim leftovers.is_true_of(after)

  prove every top: Id, id: Id {
    if leftovers.cleared.has(top) {
      not (after.remote.lies_within(id, top) and after.gap().keeps(id))
    }
  } by {
    nothing_enters(before.remote, operation, after.remote, id, top)
  }
}
