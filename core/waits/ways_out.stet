// The operations that break a cycle by clearing an obstacle early: a move to a temporary name, or
// the delete of a file whose id is needed.

import /core/trees/item { Id }
import /core/trees/operation { Operation }
import /core/trees/tree { file_holds_nothing, parent_is_outside }
import ./chain { Obstacle, Wait, clears }
import ./needs { is_in_way, is_real, is_wanted }
import ./sides { Sides }
import ./temporary_names { is_temporary_name, temporary_name }

pub fn holder_of(obstacle: Obstacle) -> Id {
  match obstacle {
    :name_holder(id) | :id_holder(id) => id
  }
}

// Returns the operation that clears a wait's obstacle early, if it has one.
pub fn way_out(wait: Wait, sides: Sides) -> Operation? {
  proved require is_real(wait, sides) and sides.gap().are_on_cycle(wait.task, wait.needs)
  claim if result is some(operation) {
    sides.remote.allows(operation) and is_wanted(operation, sides)
  }

  claim if result is some(operation) {
    clears(operation, wait, sides.gap())
  } else {
    wait.obstacle is none
  }

  match try wait.obstacle {
    :name_holder(id) => {
      parent = sides.remote.items[id].parent
      proof parent_is_outside(sides.remote, id)
      :move(id, parent, temporary_name(id, parent, sides.remote, sides.goal))
    }
    :id_holder(id) => {
      prove every other: Id { sides.remote.lies_within(other, id) == (other == id) } by {
        file_holds_nothing(sides.remote, id, other)
      }

      :delete(id)
    }
  }
}

// Returns the obstacle that an operation is a way out of, whichever temporary name it was given.
pub fn obstacle_cleared_by(operation: Operation, sides: Sides) -> Obstacle? {
  id = operation.item_id()
  there = try sides.remote.items.get(id)
  match operation {
    :move(_, parent, name)
      if parent == there.parent
        and is_temporary_name(name, id)
        and sides.goal.find(parent, name) is none => :name_holder(id)
    :delete(_) if there.kind is :file(_) and sides.is_doomed(id) => :id_holder(id)
    else => none
  }
}

// Says whether the goal needs the name or the id that an obstacle has for another item.
pub fn holds_up_a_task(obstacle: Obstacle, sides: Sides) -> Bool {
  match obstacle {
    :name_holder(id) => is_in_way(sides, id)
    :id_holder(id) => sides.goal.items.has(id)
  }
}
