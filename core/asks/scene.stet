// All that decides what can be handed out.

import /core/trees/item { Id, Item }
import /core/trees/operation { Operation }
import /core/waits/chain { Wait }
import /core/waits/needs { is_doomed_top, is_wanted, items_that_could_end }
import /core/waits/sides { Sides }
import /core/waits/ways_out { holder_of, obstacle_cleared_by }
import ./set_aside { SetAside }
import ./under_way { UnderWay }

pub type Scene {
  pub readonly sides: Sides,
  pub readonly under_way: read UnderWay,
  pub readonly set_aside: read SetAside,
}
  claim @under_way.suits(@sides.remote)

pub fn Scene.new(sides: Sides, under_way: UnderWay, set_aside: SetAside) -> Scene {
  proved require under_way.suits(sides.remote)

  Scene { sides, under_way, set_aside }
}

// Says whether an operation may be handed out.
pub spec fn Scene.admits(self, operation: Operation) -> Bool {
  @sides.remote.allows(operation)
    and is_wanted(operation, @sides)
    and not @under_way.clashes_with(operation, @sides.remote)
}

// Says whether an item's delete is under way, or is needed and isn't set aside.
pub spec fn is_delete_to_come(
  id: Id,
  sides: Sides,
  under_way: UnderWay,
  set_aside: SetAside,
) -> Bool {
  (under_way.entries.get(id) is some(entry) and entry.job.operation is :delete(_))
    or (sides.gap().is_doomed_top(id) and not set_aside.has(:delete(id)))
}

pub fn Scene.has_delete_to_come(self, id: Id) -> Bool {
  claim result == is_delete_to_come(id, @sides, @under_way, @set_aside)

  @under_way.operation_on(id) is some(:delete(_))
    or (is_doomed_top(@sides, id) and not @set_aside.has(:delete(id)))
}

// Says whether a file may be sent though room is short.
pub spec fn Scene.has_made_room(self) -> Bool {
  every id: Id { not is_delete_to_come(id, @sides, @under_way, @set_aside) }
}

// Returns the item of a job that an operation clashes with.
pub fn Scene.find_clash(self, operation: Operation) -> Id? {
  claim (result is not none) == @under_way.clashes_with(operation, @sides.remote)

  @under_way.find_clash(operation, @sides.remote)
}

// Says whether the way out of a wait is set aside. A cycle through that wait is left for its retry.
pub fn Scene.has_failed_to_end(self, wait: Wait) -> Bool {
  obstacle = wait.obstacle else return false
  @set_aside.of_item(holder_of(obstacle))
    .any(failed => obstacle_cleared_by(failed, @sides) == obstacle)
}

// Returns the item of a job that would end a wait, if it's done.
pub fn Scene.find_job_ending(self, wait: Wait) -> Id? {
  if @under_way.is_empty() { return none }
  if lacks_folder(wait) and wait.needs is :place(id) {
    return if @under_way.operation_on(id) is some(:create(_, Item { kind: :folder, .. })) {
      id
    } else {
      none
    }
  }

  for id in items_that_could_end(@sides, wait) {
    is_ending = match @under_way.operation_on(id) else continue {
      :move(_, parent, _) =>
        wait.obstacle is some(:name_holder(_)) or @sides.remote.items.get(id)?.parent != parent
      :delete(_) => true
      :create(_, _) | :upload(_, _) => false
    }

    if is_ending { return id }
  }

  match wait.needs {
    :place(id) | :remove(id) => @under_way.find_delete(id, @sides.remote)
  }
}

fn lacks_folder(wait: Wait) -> Bool {
  wait.task is :place(_)
    and wait.needs is :place(_)
    and wait.obstacle is none
    and not wait.is_trapped
}
