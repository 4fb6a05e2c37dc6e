// All that decides what can be handed out.

import ./chain { Wait }
import ./cycles { holder_of, obstacle_cleared_by }
import ./needs { items_that_could_end }
import ./set_aside { SetAside }
import ./sides { Sides }
import ./tree { Id, Operation }
import ./under_way { UnderWay }

pub data Scene { sides: Sides, under_way: read UnderWay, set_aside: read SetAside }

// Returns the item of a job that an operation clashes with.
pub fn Scene.find_clash(self, operation: Operation) -> Id? {
  @under_way.find_clash(operation, @sides.remote)
}

// Says whether the way out of a wait is under way or set aside. A cycle through it needs no other.
pub fn Scene.is_seen_to(self, wait: Wait) -> Bool {
  obstacle = wait.obstacle else return false
  id = holder_of(obstacle)
  (@under_way.operation_on(id) is some(job) and obstacle_cleared_by(job, @sides) == obstacle)
    or @set_aside.of_item(id).any(failed => obstacle_cleared_by(failed, @sides) == obstacle)
}

// Returns the item of a job that would end a wait, if it's done.
pub fn Scene.find_job_ending(self, wait: Wait) -> Id? {
  for id in items_that_could_end(@sides, wait) {
    is_ending = match @under_way.operation_on(id) else continue {
      :create(_, _) | :delete(_) => true
      :move(_, parent, _) =>
        wait.obstacle is some(:name_holder(_)) or @sides.remote.items.get(id)?.parent != parent
      :upload(_, _) => false
    }

    if is_ending { return id }
  }

  match wait.needs {
    :place(id) | :remove(id) => @under_way.find_delete(id, @sides.remote)
  }
}
