// The tasks that lead to where a search for cycles started. They're found in step with it, so that
// a search from near the end of a long chain doesn't have to follow all of that.

import /core/waits/needs { waits_that_need }
import /core/waits/task { Task }
import ./scene { Scene }

pub type Upstream {
  tasks: Set<Task>,
  has_reused_id: Bool,
  next: Size = 0,
  // If the next task makes a folder, how many of the items that are to go in it have been added.
  children_added: Size = 0,
}

pub fn Upstream.new(starts: [Task], has_reused_id: Bool) -> Upstream {
  Upstream { tasks: Set.of(starts), has_reused_id }
}

// Takes one step. It's true of every task until they've all been found.
pub fn Upstream.may_have(edit self, task: Task, scene: Scene) -> Bool {
  if @next >= @tasks.size { return @tasks.has(task) }

  sides = scene.sides
  needs = @tasks.key_at(@next)
  :place(id) | :remove(id) = needs
  is_new_folder = needs is :place(_) and sides.goal.has_folder(id) and not sides.is_kept(id)

  // A reused id can make any item in a deleted folder wait for its delete. So from then on, this
  // gets no further than a task that many may wait for.
  if @has_reused_id and (is_new_folder or needs is :remove(_)) { return true }

  // A new folder may be large, so each item that's to go in it takes a step of its own.
  if is_new_folder and sides.goal.child_at(id, @children_added) is some(child) {
    @tasks.add(:place(child))
    @children_added += 1
    return true
  }

  // A search doesn't follow a wait that's left for a retry, so nothing leads here by one.
  for wait in waits_that_need(sides, needs) {
    if not scene.has_failed_to_end(wait) { @tasks.add(wait.task) }
  }

  @children_added = 0
  @next += 1
  true
}
