// The tasks that lead to where a search for cycles started. They're found in step with it, so that
// a search from near the end of a long chain doesn't have to follow all of that.

import ./gap { Task }
import ./needs { waits_on }
import ./scene { Scene }

pub type Upstream { tasks: Set<Task>, next: Size = 0, is_given_up: Bool = false }

pub fn Upstream.new(starts: [Task]) -> Upstream { Upstream { tasks: Set.of(starts) } }

// Takes one step. It's true of every task until they've all been found.
pub fn Upstream.may_have(edit self, task: Task, scene: Scene) -> Bool {
  if @is_given_up { return true }
  if @next >= @tasks.size { return @tasks.has(task) }

  if waits_on(scene.sides, @tasks.key_at(@next)) is some(waits) {
    // A search doesn't follow a wait that's left for a retry, so nothing leads here by one.
    for wait in waits {
      if not scene.has_failed_to_end(wait) { @tasks.add(wait.task) }
    }
  } else {
    @is_given_up = true
  }

  @next += 1
  true
}
