// Where the next search for cycles starts.
//
// A lead is a task that may lead to a cycle which hasn't been found. A bystander only leads to one
// that a lead does too, so it needs no search of its own, which could go through a whole folder.
// But if there is a cycle, the first task that reaches it decides which item steps aside.

import /core/waits/task { Task }

// Each task is kept in the order that it came, with whether it's a lead.
pub type Suspects { tasks: Map<Task, Bool> = Map() }

pub fn Suspects.new() -> Suspects { Suspects {} }

pub fn Suspects.add(edit self, lead: Task) { @tasks[lead] = true }

pub fn Suspects.add_bystander(edit self, task: Task) {
  if not @tasks.has(task) { @tasks[task] = false }
}

pub fn Suspects.has_bystander(self) -> Bool { @tasks.any((_, is_lead) => not is_lead) }

pub fn Suspects.leads(self) -> List<Task> {
  @tasks.filter_map((task, is_lead) => if is_lead { task } else { none })
}

pub fn Suspects.all(self) -> List<Task> { @tasks.keys() }
