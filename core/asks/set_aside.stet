// The operations that have failed, and aren't handed out again until the client retries them.

import /core/trees/item { Id }
import /core/trees/operation { Operation }
import /core/waits/chain { Obstacle }
import /core/waits/needs { is_needed }
import /core/waits/sides { Sides }
import /core/waits/ways_out { obstacle_cleared_by }
import ./cycles { obstacles_on_cycles }

// An item's list is searched from the start. It's usually short, but grows by one each time that an
// edit makes the item need another operation and that fails too. README.md gives that limit.
pub type SetAside { by_item: Map<Id, List<Operation>> = Map() }

pub fn SetAside.new() -> SetAside { SetAside {} }

pub fn SetAside.of_item(self, id: Id) -> [Operation] { @by_item.get(id) else [] }

pub fn SetAside.has(self, operation: Operation) -> Bool {
  @of_item(operation.item_id()).has(operation)
}

// Returns them all, needed or not, in the order of their items.
pub fn SetAside.operations(self) -> List<Operation> {
  @by_item.keys().sorted().flat_map(id => copy @of_item(id))
}

// A way out is only needed while the obstacle that it clears is on a cycle.
data Candidate { operation: Operation, only_for: Obstacle? }

// Returns those that are still needed, in the same order.
pub fn SetAside.still_needed(self, sides: Sides) -> List<Operation> {
  var candidates = List<Candidate>()
  for operation in @operations() {
    if is_needed(sides, operation) {
      candidates.push(Candidate { operation, only_for: none })
    } else if obstacle_cleared_by(operation, sides) is some(obstacle) {
      candidates.push(Candidate { operation, only_for: obstacle })
    }
  }

  on_cycles = obstacles_on_cycles(candidates.filter_map(candidate => candidate.only_for), sides)
  var needed = List<Operation>()
  for candidate in take candidates {
    if candidate.only_for is some(obstacle) and not on_cycles.has(obstacle) { continue }
    needed.push(candidate.operation)
  }

  needed
}

pub fn SetAside.add(edit self, operation: Operation) {
  @by_item.get_or_insert(operation.item_id(), []).push_unique(operation)
}

pub fn SetAside.remove(edit self, operation: Operation) {
  id = operation.item_id()
  edit operations = @by_item.get(id) else return
  operations.retain(other => other != operation)
  if operations.is_empty() { @by_item.swap_remove(id) }
}
