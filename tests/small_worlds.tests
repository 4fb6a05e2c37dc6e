// Plans the way between every two trees of a few items, and runs each list on the model.

import /core/model { Model }
import /core/trees/item { Id, Item, Kind }
import /core/trees/names { Case }
import /core/trees/operation { Operation }
import /pending { SyncedFolder }
import ./judge { expect_right, is_temporary }

// Every tree of these names that has at most the items 1 to `count`, of these kinds.
fn all_trees(
  count: Int,
  kinds: [Kind],
  names: List<Text> = ["a", "b"],
  case: Case = :sensitive,
) -> List<Model> {
  var trees: List<Model> = [Model { case }], seen = Set<Text>(), next = 0
  while next < trees.size {
    for id in 1..=count {
      for entry in copy trees[next].entries {
        for name in names {
          for kind in kinds {
            var grown = copy trees[next]
            if not grown.apply(:create(u64(id), Item { parent: entry.id, name, kind })) { continue }
            if seen.add("{grown.entries.sorted_by(each => each.id)}") { trees.push(grown) }
          }
        }
      }
    }

    next += 1
  }

  trees
}

// Tries every order of these operations.
fn fits_in_some_order(remote: Model, operations: [Operation], goal: Map<Id, Item>) -> Bool {
  if operations.is_empty() { return remote.items() == goal }
  for at, operation in operations {
    var next = copy remote
    if not next.apply(operation) { continue }
    if fits_in_some_order(next, operations[..at] + operations[at + 1..], goal) { return true }
  }

  false
}

// Says whether folders are turned inside out, so that some mix of the old and the new parents would
// put one inside itself.
fn has_inversion(start: Map<Id, Item>, goal: Map<Id, Item>) -> Bool {
  var links = start.map((id, item) => (id, item.parent)) + goal.map((id, item) => (id, item.parent))
  for _ in 0..start.size + goal.size {
    links = links.filter(((_, parent)) => links.any(((id, _)) => id == parent))
  }

  not links.is_empty()
}

// Returns how many temporary names some other order of the same operations could have done without.
// The judge has seen that each was on a cycle, but folders that are turned inside out can leave a
// choice of orders, and the planner doesn't search for the best.
fn try_every_pair(starts: [Model], ends: [Model]) -> Int {
  var avoidable = 0
  goals = ends.map(tree => tree.items())
  for remote in starts {
    start = remote.items()
    for goal in goals {
      plan = SyncedFolder.restore_with(start, goal, remote.case).plan()
      expect_right(remote, plan, goal)

      for skipped, operation in plan {
        if not is_temporary(operation) { continue }
        if fits_in_some_order(remote, plan[..skipped] + plan[skipped + 1..], goal) {
          expect has_inversion(start, goal)
          avoidable += 1
        }
      }
    }
  }

  avoidable
}

test "every two trees of up to three files and folders" {
  set_time_limit(120s)
  trees = all_trees(3, [:folder, :file("v1")])
  expect trees.size == 325
  expect try_every_pair(trees, trees) == 48
}

test "every two such trees on a remote that ignores case, when a name has changed its case" {
  set_time_limit(120s)
  starts = all_trees(3, [:folder, :file("v1")], ["a", "b"], :ignored)
  ends = all_trees(3, [:folder, :file("v1")], ["A", each("b", "B")], :ignored)
  expect starts.size == 325 and ends.size == 325
  expect try_every_pair(starts, ends) == 48
}

test "every two trees of up to four folders" {
  set_time_limit(300s)
  trees = all_trees(4, [:folder])
  expect trees.size == 1413
  expect try_every_pair(trees, trees) == 33_216
}
