// Plans the way between two drawn trees. They're larger than the small worlds, and have less in
// common than the two trees of a session, so their waits are long and tangled.

import random
import /core/model { random_tree, spellings }
import /core/trees/item { Id, Item }
import /core/trees/names { Case }
import /pending { SyncedFolder }
import ./judge { expect_right }

test "two drawn trees of up to twenty items" (seed: u64) {
  set_time_limit(120s)
  var rng = random.new(seed)
  for _ in 0..200 {
    count = 5 + rng.below(16)
    names: List<Text> = if rng.below(2) == 0 { ["a", "b"] } else { ["a", "b", "c"] }
    remote = random_tree(edit rng, count, names)
    goal = random_tree(edit rng, count, names).items()
    expect_right(remote, SyncedFolder.restore(remote.items(), goal).plan(), goal)
  }
}

test "two drawn trees whose names have several spellings" (seed: u64) {
  set_time_limit(120s)
  case = each(Case.all)
  var rng = random.new(seed)
  for _ in 0..100 {
    count = 5 + rng.below(16)

    // The extra name is an item's temporary one, in capitals.
    names = spellings[..4 + 2 * rng.below(2)] + [".PENDING-{1 + rng.below(count)}"]
    remote = random_tree(edit rng, count, names, case)
    goal = random_tree(edit rng, count, names, case).items()
    expect_right(remote, SyncedFolder.restore_with(remote.items(), goal, case).plan(), goal)
  }
}

fn shuffled(edit rng: random.Rng, items: Map<Id, Item>) -> Map<Id, Item> {
  var pairs = items.map((id, item) => (id, item))
  rng.shuffle(edit pairs)
  Map.of_pairs(pairs)
}

test "the list doesn't depend on the order that the items came in" (seed: u64) {
  var rng = random.new(seed)
  start = random_tree(edit rng, 20, ["a", "b"]).items()
  goal = random_tree(edit rng, 20, ["a", "b"]).items()
  reordered = SyncedFolder.restore(shuffled(edit rng, start), shuffled(edit rng, goal))
  expect reordered.plan() == SyncedFolder.restore(start, goal).plan()
}
