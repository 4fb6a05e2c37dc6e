import /core/model { file, folder }
import /core/trees/item { Item, root }
import /core/trees/names { Case }

// The remote has docs/old/cv, an empty inbox/, and notes.
fn sample(case: Case = :sensitive) -> Tree {
  items = Map<Id, Item>.of_pairs([
    (1, folder(root, "docs")),
    (2, folder(1, "old")),
    (3, file(2, "cv")),
    (4, folder(root, "inbox")),
    (5, file(root, "notes")),
  ])

  Tree.of(items, case)
}

// Says whether two operations clash, and expects the same answer whichever is under way.
fn are_at_odds(a: Operation, b: Operation, case: Case = :sensitive) -> Bool {
  remote = sample(case)
  var answers = List<Bool>()
  for (first, second) in [(a, b), (b, a)] {
    var under_way = UnderWay()
    under_way.start(Job { number: 1, operation: first }, remote)
    answers.push(under_way.find_clash(second, remote) == first.item_id())
    under_way.finish(first.item_id())
    expect under_way.find_clash(second, remote) is none and under_way.by_folder.is_empty()
  }

  expect answers[0] == answers[1]
  answers[0]
}

test "two operations clash if they name the same item" {
  expect are_at_odds(:upload(5, "v2"), :move(5, root, "todo"))
  expect not are_at_odds(:upload(5, "v2"), :upload(3, "v2"))
}

test "two operations clash if they need the same name, as the remote compares names" {
  expect are_at_odds(:create(6, file(4, "a")), :move(5, 4, "a"))
  expect not are_at_odds(:create(6, file(4, "a")), :move(5, 1, "a"))
  expect not are_at_odds(:create(6, file(4, "é")), :move(5, 4, "É"))
  expect are_at_odds(:create(6, file(4, "é")), :move(5, 4, "É"), :ignored)
}

test "a folder's move or delete clashes with each path that passes through it" {
  relocation = each(Operation.move(1, root, "papers"), Operation.delete(1))
  expect are_at_odds(relocation, :upload(3, "v2"))
  expect are_at_odds(relocation, :delete(3))
  expect are_at_odds(relocation, :move(3, root, "cv"))
  expect are_at_odds(relocation, :move(5, 2, "notes"))
  expect are_at_odds(relocation, :create(6, folder(2, "new")))
  expect not are_at_odds(relocation, :move(5, 4, "notes"))
}

test "two folders can't move into each other at once" {
  expect are_at_odds(:move(1, 4, "docs"), :move(4, 2, "inbox"))
}

test "operations whose paths only share a folder don't clash" {
  expect not are_at_odds(:create(6, file(2, "a")), :move(3, 1, "cv"))
}
