// The ids that two trees disagree on. They're kept up to date with each change, so that a client
// can ask whether it's synced as often as it likes. The list and the asks both start from them.

import ./item { Id }
import ./operation { Operation }
import ./refusal { Refusal }
import ./tree { Tree }

pub type Differences { ids: Set<Id> }

pub spec fn Differences.is_true_of(self, a: Tree, b: Tree) -> Bool {
  every id: Id { @ids.has(id) == (a.items.get(id) != b.items.get(id)) }
}

pub fn Differences.new(a: Tree, b: Tree) -> Differences {
  claim result.is_true_of(a, b)

  var ids = Set<Id>()
  for id, item in a.items {
    if b.items.get(id) != item { ids.add(id) }
  }

  for id, _ in b.items {
    if not a.items.has(id) { ids.add(id) }
  }

  Differences { ids }
}

pub fn Differences.is_empty(self) -> Bool { @ids.is_empty() }

// Returns those that are items of one of the trees. They're sorted, so that an answer depends on
// the two trees and not on the order of the edits.
pub fn Differences.within(self, tree: Tree) -> List<Id> {
  claim every id: Id { result.has(id) == (@ids.has(id) and tree.items.has(id)) }

  @ids.filter_map(id => if tree.items.has(id) { id } else { none }).sorted()
}

// Carries out an operation on either tree, or else refuses it and changes nothing.
pub fn Differences.apply(edit self, operation: Operation, edit tree: Tree, other: Tree)
    fails Refusal {
  proved require @is_true_of(tree, other)
  claim @is_true_of(tree, other) and succeeds == (old tree).allows(operation)
  claim if succeeds {
    tree.follows(old tree, operation)
  } else {
    identical(tree, old tree) and identical(self, old self)
  }

  id = operation.item_id()
  if operation is :delete(_) and tree.items.has(id) {
    gone = tree.all_within(id)
    tree.apply(operation)
    for at, each in gone {
      invariant every any_id: Id {
        gone[at..].has(any_id)
          or @ids.has(any_id) == (tree.items.get(any_id) != other.items.get(any_id))
      }

      @compare(each, tree, other)
    }
  } else {
    tree.apply(operation)
    @compare(id, tree, other)
  }
}

fn Differences.compare(edit self, id: Id, a: Tree, b: Tree) {
  if a.items.get(id) == b.items.get(id) { @ids.swap_remove(id) } else { @ids.add(id) }
}
