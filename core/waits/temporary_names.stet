// How the name is spelled that an item has while it steps aside.

part temporary_names_lemmas

import /core/trees/item { Id }
import /core/trees/names { is_lower_ascii, lower_ascii_is_its_own_key }
import /core/trees/tree { Tree, is_one_step }

fn stem(id: Id) -> Text { ".pending-{id}" }

// Says whether a name could be a temporary one for this item. Which of those it gets depends on the
// names that are taken at the time.
pub fn is_temporary_name(name: Str, id: Id) -> Bool {
  name.strip_prefix(stem(id)) is some(rest) and (rest.is_empty() or rest.starts_with("-"))
}

// The name is free in the goal too, so the item is never in the way again, even in a later list.
pub fn temporary_name(id: Id, parent: Id, remote: Tree, goal: Tree) -> Text {
  claim is_one_step(result)
  claim every other: Id {
    not remote.has_name(other, parent, result) and not goal.has_name(other, parent, result)
  }

  var name = stem(id), attempt = 1
  while remote.find(parent, name) is not none or goal.find(parent, name) is not none {
    invariant attempt >= 1 and name == name_to_try(id, attempt)
    invariant every earlier in 1..attempt { all_keys(remote, goal).has(name_to_try(id, earlier)) }
    decreases remote.items.size + goal.items.size + 1 - attempt

    proof lower_ascii_is_its_own_key(name)
    proof names_run_out(id, attempt, all_keys(remote, goal))
    attempt += 1
    name = "{stem(id)}-{attempt}"
  }

  name
}
