// Why the search for a temporary name ends, with a name that's valid.

part of temporary_names

spec fn name_to_try(id: Id, attempt: Int) -> [u8] {
  claim is_lower_ascii(result)

  ".pending-" + signed_decimal(id) + if attempt == 1 { "" } else { "-" + signed_decimal(attempt) }
}

spec fn all_keys(remote: Tree, goal: Tree) -> [[u8]] {
  claim result.size == remote.items.size + goal.items.size

  keys(remote) + keys(goal)
}

spec fn keys(tree: Tree) -> [[u8]] {
  tree.items.entry_list().map(entry => tree.case.key_of(entry.value.name))
}

// Each attempt has a different name, so no more of them can fail than there are names.
proof fn names_run_out(id: Id, attempts: Int, taken: [[u8]]) {
  require attempts >= 1, every attempt in 1..=attempts { taken.has(name_to_try(id, attempt)) }
  claim attempts <= taken.size

  pigeonhole(range_list(1, attempts + 1), attempt => name_to_try(id, attempt), taken)
}

proof fn names_differ(id: Id, a: Int, b: Int) {
  about name_to_try(id, a), name_to_try(id, b)
  claim a == b or name_to_try(id, a) != name_to_try(id, b)
}
