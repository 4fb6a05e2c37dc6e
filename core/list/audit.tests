import /core/model { file }
import /core/trees/item { root }

// The files 1 and 2, with these names.
fn two_files(first: Str, second: Str, digest: Str = "v1") -> Tree {
  Tree.of(Map.of_pairs([(1, file(root, first, digest)), (2, file(root, second))]))
}

test "a list has to fit at every step, and get all the way" {
  before = two_files("a", "b")
  after = two_files("b", "a")
  swap: List<Operation> = [:move(1, root, "t"), :move(2, root, "a"), :move(1, root, "b")]
  expect leads_to(before, swap, after)
  expect not leads_to(before, swap[1..], after)
  expect not leads_to(before, swap[..each(0..3)], after)
  expect not leads_to(before, swap, two_files("b", "a", "v2"))
  expect not leads_to(before, swap + [Operation.create(3, file(root, "c"))], after)
  expect not leads_to(before, swap + [Operation.delete(3)], after)
}

test "only new contents may be sent" {
  before = two_files("a", "b")
  after = two_files("c", "d", "v2")
  expect not is_resent(:upload(1, "v2"), before, after)
  expect not is_resent(:move(2, root, "d"), before, after)
  expect is_resent(:upload(2, "v1"), before, after)
  expect is_resent(:create(2, file(root, "d")), before, after)
}
