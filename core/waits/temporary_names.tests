import /core/model { file }
import /core/trees/item { root }

test "each temporary name that an item gets is known for one, and not for another item's" {
  var tree = Tree()
  for holder in 1..=11 {
    name = temporary_name(1, root, tree, Tree())
    expect is_temporary_name(name, 1) and not is_temporary_name(name, 2)
    tree.apply(:create(Id(holder), file(root, name)))
  }
}

test "a name that only looks like an item's temporary one isn't taken for it" {
  expect not is_temporary_name(each(".pending-", ".pending-12", ".pending-1.txt", ".PENDING-1"), 1)
}
