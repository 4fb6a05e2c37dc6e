import /core/model { file, folder }
import /core/trees/item { Item, root }
import /core/trees/tree { Tree }

fn tree_of(items: [(Id, Item)]) -> Tree { Tree.of(Map.of_pairs(items)) }

test "a file that was moved and written needs both, and one that was only moved needs no upload" {
  remote = tree_of([(1, file(root, "a")), (2, file(root, "b"))])
  goal = tree_of([(1, file(root, "c", "v2")), (2, file(root, "d")), (3, file(root, "e"))])
  sides = Sides(remote, goal)
  expect placing(sides, 1) == :move(1, root, "c") and uploading(sides, 1) == :upload(1, "v2")
  expect placing(sides, 2) == :move(2, root, "d") and uploading(sides, 2) is none
  expect placing(sides, 3) == :create(3, file(root, "e")) and uploading(sides, 3) is none
  expect waits_to_place(sides, each(1, 2, 3)).is_empty()
}

test "a folder can wait both to be let out and for a name" {
  remote = tree_of([(1, folder(root, "a")), (2, folder(1, "a")), (3, file(2, "a"))])
  goal = tree_of([(2, folder(root, "b")), (1, folder(2, "a"))])
  waits = waits_to_place(Sides(remote, goal), 1)
  expect waits.map(wait => wait.needs) == [:place(2), :remove(3)]
  expect waits[0].is_trapped and waits[1].obstacle == :name_holder(3)
}

test "an item can wait both for its folder and for its id" {
  remote = tree_of([(1, folder(root, "a")), (2, file(1, "a"))])
  goal = tree_of([(3, folder(root, "b")), (2, folder(3, "a"))])
  waits = waits_to_place(Sides(remote, goal), 2)
  expect waits.map(wait => wait.needs) == [:place(3), :remove(1)]
  expect waits[1].obstacle == :id_holder(2)
}

test "only the highest item that's to stay is stranded in a doomed folder" {
  remote =
    tree_of([(1, folder(root, "a")), (2, folder(1, "a")), (3, folder(2, "a")), (4, file(3, "a"))])

  goal = tree_of([(3, folder(root, "a")), (4, file(3, "a"))])
  sides = Sides(remote, goal)
  expect is_doomed_top(sides, 1) and not is_doomed_top(sides, 2)
  expect wanted_within(sides, 1) == [3]
  expect is_stranded(sides, 3, 1) and not is_stranded(sides, 4, 1)
  expect is_in_way(sides, 1) and not is_in_way(sides, 4)
}
