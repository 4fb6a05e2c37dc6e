import random
import /core/model { Model, file, folder, random_operation, worlds }

// Has docs/, docs/old/, docs/old/cv and notes.
fn sample() -> Tree {
  var tree = Tree()
  tree.apply(:create(1, folder(root, "docs")))
  tree.apply(:create(2, folder(1, "old")))
  tree.apply(:create(3, file(2, "cv")))
  tree.apply(:create(4, file(root, "notes")))
  tree
}

test "a folder takes along what's in it" {
  var tree = sample()
  tree.apply(:move(2, root, "archive"))
  expect tree.path(3) == "archive/cv" and tree.path(root) == ""
  tree.apply(:delete(2))
  expect tree.items.keys().sorted() == [1, 4] and tree.path(3) is none
}

test "a refusal gives its reason" {
  var tree = sample()
  expect tree.apply(:create(4, file(root, "x"))) fails :id_in_use(4)
  expect tree.apply(:create(root, file(1, "x"))) fails :id_in_use(0)
  expect tree.apply(:create(5, file(4, "x"))) fails :no_such_folder(4)
  expect tree.apply(:move(4, 1, "old")) fails :name_taken("old", 2)
  expect tree.apply(:move(1, 2, "x")) fails :inside_itself(1)
  expect tree.apply(:move(root, 1, "x")) fails :no_such_item(0)
  expect tree.apply(:upload(1, "v2")) fails :no_such_file(1)
  expect tree.apply(:delete(root)) fails :no_such_item(0)
  expect tree.items == sample().items
}

test "a name can't lead out of its folder" {
  var tree = sample()
  name = each("", ".", "..", "a/b", "/", "a\u{0}b")
  expect tree.apply(:create(5, file(root, name))) fails :invalid_name(_)
  expect tree.apply(:move(4, root, name)) fails :invalid_name(_)
}

test "an odd name is still a name" {
  var tree = sample()
  name = each("...", " ", "Notes", "a\\b", "naïve\n")
  tree.apply(:create(u64.max_value(), file(root, name)))
  expect tree.path(u64.max_value()) == name
}

test "a tree accepts, refuses and changes as the model does" (seed: u64) {
  world = each(worlds)
  var rng = random.new(seed), tree = Tree(world.case), model = Model { case: world.case }
  for _ in 0..100 {
    operation = random_operation(edit rng, 7, world.names)
    is_accepted = {
      tree.apply(operation)
      true
    } catch _ {
      false
    }

    expect is_accepted == model.apply(operation)
    expect tree.items == model.items()
    for entry in model.entries { expect tree.path(entry.id) == entry.path.join("/") }
  }
}

test "a tree is rebuilt from its items in any order" (seed: u64) {
  world = each(worlds)
  var rng = random.new(seed), model = Model { case: world.case }
  for _ in 0..60 { _ = model.apply(random_operation(edit rng, 7, world.names)) }

  var pairs = model.items().into_list()
  rng.shuffle(edit pairs)
  tree = Tree.of(Map.of_pairs(pairs), world.case)
  expect tree.items == model.items()
  for entry in model.entries { expect tree.path(entry.id) == entry.path.join("/") }
}

test "items that aren't a tree are refused" {
  expect Tree.of(Map.of_pairs([(1, file(9, "a"))])) fails :no_such_folder(9)
  expect Tree.of(Map.of_pairs([(1, file(2, "a")), (2, file(root, "b"))])) fails :no_such_folder(2)
  expect Tree.of(Map.of_pairs([(1, file(root, "a")), (2, file(root, "a"))])) fails :name_taken(
    "a",
    1,
  )
  expect Tree.of(Map.of_pairs([(1, file(root, ".."))])) fails :invalid_name("..")
  expect Tree.of(Map.of_pairs([(1, file(root, "a")), (0, folder(root, "b"))])) fails :id_in_use(0)
  expect Tree.of(Map.of_pairs([(1, folder(1, "a"))])) fails :inside_itself(1)

  ring = Map<Id, Item>.of_pairs([(1, file(2, "a")), (2, folder(3, "b")), (3, folder(2, "c"))])
  expect Tree.of(ring) fails :inside_itself(2)
}
