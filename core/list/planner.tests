import /core/model { file, folder }
import /core/trees/item { Item, root }
import ./audit

fn plan(before: List<(Id, Item)>, after: List<(Id, Item)>) -> List<Operation> {
  confirmed = Tree.of(Map.of_pairs(before))
  current = Tree.of(Map.of_pairs(after))
  operations = propose(confirmed, current, Differences(confirmed, current))
  expect audit.leads_to(confirmed, operations, current)
  operations
}

test "a folder is made before what's in it" {
  expect plan([], [(1, file(2, "cv")), (2, folder(root, "docs"))])
    == [:create(2, folder(root, "docs")), :create(1, file(2, "cv"))]
}

test "a whole folder takes one move or one delete" {
  inside: List<(Id, Item)> = [(1, file(2, "cv")), (2, folder(3, "old"))]
  before = inside + [(u64(3), folder(root, "docs"))]
  expect plan(before, inside + [(u64(3), folder(root, "work"))]) == [:move(3, root, "work")]
  expect plan(before, []) == [:delete(3)]
}

test "moves and creates come first, then uploads, and deletes last" {
  expect plan(
    [(1, file(root, "a")), (2, file(root, "b"))],
    [(2, file(root, "c", "v2")), (3, file(root, "d"))],
  ) == [:move(2, root, "c"), :create(3, file(root, "d")), :upload(2, "v2"), :delete(1)]
}

test "a file is moved out before its folder is deleted" {
  expect plan(
    [(1, folder(root, "a")), (2, folder(1, "b")), (3, file(2, "keep")), (4, file(2, "drop"))],
    [(3, file(root, "keep"))],
  ) == [:move(3, root, "keep"), :delete(1)]
}

test "a chain of renames needs no temporary name" {
  expect plan(
    [(1, file(root, "log")), (2, file(root, "log.1")), (3, file(root, "log.2"))],
    [(1, file(root, "log.1")), (2, file(root, "log.2"))],
  ) == [:delete(3), :move(2, root, "log.2"), :move(1, root, "log.1")]
}

test "a swap needs one temporary name" {
  expect plan(
    [(1, file(root, "a")), (2, file(root, "b"))],
    [(1, file(root, "b")), (2, file(root, "a"))],
  ) == [:move(1, root, ".pending-1"), :move(2, root, "a"), :move(1, root, "b")]
}

test "a temporary name isn't one that either tree has" {
  operations = plan(
    [(1, file(root, "a")), (2, file(root, "b")), (3, file(root, ".pending-1"))],
    [(1, file(root, "b")), (2, file(root, "a")), (4, file(root, ".pending-1-2"))],
  )
  expect operations[0] == :move(1, root, ".pending-1-3") and operations.size == 5
}

test "a folder and its subfolder change places" {
  expect plan(
    [(1, folder(root, "outer")), (2, folder(1, "inner"))],
    [(1, folder(2, "outer")), (2, folder(root, "inner"))],
  ) == [:move(2, root, "inner"), :move(1, 2, "outer")]
}

test "a file moves into a new folder that takes its name" {
  expect plan([(1, file(root, "a"))], [(1, file(2, "a")), (2, folder(root, "a"))])
    == [:move(1, root, ".pending-1"), :create(2, folder(root, "a")), :move(1, 2, "a")]
}

test "a file takes the name of the deleted folder that it was in" {
  expect plan([(1, folder(root, "a")), (2, file(1, "b"))], [(2, file(root, "a"))])
    == [:move(1, root, ".pending-1"), :move(2, root, "a"), :delete(1)]
}

test "a deleted folder's id goes to a new file" {
  expect plan(
    [(1, folder(root, "a")), (2, file(1, "keep"))],
    [(1, file(root, "a")), (2, file(root, "keep"))],
  ) == [:move(2, root, "keep"), :delete(1), :create(1, file(root, "a"))]
}

test "a deleted file's id goes to the folder that its neighbor moves to" {
  expect plan(
    [(1, folder(root, "a")), (2, file(1, "drop")), (3, file(1, "keep"))],
    [(2, folder(root, "b")), (3, file(2, "keep"))],
  ) == [:delete(2), :create(2, folder(root, "b")), :move(3, 2, "keep"), :delete(1)]
}

test "a folder waits to enter one that has yet to move" {
  expect plan(
    [(1, folder(root, "a")), (2, folder(root, "b")), (3, folder(1, "c"))],
    [(1, folder(2, "a")), (2, folder(3, "c")), (3, folder(root, "b"))],
  ) == [:move(2, 3, "c"), :move(3, root, "b"), :move(1, 2, "a")]
}

// Folder 7 waits for 3 to move out of it. But 2 moves first and takes 3 along, which frees 7.
test "a wait that has ended doesn't count toward a cycle" {
  before: List<(Id, Item)> = [
    (7, folder(root, "a")),
    (5, folder(7, "b")),
    (2, folder(5, "a")),
    (3, folder(2, "b")),
    (4, folder(root, "b")),
    (6, folder(4, "a")),
    (1, folder(4, "b")),
  ]
  after: List<(Id, Item)> = [
    (1, folder(root, "a")),
    (2, folder(1, "b")),
    (3, folder(root, "b")),
    (7, folder(3, "b")),
    (6, folder(7, "b")),
  ]
  expect plan(before, after) == [
    :move(2, 1, "b"),
    :delete(5),
    :move(6, 7, "b"),
    :move(7, 3, "b"),
    :move(1, root, "a"),
    :delete(4),
    :move(3, root, "b"),
  ]
}
