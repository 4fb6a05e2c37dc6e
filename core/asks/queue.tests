test "an item keeps its place until it's taken, and can then wait again" {
  var queue = Queue()
  queue.push_back(1)
  queue.push_front(2)
  queue.push_front(1)
  queue.push_back(2)
  expect queue.size() == 2 and queue.pop_front() == 2
  queue.push_back(2)
  expect queue.pop_front() == 1
  expect queue.pop_front() == 2
  expect queue.pop_front() is none
}
