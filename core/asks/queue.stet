// Items that are waiting their turn, each at most once.

import /core/trees/item { Id }

pub type Queue { order: Deque<Id> = Deque(), members: Set<Id> = Set() }

pub fn Queue.new() -> Queue { Queue {} }

pub fn Queue.size(self) -> Size { @order.size }

// An item that's already waiting keeps its place, here and in `push_back`.
pub fn Queue.push_front(edit self, id: Id) {
  if @members.add(id) { @order.push_front(id) }
}

pub fn Queue.push_back(edit self, id: Id) {
  if @members.add(id) { @order.push_back(id) }
}

pub fn Queue.pop_front(edit self) -> Id? {
  id = try @order.pop_front()
  @members.swap_remove(id)
  id
}
