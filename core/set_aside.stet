// The operations that have failed, and aren't handed out again until the client retries them.

import ./tree { Id, Operation }

// An item has more than one only if edits made it need another, so each list is short.
pub type SetAside { by_item: Map<Id, List<Operation>> = Map() }

pub fn SetAside.new() -> SetAside { SetAside {} }

pub fn SetAside.of_item(self, id: Id) -> [Operation] { @by_item.get(id) else [] }

pub fn SetAside.has(self, operation: Operation) -> Bool {
  @of_item(operation.item_id()).has(operation)
}

// Returns them all, needed or not, in the order of their items.
pub fn SetAside.operations(self) -> List<Operation> {
  @by_item.keys().sorted().flat_map(id => copy @of_item(id))
}

pub fn SetAside.add(edit self, operation: Operation) {
  @by_item.get_or_insert(operation.item_id(), []).push_unique(operation)
}

pub fn SetAside.remove(edit self, operation: Operation) {
  id = operation.item_id()
  edit operations = @by_item.get(id) else return
  operations.retain(other => other != operation)
  if operations.is_empty() { @by_item.swap_remove(id) }
}
