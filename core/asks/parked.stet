// The items that can't go on for now, each kept under the item that could change that.

import /core/trees/item { Id }

pub type Parked { for_report: Map<Id, List<Id>> = Map(), for_change: Map<Id, List<Id>> = Map() }

pub fn Parked.new() -> Parked { Parked {} }

// Parks an item until the job on `other` ends, however it ends.
pub fn Parked.until_report(edit self, id: Id, other: Id) {
  @for_report.get_or_insert(other, []).push(id)
}

// Parks an item until `other` is made, moved or deleted.
pub fn Parked.until_change(edit self, id: Id, other: Id) {
  @for_change.get_or_insert(other, []).push(id)
}

// Removes and returns the items that waited for a report on `other`, in the order that they came.
pub fn Parked.release_for_report(edit self, other: Id) -> List<Id> {
  @for_report.swap_remove(other) else []
}

// Does the same for those that waited for a change to it.
pub fn Parked.release_for_change(edit self, other: Id) -> List<Id> {
  @for_change.swap_remove(other) else []
}
