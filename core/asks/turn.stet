// Which kinds of operation a look at an item may find.

import /core/trees/operation { Operation }

// It's always `anything` unless room is short.
pub type Turn = deletes | no_files | anything

pub fn Turn.allows(self, operation: Operation) -> Bool {
  match self {
    :deletes => operation is :delete(_)
    :no_files => not operation.takes_room()
    :anything => true
  }
}
