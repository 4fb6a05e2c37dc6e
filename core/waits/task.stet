// What a wait is between. An upload isn't a task, since it needs no name or id and frees none.

import /core/trees/item { Id }

// `place` creates an item or moves it to where it belongs. `remove` deletes one.
pub type Task = place(Id) | remove(Id)
