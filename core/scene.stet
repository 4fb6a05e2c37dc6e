// All that decides what can be handed out.

import ./set_aside { SetAside }
import ./sides { Sides }
import ./tree { Id, Operation }
import ./under_way { UnderWay }

pub data Scene { sides: Sides, under_way: read UnderWay, set_aside: read SetAside }

// Returns the item of a job that an operation clashes with.
pub fn Scene.find_clash(self, operation: Operation) -> Id? {
  @under_way.find_clash(operation, @sides.remote)
}
