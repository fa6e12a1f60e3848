// Which pulley should go where in a rig.
must not panic

import ./bag { Bag }
import ./forces { forces }
import ./plan { Plan }
import ./rig { Rig }

// The order of the bag in which this rig takes the least effort.
pub fn best_order(rig: Rig, plan: Plan) -> Bag {
  claim terminates
  claim is_permutation(result.pulleys, plan.bag.pulleys)

  // Nobody's asked to move a pulley unless that makes the haul easier.
  claim result == plan.bag
    or forces(rig, Plan { ..plan, bag: result }).effort() < forces(rig, plan).effort()

  plan.bag.best_first()
}
