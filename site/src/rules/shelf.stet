// The plans that a link, Start over or Undo has replaced. They stay until someone forgets them.
import json { Json }
import ./plan { Plan }

// The newest is first.
pub data Shelf { plans: List<Plan> = [] }
pub Shelf is Json

// The example isn't kept, since Start over always gives it.
pub fn Shelf.keep(edit self, plan: Plan) {
  claim every other: Plan {
    @plans.has(other) == ((old @plans).has(other) or (other == plan and plan != Plan {}))
  }

  if plan != Plan {} and not @plans.has(plan) { @plans.insert(0, plan) }
}

pub fn Shelf.take_off(edit self, plan: Plan) {
  claim every other: Plan {
    @plans.has(other) == ((old @plans).has(other) and other != plan)
  }

  @plans.retain(other => other != plan)
}
