// The plans that a link, Start over or Undo has replaced. They stay until someone forgets them.
import json { Json }
import ./route { Route, example }

// The newest is first.
pub data Shelf { plans: List<Route> = [] }
pub Shelf is Json { is_saved = true }

// The example isn't kept, since Start over always gives it.
pub fn Shelf.keep(edit self, plan: Route) {
  claim every other: Route {
    @plans.has(other) == ((old @plans).has(other) or (other == plan and plan != example))
  }

  if plan != example and not @plans.has(plan) { @plans.insert(0, plan) }
}

pub fn Shelf.take_off(edit self, plan: Route) {
  claim every other: Route {
    @plans.has(other) == ((old @plans).has(other) and other != plan)
  }

  @plans.retain(other => other != plan)
}
