// The routes that the page lists under Earlier plans. Each was replaced by a link, Start over,
// Undo, the removal or split of a pitch, or another of these. They stay until someone forgets them.
import json { Json }
import ./route { Route, example }

// The newest is first. The field is called `plans` in what browsers have saved.
pub data Shelf { plans: List<Route> = [] }
pub Shelf is Json { is_saved = true }

// The example isn't kept, since Start over always gives it.
pub fn Shelf.keep(edit self, route: Route) {
  claim every other: Route {
    @plans.has(other) == ((old @plans).has(other) or (other == route and route != example))
  }

  if route != example and not @plans.has(route) { @plans.insert(0, route) }
}

pub fn Shelf.take_off(edit self, route: Route) {
  claim every other: Route {
    @plans.has(other) == ((old @plans).has(other) and other != route)
  }

  @plans.retain(other => other != route)
}
