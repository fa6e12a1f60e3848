// The route that's on the page, and those that it replaced. The browser keeps both between visits.
import storage
import ./rules/plan { Plan }
import ./rules/rig { Rig }
import ./rules/route { Route, example }
import ./rules/shelf { Shelf }

live saved = storage.slot("plan", example)
live shelved = storage.slot("earlier plans", Shelf {})

pub live route = @saved.value
pub live plan = @route.plan_on(@route.pitches[0])
pub live earlier_plans = @shelved.value.plans

// This is for a change to one part. To put another route in its place, use `open`.
pub fn change(make_change: pure fn(edit Plan)) {
  @saved.change(it => {
    var changed = it.plan_on(it.pitches[0])
    make_change(edit changed)
    it.set_plan(0, changed)
  })
}

pub fn choose(rig: Rig) { change(it => it.rig = rig) }

// Returns the route that was replaced. That's shelved first, so each is saved somewhere all along.
pub fn open(replacement: Route) -> Route {
  @saved.read_again()
  previous = copy @saved.value
  shelve(previous)
  @saved.set(replacement)
  forget(replacement)
  previous
}

pub fn shelve(earlier: Route) { @shelved.change(it => it.keep(earlier)) }

pub fn forget(earlier: Route) { @shelved.change(it => it.take_off(earlier)) }
