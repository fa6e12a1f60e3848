// The plan that's on the page, and those that it replaced. The browser keeps both between visits.
import storage
import ./rules/plan { Plan }
import ./rules/rig { Rig }
import ./rules/shelf { Shelf }

live saved = storage.slot("plan", Plan {})
live shelved = storage.slot("earlier plans", Shelf {})

pub live plan = @saved.value
pub live earlier_plans = @shelved.value.plans

// This is for a change to one part. To put another plan in its place, use `open`.
pub fn change(make_change: pure fn(edit Plan)) { @saved.change(it => make_change(edit it)) }

pub fn choose(rig: Rig) { change(it => it.rig = rig) }

// Returns the plan that was replaced. That's shelved first, so each is saved somewhere all along.
pub fn open(replacement: Plan) -> Plan {
  @saved.read_again()
  previous = copy @saved.value
  shelve(previous)
  @saved.set(replacement)
  forget(replacement)
  previous
}

pub fn shelve(earlier: Plan) { @shelved.change(it => it.keep(earlier)) }

pub fn forget(earlier: Plan) { @shelved.change(it => it.take_off(earlier)) }
