// The plan that's on the page, which the browser keeps between visits.
import storage
import ./rules/plan { Plan }
import ./rules/rig { Rig }

live saved = storage.slot("plan", Plan {})

pub live plan = @saved.value

pub fn change(make_change: pure fn(edit Plan)) { @saved.change(it => make_change(edit it)) }

pub fn choose(rig: Rig) { change(it => it.rig = rig) }
