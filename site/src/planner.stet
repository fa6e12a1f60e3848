// The route that's on the page, and those that it replaced. The browser keeps both between visits,
// but each tab has its own selected pitch.
import storage
import ./rules/plan { Plan }
import ./rules/rig { Rig }
import ./rules/route { Route, example }
import ./rules/shelf { Shelf }

live saved = storage.slot("plan", example, on.outside_change: select(@selected))
live shelved = storage.slot("earlier plans", Shelf {})

var last_selected: Size = 0

// This goes up whenever another pitch is selected. The index can't show that, since a pitch that's
// moved stays selected, and one that's removed may leave its index to another.
pub var selections = 0

pub live route: Route = @saved.value
pub live has_several_pitches = @route.pitches.size > 1
pub live selected: Size = within(@route, @last_selected)
pub live selected_name = "Pitch {@selected + 1} of {@route.pitches.size}"
pub live plan = @route.plan_on(@route.pitches[@selected])
pub live earlier_routes = @shelved.value.plans

// Another tab can shorten the route, and the top pitch then stands in for one that has gone.
fn within(whole: Route, index: Size) -> Size { min(index, whole.pitches.size - 1) }

pub fn select(index: Size) {
  if index != @last_selected { @selections += 1 }
  @last_selected = index
}

// This is for a change to one part. To put another route in its place, use `open`.
pub fn change(make_change: pure fn(edit Plan)) {
  wanted = @selected
  @saved.change(it => {
    index = within(it, wanted)
    var changed = it.plan_on(it.pitches[index])
    make_change(edit changed)
    it.set_plan(index, changed)
  })
}

pub fn choose(rig: Rig) { change(it => it.rig = rig) }

// The route and the selected index, with any change that this tab hasn't yet heard of.
pub fn latest() -> (Route, Size) {
  @saved.read_again()
  (@route, @selected)
}

pub fn add_pitch() {
  (whole, index) = latest()
  @saved.set(whole.adding(index) else return)
  select(index + 1)
}

pub fn move_pitch(step: Int) {
  (whole, index) = latest()
  @saved.set(whole.moving(index, index + step) else return)
  @last_selected = index + step
}

// Selects the pitch at `index` of the replacement, and returns what was there before. That's
// shelved first, so each route is saved somewhere all along.
pub fn open(replacement: Route, index: Size = 0) -> (Route, Size) {
  (previous, was_selected) = latest()
  shelve(previous)
  @saved.set(replacement)
  forget(replacement)
  if replacement.pitches.size != previous.pitches.size { @selections += 1 }
  select(index)
  (previous, was_selected)
}

pub fn shelve(earlier: Route) { @shelved.change(it => it.keep(earlier)) }

pub fn forget(earlier: Route) { @shelved.change(it => it.take_off(earlier)) }
