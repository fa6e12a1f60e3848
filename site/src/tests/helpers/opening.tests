// Opens the page on the screen and the route that a test starts from.
import json
import test_tabs { BrowserTab, css, open_blank_tab, open_tab }
import ./steps { enter }
import ../../rules/plan { Plan }
import ../../rules/route { Pitch, Route }

// With no route, nothing is saved, and the page opens on the example.
pub fn open_page(
  width: Int,
  height: Int,
  has_touch: Bool = false,
  route: Route? = none,
) -> BrowserTab {
  tab = open_blank_tab()
  if has_touch { tab.add_touch_screen() }
  tab.resize(width, height)
  if route is some(saved) { tab.store(:local, "plan", json.encode(saved)) }
  tab.visit("/")
  tab
}

// The simulated browser never misses a click, and never redraws in the middle of one. It has no
// layout either, so asking for that moves the whole test to a real browser, which may do both.
pub fn use_a_real_browser(tab: BrowserTab) { _ = tab.bounding_box(css(".page")) }

// A route with a pitch for each plan, and all else from the first. At a tablet's width, the pocket
// summary and every column of the table of rigs show together.
pub fn open_plans(plans: [Plan]) -> BrowserTab {
  route = Route { ..Route.of(plans[0]), pitches: plans.map(plan => Pitch.of(plan)) }
  open_page(800, 1000, route: route)
}

pub fn open_plan(plan: Plan) -> BrowserTab { open_plans([plan]) }

// One pitch of 100 m with a padded edge, and 50 m of rope.
pub fn open_long_pitch() -> BrowserTab {
  tab = open_tab("/")
  enter(tab, "Haul length", "100")
  tab.type("Edge", "padded")
  enter(tab, "Rope carried", "50")
  tab
}

// The example's pitch, then a short and steep one, and then a long and gentle one.
pub fn open_three_pitches() -> BrowserTab {
  tab = open_tab("/")
  for (length, ground, slope, space, edge) in [
    ("12", "scree", "70", "4", "padded"), ("45", "snow", "20", "10", "clear"),
  ] {
    tab.click("Add a pitch")
    enter(tab, "Haul length", length)
    tab.type("Ground", ground)
    enter(tab, "Slope", slope)
    enter(tab, "Working space", space)
    tab.type("Edge", edge)
  }

  tab.click("Redirect to pull downhill")
  tab
}
