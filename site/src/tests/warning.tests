// A button that reorders the pulleys says first what that would spoil.
import json
import test_tabs { BrowserTab, css, open_tab, wait }
import ./helpers/comparing_route { calculated_effort, works }
import ./helpers/model { ModelRig }
import ./helpers/opening { open_plans, open_three_pitches, use_a_real_browser }
import ./helpers/reading { advice_shown, pitch_column, pulley_names, route_advice }
import ./helpers/steps { enter }
import ../rules/bag { Bag }
import ../rules/plan { Plan }
import ../rules/rig { Rig }
import ../rules/route { Route }

with test_tabs

const best_order = "Use the best order"
const other_order = "Reorder and show it"

fn warning_at(tab: BrowserTab, button: Str) -> Text? {
  expect tab.is_visible(button)
  place = if button == best_order { ".team-column" } else { ".other-order" }
  tab.texts(css("{place} .spoils")).first()
}

fn efforts(tab: BrowserTab) -> List<Text> { pitch_column(tab, "effort") }

fn saved_route(tab: BrowserTab) -> Route {
  json.decode<Route>(tab.stored(:local, "plan") else panic("nothing is saved"))
}

fn open_with_a_redirect_above() -> BrowserTab {
  tab = open_tab("/")
  tab.click("Add a pitch")
  tab.click("Redirect to pull downhill")
  tab.click("Select pitch 1")
  tab
}

test "the best order for one pitch warns of the chosen rig and the route's on another" {
  tab = open_with_a_redirect_above()
  expect warning_at(tab, best_order) is none
  enter(tab, "Each can pull", "145")
  expect route_advice(tab)[0] == "For the whole route: 3:1 on 2:1"
  expect warning_at(tab, best_order)
    == "That would make the 2:1 on 3:1 too heavy on pitch 2, and the 3:1 on 2:1 too heavy on pitch 2."
  tab.click(best_order)
  expect pulley_names(tab) == ["Pulley B", "Pulley A", "Pulley C", "Pulley D", "Pulley E spare"]
  expect efforts(tab) == ["346 N", "440 N"]
}

test "the best order warns of the usual rig, unless the team could still just pull it" {
  tab = open_tab("/")
  enter(tab, "Each can pull", "210")

  // The Z-rig is recommended already, but one pitch has no rig "for the whole route".
  expect warning_at(tab, best_order) is none
  tab.type("Usual rig", "3:1 Z-rig")
  expect advice_shown(tab)[0] == "Recommended: 3:1 Z-rig"
  for pull in ["210", "213"] {
    enter(tab, "Each can pull", pull)
    expect warning_at(tab, best_order) == "That would make the 3:1 Z-rig too heavy."
  }

  enter(tab, "Each can pull", "214")
  expect warning_at(tab, best_order) is none
}

test "the best order warns of a usual rig that only this pitch recommends, and then spoils it" {
  tab = open_with_a_redirect_above()
  enter(tab, "Each can pull", "151")
  tab.type("Usual rig", "5:1 Tackle")
  expect advice_shown(tab)[0] == "Recommended: 5:1 Tackle"
  expect route_advice(tab)[0] == "For the whole route: 3:1 on 2:1"
  expect warning_at(tab, best_order) == "That would make the 5:1 Tackle too heavy on pitch 1."
  tab.click(best_order)
  expect advice_shown(tab)[0] == "Recommended: 3:1 on 2:1"
  expect advice_shown(tab)[2] == "Your usual rig, the 5:1 Tackle, is too heavy here."
}

test "the line under the banner warns too, but not of a pitch that's too heavy already" {
  tab = open_three_pitches()
  enter(tab, "Each can pull", "133")
  tab.click("Select pitch 2")
  offer = "But with the pulleys in another order, the 4:1 on 3:1 would work."
  expect tab.is_visible(offer)
  expect warning_at(tab, other_order) == "That would make the 2:1 on 3:1 too heavy on pitch 1."
  enter(tab, "Each can pull", "134")
  expect tab.is_visible(offer) and warning_at(tab, other_order) is none
  expect efforts(tab)[0] == "349 N"
  tab.click(other_order)
  tab.click("Show the 2:1 on 3:1")
  expect efforts(tab)[0] == "402 N"
}

test "a rig that's chosen, usual and named for the route is named once, with all its pitches" {
  plan = Plan { pull_each: 145, usual_rig: Rig(:three, top: :two) }
  redirected = Plan { ..plan, is_redirected: true }

  // On pitch 3 it's short of rope, so it doesn't work there now.
  tab = open_plans([
    plan,
    redirected,
    Plan { ..redirected, haul_length: 99 },
    redirected,
    redirected,
  ])
  expect warning_at(tab, best_order)
    == "That would make the 2:1 on 3:1 too heavy on pitches 2, 4 and 5."
  enter(tab, "Rope carried", "200")
  expect route_advice(tab)[0] == "For the whole route: 2:1 on 3:1"
  expect warning_at(tab, best_order)
    == "That would make the 2:1 on 3:1 too heavy on pitches 2, 3, 4 and 5."
}

test "a press that finishes a number moves no pulley if that calls for a new warning" {
  set_time_limit(2m)
  (button, harmless, harmful) = each((best_order, "195", "145"), (other_order, "134", "133"))
  tab = if button == best_order { open_with_a_redirect_above() } else { open_three_pitches() }
  if button == other_order {
    tab.click("Select pitch 2")
    enter(tab, "Each can pull", "135")
  }

  use_a_real_browser(tab)
  expect warning_at(tab, button) is none
  (order, is_harmful) = (saved_route(tab).bag, each(false, true))
  tab.type("Each can pull", if is_harmful { harmful } else { harmless })
  if each(false, true) { tab.tap(button) } else { tab.click(button) }
  if is_harmful {
    expect saved_route(tab).bag == order
    warning = warning_at(tab, button) else panic("there's no warning")
    expect tab.is_visible("The pulleys weren't moved. {warning}")
    wait(1s)
    tab.press_in(button, "enter")
  }

  expect saved_route(tab).bag != order
}

test "an offer that the typed number takes away is still carried out, if it spoils nothing" {
  tab = open_plans([Plan { haulers: 4, bag: Bag.of([50, 90, 90]) }])
  use_a_real_browser(tab)
  tab.type("Haulers", "12")
  tab.click(other_order)
  expect tab.texts(css("#rig h2, .wheel .letter")) == ["3:1 Z-rig", "C", "B"]
}

// A rig is only spoiled if it barely works, so these pitches and pulleys are much alike.
type Slope = Int where 36 <= it <= 44
type Pitches = List<(Slope, Bool)> where 1 <= it.size <= 4
type Fair = Int where 60 <= it <= 95

// The chosen rig, the usual one and the one that the page names for the route, each once.
fn rigs_at_stake(tab: BrowserTab, plan: Plan) -> List<ModelRig> {
  heading = route_advice(tab).first() else ""
  named = model.rigs.first_where(rig => heading == "For the whole route: {rig.title}")
  var rigs: List<ModelRig> = [model.chosen(plan)]
  for other in [model.usual(plan), named] {
    if other is some(rig) and not rigs.has(rig) { rigs.push(rig) }
  }

  rigs
}

fn harm_done(rigs: [ModelRig], plans: [Plan], bag: Bag) -> Text? {
  var harms = List<Text>()
  for rig in rigs {
    var lost = List<Text>()
    for i, plan in plans {
      if works(rig, plan, plan.haulers) and not works(rig, Plan { ..plan, bag }, plan.haulers) {
        lost.push("{i + 1}")
      }
    }

    last = lost.pop() else continue
    which = if lost.is_empty() { "pitch {last}" } else { "pitches {lost.join(", ")} and {last}" }
    harms.push("the {rig.title} too heavy{if plans.size == 1 { "" } else { " on {which}" }}")
  }

  if harms.is_empty() { none } else { "That would make {harms.join(", and ")}." }
}

fn expect_warnings_to_come_true(plans: [Plan]) {
  for button in [best_order, other_order] {
    tab = open_plans(plans)
    if tab.is_visible(button) {
      (warning, rigs) = (warning_at(tab, button), rigs_at_stake(tab, plans[0]))
      tab.click(button)
      saved = saved_route(tab)
      expect saved.bag != plans[0].bag
      expect warning == harm_done(rigs, plans, saved.bag)
    }

    tab.close()
  }
}

test "each button spoils just the rigs and pitches that it warned of" (
  pitches: Pitches,
  efficiencies: [Fair; 7],
  rig: Rig,
  usual_rig: Rig?,
) {
  bag = Bag.of(efficiencies.map(it => it))
  var plans = pitches.map(((slope, is_redirected)) => Plan {
    rig,
    usual_rig,
    bag,
    slope,
    is_redirected,
    load: 300,
  })

  // The team can only just pull the usual rig, or else the chosen one.
  drilled = model.usual(plans[0]) else model.chosen(plans[0])
  hardest = plans.map(plan => calculated_effort(drilled, plan)).max() else panic("no pitch")
  for edit plan in plans {
    plan.haulers = hardest.ceil_div(600)
    plan.pull_each = hardest.ceil_div(plan.haulers)
  }

  expect_warnings_to_come_true(plans)
}
