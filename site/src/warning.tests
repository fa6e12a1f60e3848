// A button that reorders the pulleys says first what that would spoil.
import test_tabs { BrowserTab, css, open_tab }
import ./helpers { advice_shown, enter, open_three_pitches, route_advice }

with test_tabs

const best_order = "Use the best order"
const other_order = "Reorder and show it"

fn warning_at(tab: BrowserTab, button: Str) -> Text? {
  expect tab.is_visible(button)
  place = if button == best_order { ".team-column" } else { ".other-order" }
  tab.texts(css("{place} .spoils")).first()
}

fn efforts(tab: BrowserTab) -> List<Text> { tab.texts(css("#route td:nth-child(8)")) }

fn open_with_a_redirect_above() -> BrowserTab {
  tab = open_tab("/")
  tab.click("Add a pitch")
  tab.click("Redirect to pull downhill")
  tab.click("Select pitch 1")
  tab
}

test "the best order for one pitch warns of the chosen rig and the route's on another" {
  tab = open_with_a_redirect_above()
  expect warning_at(tab, best_order) is none
  enter(tab, "Each can pull", "145")
  expect route_advice(tab)[0] == "For the whole route: 3:1 on 2:1"
  expect warning_at(tab, best_order)
    == "That would make the 2:1 on 3:1 too heavy on pitch 2, and the 3:1 on 2:1 too heavy on pitch 2."
  tab.click(best_order)
  expect tab.texts(css(".pulley label > span:first-child"))
    == ["Pulley B", "Pulley A", "Pulley C", "Pulley D", "Pulley E spare"]
  expect efforts(tab) == ["346 N", "440 N"]
}

test "the best order warns of the usual rig, unless the team could still just pull it" {
  tab = open_tab("/")
  enter(tab, "Each can pull", "210")

  // The Z-rig is recommended already, but one pitch has no rig "for the whole route".
  expect warning_at(tab, best_order) is none
  tab.type("Usual rig", "3:1 Z-rig")
  expect advice_shown(tab)[0] == "Recommended: 3:1 Z-rig"
  for pull in ["210", "213"] {
    enter(tab, "Each can pull", pull)
    expect warning_at(tab, best_order) == "That would make the 3:1 Z-rig too heavy."
  }

  enter(tab, "Each can pull", "214")
  expect warning_at(tab, best_order) is none
}

test "the line under the banner warns too, but not of a pitch that's too heavy already" {
  tab = open_three_pitches()
  enter(tab, "Each can pull", "133")
  tab.click("Select pitch 2")
  offer = "But with the pulleys in another order, the 4:1 on 3:1 would work."
  expect tab.is_visible(offer)
  expect warning_at(tab, other_order) == "That would make the 2:1 on 3:1 too heavy on pitch 1."
  enter(tab, "Each can pull", "134")
  expect tab.is_visible(offer) and warning_at(tab, other_order) is none
  expect efforts(tab)[0] == "349 N"
  tab.click(other_order)
  tab.click("Show the 2:1 on 3:1")
  expect efforts(tab)[0] == "402 N"
}
