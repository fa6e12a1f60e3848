import test_tabs { css, open_tab }
import ./helpers/model
import ./helpers/opening { open_three_pitches }
import ./helpers/reading { effort, legible_labels, pitch_rows, route_advice, selected, totals }
import ./helpers/steps { enter }
import ../rules/plan { Plan }

with test_tabs

test "the page fits the width of a sheet of paper" {
  tab = open_tab("/")
  enter(tab, "Rope carried", "50")
  tab.resize(740, 1000)
  tab.set_printing(true)
  expect not tab.overflows_horizontally(css("html"))
}

test "a sheet that's printed in a reset, or at the top, has every strand's tension" {
  tab = open_tab("/")
  enter(tab, "Haul length", "16")
  is_resetting = each(true, false)
  tab.type("Progress of the haul", if is_resetting { "2500" } else { "17700" })
  expect legible_labels(tab).has("314 N") == not is_resetting
  tab.set_printing(true)
  expect legible_labels(tab) == ["1,677 N", "451 N", "564 N", "663 N", "0 N", "314 N", "349 N"]
}

test "every rig prints with all of its labels, wherever the playback has stopped" {
  set_time_limit(3m)
  tab = open_tab("/")
  is_redirected = each(false, true)
  if is_redirected { tab.click("Redirect to pull downhill") }
  for rig in model.rigs {
    tab.click("Show the {rig.title}")
    at_rest = legible_labels(tab)
    expect at_rest.size == rig.strands_on(Plan { is_redirected }).size

    // The pulleys are about to meet, and then they're being reset.
    for time in if rig.base == 1 { ["1100", "2199"] } else { ["2199", "2500"] } {
      tab.type("Progress of the haul", time)
      tab.set_printing(true)
      expect legible_labels(tab) == at_rest
      tab.set_printing(false)
    }
  }
}

test "a printed sheet has the summary and the selected pitch, and no control of the route" {
  tab = open_three_pitches()
  tab.click("Select pitch 2")
  on_screen = (pitch_rows(tab), totals(tab), route_advice(tab))
  controls = [
    "Add a pitch",
    "Move up",
    "Remove this pitch",
    "Split into 2 pieces",
    "Choose this rig",
  ]
  expect controls.all(control => tab.is_visible(control))

  tab.resize(740, 1000)
  tab.set_printing(true)
  expect (pitch_rows(tab), totals(tab), route_advice(tab)) == on_screen
  expect tab.is_visible(css("#route [role=img]"))
  expect (selected(tab), effort(tab)) == ("Pitch 2 of 3", "601 N")
  expect tab.texts(css(".edge-tensions dd")) == ["2,022 N", "2,889 N"]
  expect not controls.any(control => tab.is_visible(control))
  expect not tab.overflows_horizontally(css("html, :has(> table)"))
}

test "a printed sheet gives the usual rig" {
  tab = open_tab("/")
  tab.type("Usual rig", "4:1 Tackle")
  tab.set_printing(true)
  expect tab.is_visible("Usual rig") and tab.value("Usual rig") == "4:1 Tackle"
}

test "a printed sheet says which rigs are shortened" {
  tab = open_tab("/")
  enter(tab, "Working space", "50")
  tab.resize(740, 1000)
  tab.set_printing(true)
  for place in [".advice", ".figure", "tr:has([aria-current=true])"] {
    expect tab.has_text(css(place), "rigged over 15 m")
  }

  expect not tab.overflows_horizontally(css("html, :has(> table)"))
}
