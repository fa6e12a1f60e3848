// The summary of a route, with answers that were worked out by hand.
import test_tabs { BrowserTab, css, open_tab }
import ./helpers/opening { open_long_pitch, open_three_pitches }
import ./helpers/reading {
  effort, figures, pitch_rows, recommended, route_advice, selected, spares, totals,
}
import ./helpers/steps { add_pitches, copied_address, enter }

with test_tabs

fn expect_three_pitches(tab: BrowserTab) {
  expect pitch_rows(tab) == [
    "Pitch 1 | 20 m | 40° | Grass or dirt | No edge | 2:1 on 2:1 | 349 N | 7 | Works",
    "Pitch 2 | 12 m | 70° | Rock or scree | Padded edge | 4:1 on 2:1 | 601 N | 8 | Too heavy",
    "Pitch 3 | 45 m | 20° | Soft snow | No edge | 3:1 Z-rig | 260 N | 16 | Works rigged over 8 m",
  ]
  expect totals(tab) == ["77 m", "31", "96 m", "4", "Pitch 2"]
  expect route_advice(tab)
    == ["For the whole route: 4:1 on 2:1", "It's the simplest rig that works on every pitch."]
}

test "the example has no summary until it has a second pitch" {
  tab = open_tab("/")
  expect tab.count(css("#route")) == 0 and (effort(tab), figures(tab)[3]) == ("349 N", "7")
  tab.click("Add a pitch")
  expect tab.count(css("#route")) == 1 and totals(tab) == ["40 m", "14", "63 m", "3", "Pitch 1"]
}

test "three pitches are summed up, and a reload and a link give the same summary" {
  tab = open_three_pitches()
  expect_three_pitches(tab)
  expect_three_pitches(open_tab(copied_address(tab), browser: "phone"))
  tab.reload()
  expect_three_pitches(tab)
}

test "one press chooses the rig for the route" {
  tab = open_three_pitches()
  tab.click("Choose this rig")
  expect tab.texts(css("#rig h2, .totals h3")) == ["With the 4:1 on 2:1", "4:1 on 2:1"]
  expect tab.texts(css("#route .status")) == ["Works", "Works", "Works"]
  expect tab.is_disabled("Chosen")
}

test "a rig that's a pulley short on one pitch has that total marked, and no pulley to spare" {
  tab = open_three_pitches()
  tab.click("Show the 4:1 on 3:1")
  expect tab.texts(css("#route .status")) == ["Works", "Works", "1 pulley short"]
  expect tab.texts(css(".totals .short > *")) == ["Pulleys to carry", "6"]
  expect spares(tab) == []
}

test "a team that's too small for one pitch is told how many would do" {
  tab = open_three_pitches()
  enter(tab, "Haulers", "2")
  expect recommended(tab) == ["3:1 on 2:1", "No rig will do", "2:1 on 2:1"]
  expect route_advice(tab)
    == ["No one rig does every pitch", "The 4:1 on 2:1 would with 3 haulers."]
  tab.click("Select pitch 2")
  expect tab.count(css(".route-advice button, .split-offer")) == 0

  rows = pitch_rows(tab)
  tab.click("Remove this pitch")
  expect (totals(tab)[0], selected(tab)) == ("65 m", "Pitch 1 of 2")
  tab.click("Undo")
  expect pitch_rows(tab) == rows
}

test "more pieces need fewer resets" {
  tab = open_long_pitch()
  tab.click("Split it into 3")
  expect route_advice(tab)[0] == "For the whole route: 3:1 on 2:1"
  expect totals(tab) == ["100 m", "148", "47 m", "3", "Pitch 3"]
  tab.click("Undo")
  tab.click("Split into 5 pieces")
  expect totals(tab) == ["100 m", "55", "48 m", "3", "Pitch 5"]
}

test "each pitch can have a rig, though no one rig has the gear and the pull for both" {
  tab = open_tab("/")
  enter(tab, "Rope carried", "50")
  tab.click("Add a pitch")
  tab.click("Select pitch 1")
  enter(tab, "Haul length", "46")
  tab.type("Ground", "ice")
  enter(tab, "Slope", "10")
  expect recommended(tab) == ["1:1 Direct pull", "2:1 on 2:1"]
  expect route_advice(tab)
    == ["No one rig does every pitch", "The 1:1 Direct pull would with 9 haulers."]
  enter(tab, "Haul length", "47")
  expect route_advice(tab)
    == ["No one rig does every pitch", "No rig has the gear for every pitch."]
  expect tab.texts(css(".totals .short > *")) == ["Rope to carry", "55 m"]
}

test "a summary that ignores friction says so" {
  tab = open_three_pitches()
  tab.click("Zero friction")

  // The line holds 1,136 N, 1,660 N and 604 N, and the team has 600 N.
  expect recommended(tab) == ["2:1 C-rig, on paper", "3:1 Z-rig, on paper", "2:1 C-rig, on paper"]
  expect tab.texts(css("#route .status")) == List.filled(3, Text("Works on paper"))
  expect route_advice(tab) == [
    "For the whole route, on paper only: 3:1 Z-rig",
    "Friction is off, so don't plan a real haul by this. It's the simplest rig that works on every pitch.",
  ]
}

test "the profile draws each pitch, and picks out the selected one" {
  tab = open_three_pitches()
  tab.click("Select pitch 2")
  expect tab.attribute(css("#route [role=img]"), "aria-label")
    == "The route's profile, from the bottom: 20 m at 40°, 12 m at 70°, 45 m at 20°"
  expect tab.texts(css("#route text")) == ["1", "2", "3"]
  expect tab.texts(css("#route text.selected")) == ["2"]

  // The pitches rise 12.9 m, 11.3 m and 15.4 m, and run 15.3 m, 4.1 m and 42.3 m.
  [low, steep, high] = tab.bounding_boxes(css(".leg")) else panic("there aren't three legs")
  expect low.y > steep.y > high.y and high.width > low.width > steep.width
  expect tab.attribute(css(".highlight"), "d") == tab.attribute(css(".hillside + .leg + .leg"), "d")
}

test "a pitch that's drawn very short is picked out, but has no number" {
  tab = open_tab("/")
  enter(tab, "Haul length", "200")
  add_pitches(tab, [1])
  expect tab.count(css(".leg")) == 2 and tab.texts(css("#route text")) == ["1"]
  expect tab.attribute(css(".highlight"), "d") == tab.attribute(css(".leg + .leg"), "d")
}
