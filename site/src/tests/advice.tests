import test_tabs { css, open_tab }
import ./helpers/reading { advice_shown, effort, figures }
import ./helpers/steps { enter }

with test_tabs

test "the simplest rig that works is recommended, and one press shows it" {
  tab = open_tab("/")

  // A Z-rig would take 630 N, and the team has 600 N.
  expect advice_shown(tab) == [
    "Recommended: 2:1 on 2:1",
    "The simplest rig that 3 haulers can pull with this gear. It takes 2 pulleys, 63 m of rope and 4 resets.",
  ]
  tab.click("Show this rig")
  expect figures(tab) == ["3.51:1", "478 N", "160 N", "4", "63 m", "2"]
  expect tab.is_disabled("Shown below")
}

test "a worse pulley changes the advice, but not the rig whose effort is shown" {
  tab = open_tab("/")
  enter(tab, "Haulers", "4")
  tab.click("Show this rig")
  expect advice_shown(tab)[0] == "Recommended: 3:1 Z-rig" and effort(tab) == "630 N"
  enter(tab, "Pulley A", "55")
  expect advice_shown(tab)[0] == "Recommended: 2:1 on 2:1" and effort(tab) == "832 N"
  expect tab.texts(css(".verdict")) == ["Too heavy"]
}

test "advice that ignores friction says so" {
  tab = open_tab("/")
  tab.click("Zero friction")
  expect advice_shown(tab) == [
    "On paper only: 2:1 C-rig",
    "Friction is off, so don't plan a real haul by this. It takes 1 pulley, 47 m of rope and 2 resets.",
  ]
}

test "a team that's a meter of rope short of filling the space rigs a meter shorter" {
  tab = open_tab("/")
  enter(tab, "Rope carried", "63")
  expect advice_shown(tab)[1].ends_with("It takes 2 pulleys, 63 m of rope and 4 resets.")
  enter(tab, "Rope carried", "62")
  expect advice_shown(tab) == [
    "Recommended: 2:1 on 2:1",
    "The simplest rig that 3 haulers can pull with this gear. It's rigged over 7 m, and takes 2 pulleys, 58 m of rope and 5 resets.",
  ]
  expect tab.texts(css(".verdict")) == ["Works"] and tab.is_visible("Show this rig")
}

test "a team that can't build anything is told why" {
  tab = open_tab("/")
  enter(tab, "Rope carried", "20")
  expect advice_shown(tab)[1] == "Even a direct pull needs 24 m of rope."
  enter(tab, "Rope carried", "200")
  for letter in ["A", "B", "C", "D", "E"] { tab.click("Remove pulley {letter}") }
  expect advice_shown(tab)[1]
    == "The easiest that you have the gear for, the 1:1 Direct pull, needs 9 haulers."
  tab.click("Redirect to pull downhill")
  expect advice_shown(tab)[1] == "The redirect needs a pulley, and the bag is empty."
  expect tab.texts(css(".verdict")) == ["Too heavy, 4 pulleys short"]
}

test "a count of haulers that ignores friction says so" {
  tab = open_tab("/")
  enter(tab, "Haulers", "1")
  enter(tab, "Rope carried", "27")
  expect advice_shown(tab)[1]
    == "The easiest that you have the gear for, the 3:1 Z-rig, needs 4 haulers."
  tab.click("Zero friction")
  expect advice_shown(tab) == [
    "No rig will do, even on paper",
    "Friction is off, so don't plan a real haul by this. The easiest that you have the gear for, the 3:1 Z-rig, needs 2 haulers.",
  ]
}

test "a rig that only works without friction isn't simply said to work" {
  tab = open_tab("/")
  tab.resize(390, 800)
  enter(tab, "Haulers", "1")
  expect tab.texts(css(".verdict, .pocket b")) == ["Too heavy", "349 N · Too heavy"]
  tab.click("Zero friction")
  expect tab.texts(css(".verdict, .pocket b")) == ["Works on paper", "190 N · Works on paper"]
}
