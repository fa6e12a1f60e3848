import test_tabs { BrowserTab, css, open_tab, wait }
import ./helpers/reading { legible_labels }
import ./helpers/steps { enter }

with test_tabs

fn status(tab: BrowserTab) -> Text { tab.texts(css(".playback p > *")).join(". ") }

test "the haul plays through its resets to the top, and can be played again" {
  tab = open_tab("/")
  tab.set_frame_rate(20)
  expect status(tab) == "Ready to haul. 0.0 of 20 m, 0 of 7 resets"
  tab.click("Haul")
  wait(2.6s)

  // The top's pulley has run 8 m, and the stretcher a third of that.
  expect status(tab) == "Pulleys meet, so reset. 2.7 of 20 m, 1 of 7 resets"
  wait(25s)
  expect status(tab) == "At the top. 20.0 of 20 m, 7 of 7 resets"
  tab.click("Again")
  wait(1s)
  expect status(tab).starts_with("Hauling. 1.")
}

test "a paused haul stays where it is" {
  tab = open_tab("/")
  tab.click("Haul")
  wait(1s)
  tab.click("Pause")
  paused = status(tab)
  wait(3s)
  expect status(tab) == paused and paused.starts_with("Hauling")
}

test "the slider and its keys stop the haul, and move the pulleys" {
  tab = open_tab("/")
  tab.click("Stack none")
  expect tab.attribute(css(".on-screen .grab"), "transform") == "translate(178 0)"
  tab.click("Haul")
  tab.type("Progress of the haul", "4000")
  tab.press_in("Progress of the haul", "right")
  wait(1s)
  expect status(tab) == "Hauling. 12.0 of 20 m, 1 of 2 resets"
  expect tab.attribute(css(".on-screen .grab"), "transform") == "translate(321.5 0)"
}

test "the arrow keys step into a reset, back out of it, and no further than the start" {
  tab = open_tab("/")
  for (key, presses, shown) in [
    ("up", 11, "Pulleys meet, so reset. 2.7 of 20 m, 1 of 7 resets"),
    ("left", 1, "Hauling. 2.4 of 20 m, 0 of 7 resets"),
    ("down", 12, "Ready to haul. 0.0 of 20 m, 0 of 7 resets"),
  ] {
    for _ in 0..presses { tab.press_in("Progress of the haul", key) }
    expect status(tab) == shown
  }
}

test "another rig starts the haul over, and another load doesn't" {
  tab = open_tab("/")
  tab.type("Progress of the haul", "1100")
  enter(tab, "Load", "90")
  expect status(tab) == "Hauling. 1.3 of 20 m, 0 of 7 resets"
  tab.click("Haul")
  tab.click("1:1 Direct pull")
  wait(1s)
  expect status(tab) == "Ready to haul. 0.0 of 20 m, 0 of 0 resets"
}

test "the mountainside has the plan's slope and team, and the stretcher climbs it" {
  tab = open_tab("/")
  enter(tab, "Slope", "90")
  enter(tab, "Haulers", "5")
  expect tab.attribute(css(".slope"), "transform") == "translate(118 60) rotate(-90)"
  expect tab.count(css("[role=img] .hauler")) == 5
  expect tab.attribute(css(".patient"), "transform") == "translate(-98 -7) scale(0.7)"
  tab.type("Progress of the haul", "22800")
  expect tab.attribute(css(".patient"), "transform") == "translate(-6 -7) scale(0.7)"
}

test "every strand still has its tension at the top, where the pulleys have met" {
  tab = open_tab("/")
  tab.resize(each(1300, 390), 900)
  tab.set_frame_rate(20)
  enter(tab, "Haul length", "16")
  tab.click("Haul")
  wait(20s)
  expect status(tab) == "At the top. 16.0 of 16 m, 5 of 5 resets"
  expect legible_labels(tab) == ["1,677 N", "451 N", "564 N", "663 N", "0 N", "314 N", "349 N"]
}
