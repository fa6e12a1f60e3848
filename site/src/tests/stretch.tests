// A rig is stretched over as much of the working space as the rope allows.
import test_tabs { BrowserTab, css, open_tab }
import ./helpers/reading { advice_shown, figures, rows }
import ./helpers/steps { enter }

with test_tabs

// The chosen rig's verdict, effort, resets and rope, and the words under that rope.
fn chosen_rig(tab: BrowserTab) -> List<Text> {
  shown = figures(tab)
  [tab.texts(css(".verdict"))[0], shown[1], shown[3], shown[4], tab.texts(css(".figure .hint"))[4]]
}

test "a team on a wide ledge rigs shorter" {
  tab = open_tab("/")
  expect not tab.has_text(css("body"), "rigged over")
  enter(tab, "Working space", "50")

  // Both stacks cross five times, and 20 + 5 × 15 + 3 is 98.
  expect advice_shown(tab) == [
    "Recommended: 2:1 on 2:1",
    "The simplest rig that 3 haulers can pull with this gear. It's rigged over 15 m, and takes 2 pulleys, 98 m of rope and 2 resets.",
  ]
  expect chosen_rig(tab)
    == ["Works", "349 N", "3", "98 m", "100 m carried, so it's rigged over 15 m"]

  // The rope and the resets of the direct pull, and of the Z-rig.
  expect rows(tab)[0].cells[5..7] == ["73 m", "0"]
  expect rows(tab)[2].cells[5..7] == ["98 m rigged over 25 m", "0"]

  tab.type("Progress of the haul", "11500")
  expect tab.texts(css(".playback p > *")) == ["At the top", "20.0 of 20 m, 3 of 3 resets"]
  expect tab.value("Working space") == "50"
}

test "a redirect's strand shortens a rig too" {
  tab = open_tab("/")
  enter(tab, "Rope carried", "60")
  tab.click("Redirect to pull downhill")
  expect chosen_rig(tab) == ["Works", "427 N", "9", "59 m", "60 m carried, so it's rigged over 6 m"]
  expect advice_shown(tab) == [
    "Recommended: 2:1 on 2:1",
    "The simplest rig that 3 haulers can pull with this gear. It's rigged over 6 m, and takes 3 pulleys, 59 m of rope and 6 resets.",
  ]
}

test "a rig is only short of rope if not even a meter of it fits" {
  tab = open_tab("/")
  enter(tab, "Rope carried", "28")
  expect advice_shown(tab) == [
    "Recommended: 2:1 on 2:1",
    "The simplest rig that 3 haulers can pull with this gear. It's rigged over 1 m, and takes 2 pulleys, 28 m of rope and 39 resets.",
  ]

  enter(tab, "Rope carried", "27")
  expect advice_shown(tab)
    == ["No rig will do", "The easiest that you have the gear for, the 3:1 Z-rig, needs 4 haulers."]
  expect chosen_rig(tab) == ["1 m of rope short", "349 N", "59", "28 m", "Only 27 m carried"]
  expect not tab.is_visible("Show this rig")

  enter(tab, "Rope carried", "23")
  expect advice_shown(tab) == ["No rig will do", "Even a direct pull needs 24 m of rope."]
}
