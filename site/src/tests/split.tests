// A pitch is split into shorter ones, but only when the instructor asks.
import test_tabs { BrowserTab, css, open_tab }
import ./helpers/opening { open_long_pitch }
import ./helpers/reading { lengths, selected, totals }
import ./helpers/steps { add_pitches, enter }

with test_tabs

fn offer(tab: BrowserTab) -> List<Text> { tab.texts(css(".split-offer button")) }

fn allowed(tab: BrowserTab) -> List<Text> {
  tab.texts(css("[aria-label='Split this pitch'] button:not([disabled])"))
}

test "a pitch that outruns the rope is offered the fewest pieces that work" {
  tab = open_long_pitch()
  expect tab.texts(css(".advice h2, .split-offer p"))
    == ["No rig will do", "If it were split into 3, each piece would have a rig that works."]
  expect lengths(tab) == ["100"]

  tab.click("Split it into 3")
  expect selected(tab) == "Pitch 1 of 3" and offer(tab).is_empty()
  for (number, length, edge) in [(1, "34", "clear"), (2, "33", "clear"), (3, "33", "padded")] {
    tab.click("Pitch {number}")
    expect (tab.value("Haul length"), tab.value("Edge")) == (length, edge)
    expect tab.texts(css(".advice h2"))[0].starts_with("Recommended")
  }

  tab.click("Undo")
  expect (lengths(tab), tab.value("Edge"), offer(tab)) == (["100"], "padded", ["Split it into 3"])
}

test "no split is offered if none would help" {
  tab = open_long_pitch()
  enter(tab, "Haulers", "1")
  expect tab.texts(css(".advice h2")) == ["No rig will do"] and offer(tab).is_empty()
}

test "an offer that ignores friction says so" {
  tab = open_long_pitch()
  tab.click("Zero friction")
  expect tab.texts(css(".split-offer p"))
    == ["If it were split into 3, each piece would have a rig that works on paper."]
}

test "a split stays within the eight pitches" {
  tab = open_long_pitch()
  expect allowed(tab) == ["2", "3", "4", "5", "6", "7", "8"]
  add_pitches(tab, [10, 10, 10, 10, 10])
  tab.click("Pitch 1")
  expect (offer(tab), allowed(tab)) == (["Split it into 3"], ["2", "3"])
  tab.click("Add a pitch")
  expect selected(tab) == "Pitch 2 of 7" and offer(tab).is_empty() and allowed(tab) == ["2"]
  tab.click("Add a pitch")
  expect offer(tab).is_empty() and allowed(tab).is_empty()
}

test "no piece is shorter than a meter" {
  tab = open_tab("/")
  enter(tab, "Haul length", "3")
  expect allowed(tab) == ["2", "3"]
  tab.click("Split into 3 pieces")
  expect lengths(tab) == ["1", "1", "1"] and allowed(tab).is_empty()
}

test "a pitch in the middle is split where it is, and its lowest piece is selected" {
  tab = open_tab("/")
  add_pitches(tab, [23, 40])
  tab.click("Pitch 2")
  tab.click("Split into 5 pieces")
  expect selected(tab) == "Pitch 2 of 7" and lengths(tab) == ["20", "5", "5", "5", "4", "4", "40"]
  expect tab.texts(css(".earlier b")) == ["180 kg, 83 m in 3 pitches"]
}

test "splitting the example keeps no earlier plan, and marks the load as every pitch's" {
  tab = open_tab("/")
  load_badge = css("label:has([aria-label=Load]) .badge")
  expect tab.texts(load_badge) == []
  tab.click("Split into 3 pieces")
  expect tab.is_visible("Split pitch 1 into 3.") and tab.is_visible("Undo")
  expect tab.count(css(".earlier")) == 0
  expect tab.texts(load_badge) == ["every pitch"]
  expect lengths(tab) == ["7", "7", "6"] and totals(tab)[1..3] == ["6", "50 m"]
}

test "the focus stays with the pitch when a split takes its button away" {
  tab = open_tab("/")
  tab.press_in("Split into 2 pieces", "enter")
  expect selected(tab) == "Pitch 1 of 2" and tab.is_focused(css("#haul"))
}
