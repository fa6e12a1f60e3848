import test_tabs { css, open_tab }
import ./helpers/opening { open_plan, open_three_pitches }
import ./helpers/reading { effort, figures, pulley_names, spares, totals }
import ./helpers/steps { enter }
import ../rules/bag { Bag }
import ../rules/plan { Plan }
import ../rules/rig { Rig }

with test_tabs

test "a worse pulley raises the effort, and a worse spare doesn't change it" {
  tab = open_tab("/")
  expect pulley_names(tab)
    == ["Pulley A", "Pulley B", "Pulley C", "Pulley D spare", "Pulley E spare"]
  enter(tab, "Pulley D", "10")
  expect effort(tab) == "349 N"
  enter(tab, "Pulley A", "50")

  // The gain is 1.5 × 2.53.
  expect figures(tab)[..2] == ["3.79:1", "442 N"]
}

test "a pulley that one pitch needs is spare on no other, on the screen or on paper" {
  tab = open_three_pitches()
  expect totals(tab)[3] == "4"
  for pitch in 1..=3 {
    tab.click("Select pitch {pitch}")
    for is_printing in [true, false] {
      tab.set_printing(is_printing)
      expect spares(tab) == ["E"]
    }
  }

  tab.click("Redirect to pull downhill")
  expect spares(tab) == ["D", "E"]
  tab.click("Redirect to pull downhill")
  tab.click("Show the 3:1 on 3:1")
  tab.click("Select pitch 1")
  expect spares(tab) == []
}

test "perfect pulleys show the whole-number advantage" {
  tab = open_tab("/")
  for letter in ["A", "B", "C"] { tab.type("Pulley {letter} slider", "100") }
  expect figures(tab)[..2] == ["6:1", "280 N"]
}

test "a pulley that's moved takes its efficiency to its new place" {
  tab = open_tab("/")
  tab.focus(css(".sortable-row:last-of-type .sortable-handle"))
  for key in ["space", "up", "up", "up", "up", "space"] { tab.press(key) }
  expect tab.texts(css(".wheel text")) == ["B", "85%", "A", "90%", "E", "50%"]

  // The gain is 1.5 × (1 + 0.9 + 0.765).
  expect figures(tab)[0] == "3.99:1"
  expect tab.texts(css(".lost")) == ["E", "A", "B"]
  tab.click("Use the best order")

  // B goes in the top, for a gain of 1.85 × (1 + 0.9 + 0.72).
  expect figures(tab)[0] == "4.84:1" and not tab.is_visible("Use the best order")
}

test "the bag can be emptied and filled" {
  tab = open_tab("/")
  for letter in ["B", "A", "C", "E", "D"] { tab.click("Remove pulley {letter}") }
  expect tab.is_visible("The bag is empty, so the team can only haul directly.")
  expect tab.texts(css(".wheel.missing .letter")) == ["?", "?", "?"]
  tab.click("Add a carabiner")
  for _ in 0..8 { tab.click("Add a pulley") }
  expect (tab.value("Pulley A"), tab.value("Pulley I")) == ("50", "90")
  expect tab.is_disabled("Add a pulley") and tab.is_disabled("Add a carabiner")
}

test "a full bag has spares and a better order, which is no better without friction" {
  tab = open_tab("/")
  for _ in 0..4 { tab.click("Add a pulley") }
  expect spares(tab) == ["D", "E", "F", "G", "H", "I"]
  expect tab.is_visible("No rig here can use more than these.")
  expect tab.is_visible("Another order would make the 2:1 on 3:1 easier to pull.")
  expect tab.is_visible("Use the best order")
  tab.click("Zero friction")
  expect tab.is_visible("With zero friction on, every pulley counts as 100%.")
  expect not tab.is_visible("Use the best order")
}

test "the order that's offered makes a stack easier, even if its best pulley isn't first" {
  bag = Bag.of([50, 90, 50, 50, 60])
  tab = open_plan(Plan { rig: Rig(:five, top: :two), haulers: 2, pull_each: 207, bag })

  // The gain is 1.5 × 2.71. With the best first it would be 1.9 × 2.125, and too heavy at 416 N.
  expect tab.texts(css(".pocket b")) == ["413 N · Works"]
  tab.click("Use the best order")

  // With 60% in the 2:1 and 90% at the head of the 5:1, it's 1.6 × 2.6875.
  expect tab.texts(css(".pocket b")) == ["390 N · Works"]
}
