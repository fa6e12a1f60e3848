// The chosen rig's figures and its friction bar, with answers that were worked out by hand.
import test_tabs { css, open_tab }
import ./helpers/reading { figures }
import ./helpers/steps { enter }

with test_tabs

// The example's line holds 180 kg × 9.81 × (sin 40° + 0.4 cos 40°), which is 1,677 N. Its pulleys
// are 90, 85, 80, 70 and 50% efficient.
test "the page opens on a worked example" {
  tab = open_tab("/")

  // The gain is 1.9 × (1 + 0.85 + 0.68) = 4.807.
  expect figures(tab) == ["4.80:1", "349 N", "117 N", "7", "63 m", "3"]
  expect tab.texts(css(".figure .hint")) == [
    "6:1 on paper", "Within the team's 600 N", "Like lifting 12 kg", "120 m of rope to pull",
    "100 m carried", "5 carried", "At most, in a steady haul", "On the line, at full pull",
  ]
}

test "every entry reaches the figures" {
  tab = open_tab("/")
  tab.click("Stack none")
  for (label, text) in [
    ("Load", "100"), ("Slope", "30"), ("Haul length", "31"), ("Working space", "6"),
    ("Haulers", "2"), ("Each can pull", "100"), ("Rope carried", "57"),
  ] {
    enter(tab, label, text)
  }

  tab.type("Ground", "ice")
  tab.click("Redirect to pull downhill")

  // The line holds 576 N, and the gain is 0.9 × 2.53 = 2.277.
  expect figures(tab) == ["2.27:1", "253 N", "127 N", "6", "54 m", "3"]
  expect tab.texts(css(".figure.short .hint")) == ["Over the team's 200 N", "Like lifting 13 kg"]
  expect tab.is_visible("57 m carried, so it's rigged over 5 m")
  enter(tab, "Rope carried", "58")
  expect figures(tab)[3..5] == ["5", "58 m"]
}

test "zero friction shows the whole-number advantage, and can be switched back" {
  tab = open_tab("/")
  tab.click("Zero friction")

  // The line holds 1,136 N without the ground's drag.
  expect figures(tab)[..2] == ["6:1", "190 N"]
  tab.click("Zero friction")
  expect figures(tab)[..2] == ["4.80:1", "349 N"]
}

test "choosing a direct pull takes the stacked rig off" {
  tab = open_tab("/")
  tab.click("1:1 Direct pull")
  expect figures(tab) == ["1:1", "1,677 N", "559 N", "0", "31 m", "0"]
  expect tab.is_disabled("Stack 2:1")
  tab.click("2:1 C-rig")
  expect figures(tab)[0] == "1.90:1"
}

test "the bar shows where the promised advantage goes" {
  tab = open_tab("/")

  // With friction in A the gain is 5.7, then with B it's 5.13, and with C 4.807.
  expect tab.texts(css(".friction h2, .friction p"))
    == ["80% of the promised 6:1 survives", "Pulley A takes 0.30, B takes 0.57, C takes 0.32."]
  expect tab.attribute(css(".kept"), "style") == "width: 80.12%;"
  expect tab.attribute(css(".lost", text: "B"), "style") == "width: 9.5%;"
  tab.click("Zero friction")
  expect tab.texts(css(".friction h2, .friction p"))
    == ["100% of the promised 6:1 survives", "No pulley takes any of it."]
}

test "the bar gives a missing pulley its part of the loss" {
  tab = open_tab("/")
  for letter in ["C", "D", "E"] { tab.click("Remove pulley {letter}") }

  // The missing pulley counts as 85%, so the gain is 1.9 × (1 + 0.85 + 0.7225).
  expect tab.texts(css(".verdict")) == ["1 pulley short"]
  expect figures(tab)[..2] == ["4.88:1", "344 N"]
  expect tab.texts(css(".friction h2, .friction p"))
    == ["81% of the promised 6:1 survives", "Pulley A takes 0.30, B takes 0.57, ? takes 0.24."]
  expect tab.texts(css(".lost")) == ["A", "B", "?"]
}

test "the page says what the anchor holds, and what a snag would put on the line" {
  tab = open_tab("/")

  // 600 N × 4.807 = 2,884.2 N.
  expect tab.texts(css(".figure .amount"))[6..] == ["1,677 N", "2,885 N"]
  tab.click("Redirect to pull downhill")

  // The gain is 0.9 × 1.85 × 2.36 = 3.9294, so the effort is 427 N.
  expect tab.texts(css(".figure .amount"))[6..] == ["2,104 N", "2,358 N"]
}

test "a snag never leaves less on the line than the stretcher's own weight" {
  tab = open_tab("/")
  enter(tab, "Slope", "90")
  enter(tab, "Haulers", "1")

  // 200 N × 4.807 is only 962 N, but 180 kg hang on the line.
  expect tab.texts(css(".figure .amount"))[6..] == ["1,766 N", "1,766 N"]
}
