// The example in README.md, step by step.
import test_tabs { css, open_tab }
import ./helpers/reading { advice_shown, effort, figures, pitch_column, route_advice, totals }

with test_tabs

test "README.md's example gives the figures that it shows" {
  tab = open_tab("/")
  expect figures(tab) == ["4.80:1", "349 N", "117 N", "7", "63 m", "3"]
  expect advice_shown(tab)[0] == "Recommended: 2:1 on 2:1"
  tab.click("Show this rig")
  expect figures(tab) == ["3.51:1", "478 N", "160 N", "4", "63 m", "2"]

  // Above the edge the line holds 2,396 N, and the gain is 1.9 × 1.85.
  tab.click("Add a pitch")
  tab.type("Edge", "padded")
  expect (effort(tab), tab.texts(css(".verdict"))) == ("682 N", ["Too heavy"])
  expect route_advice(tab)[0] == "For the whole route: 3:1 on 2:1"

  // The gain is 2.665 × 1.8.
  tab.click("Choose this rig")
  expect pitch_column(tab, "effort") == ["350 N", "500 N"]
  expect totals(tab)[1..4] == ["8", "63 m", "3"]
}
