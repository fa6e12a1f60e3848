// The line crosses an edge between the stretcher and the rig.
import test_tabs { BrowserTab, css, open_tab }
import ./helpers/reading { effort, figures }
import ./helpers/steps { enter }

with test_tabs

// The tension below the edge, and above it.
fn sides(tab: BrowserTab) -> List<Text> { tab.texts(css(".edge-tensions dd")) }

test "an edge adds to every force, and leaves the advantage and the gear alone" {
  tab = open_tab("/")
  expect sides(tab).is_empty() and tab.is_visible("These percentages are rough.")
  tab.type("Edge", "padded")
  expect sides(tab) == ["1,677 N", "2,396 N"]
  expect tab.texts(css(".figure .amount"))[..7]
    == ["4.80:1", "499 N", "167 N", "7", "63 m", "3", "2,396 N"]
  expect tab.texts(css(".advice h2")) == ["Recommended: 3:1 on 2:1"]
  expect tab.texts(css(".how-to"))[0].ends_with("The tensions here are those above the edge.")

  tab.type("Edge", "roller")
  expect (sides(tab), effort(tab)) == (["1,677 N", "1,864 N"], "388 N")

  tab.type("Edge", "rock")
  expect (sides(tab), effort(tab)) == (["1,677 N", "3,354 N"], "698 N")
  expect tab.texts(css(".figure .amount"))[7] == "3,354 N"
  expect tab.texts(css(".advice h2, .verdict")) == ["Recommended: 3:1 on 3:1", "Too heavy"]
}

test "zero friction takes away the edge's loss" {
  tab = open_tab("/")
  tab.type("Edge", "rock")
  tab.click("Zero friction")
  expect sides(tab) == ["1,136 N", "1,136 N"] and figures(tab)[..2] == ["6:1", "190 N"]
}

test "the heaviest load is doubled over bare rock" {
  tab = open_tab("/")
  enter(tab, "Load", "600")
  enter(tab, "Slope", "59")
  tab.type("Ground", "scree")
  tab.type("Edge", "rock")
  expect (sides(tab), effort(tab)) == (["6,865 N", "13,730 N"], "2,857 N")
  expect tab.texts(css(".advice p"))[0].ends_with("needs 10 haulers.")
}

test "the slope's picture has the edge" {
  tab = open_tab("/")
  expect tab.count(css("[role=img] .edge")) == 0
  (edge, label) = each(("roller", "Edge roller"), ("padded", "Padded edge"), ("rock", "Bare rock"))
  tab.type("Edge", edge)
  expect tab.attribute(css("[role=img] .edge"), "class") == "edge edge-{edge}"
  expect tab.attribute(css("[role=img]:has(.edge)"), "aria-label")
    == "A stretcher of 180 kg on a slope of 40°. {label} at the top"
}
