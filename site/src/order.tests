// The advice shouldn't depend on the order in which the pulleys happened to be entered.
import test_tabs { css }
import ./helpers { effort }
import ./reading { open_plan }
import ./rules/bag { Bag }
import ./rules/plan { Plan }

with test_tabs

test "a team whose carabiner comes first is told that its pulleys would do" {
  tab = open_plan(Plan { haulers: 4, rope: 50, bag: Bag.of([50, 90, 90]) })
  expect tab.texts(css(".advice h2, .other-order p"))
    == ["No rig will do", "But with the pulleys in another order, the 3:1 Z-rig would work."]
  tab.click("Reorder and show it")

  // The gain is 1 + 0.9 + 0.81.
  expect tab.texts(css(".advice h2, #rig h2, .verdict, .other-order p"))
    == ["Recommended: 3:1 Z-rig", "3:1 Z-rig", "Works"]
  expect effort(tab) == "619 N"
}

test "a team is told if another order would let it use a simpler rig" {
  tab = open_plan(Plan { haulers: 4, bag: Bag.of([50, 90, 90]) })
  expect tab.texts(css(".advice h2, .other-order p")) == [
    "Recommended: 2:1 on 2:1",
    "But with the pulleys in another order, the simpler 3:1 Z-rig would work.",
  ]
}
