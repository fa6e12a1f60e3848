// The team's usual rig, with answers that were worked out by hand.
import test_tabs { css, open_tab }
import ./helpers { effort, open_three_pitches }
import ./model

with test_tabs

test "any rig can be the usual one, and the chosen rig stays as it was" {
  tab = open_tab("/")
  titles = model.rigs.map(rig => rig.title)
  expect tab.texts(css("[aria-label='Usual rig'] option")) == [Text("None")] + titles
  expect tab.value("Usual rig") == "None"
  for title in titles {
    tab.type("Usual rig", title)
    expect tab.value("Usual rig") == title and tab.is_enabled("Start over")
    expect (tab.texts(css("#rig h2")), effort(tab)) == (["2:1 on 3:1"], "349 N")
  }

  tab.type("Usual rig", "None")
  expect tab.is_disabled("Start over")
}

test "all pitches share the usual rig" {
  tab = open_three_pitches()
  tab.type("Usual rig", "4:1 Tackle")
  for control in ["Select pitch 1", "Add a pitch", "Split into 2 pieces", "Remove this pitch"] {
    tab.click(control)
    expect tab.value("Usual rig") == "4:1 Tackle"
  }
}
