// A number can be finished by clicking something else, and then both have to count.
import test_tabs { css, open_tab }
import ./helpers { effort }

with test_tabs

test "a click isn't lost when the number that it finishes moves the page" {
  tab = open_tab("/")
  tab.resize(1300, 900)

  // Asking for the layout also moves this test to a real browser, where a click can miss.
  top = tab.bounding_box("Stack none").y
  tab.type("Pulley A", "50")
  tab.click("Stack none")
  expect tab.bounding_box("Stack none").y > top
  expect (tab.value("Pulley A"), tab.texts(css("#rig h2")), effort(tab))
    == ("50", ["3:1 Z-rig"], "872 N")
}
