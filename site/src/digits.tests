// A number can be typed in Devanagari digits, alone or mixed with 0 to 9.
import test_tabs { css, open_tab }
import ./helpers { effort, enter }

with test_tabs

test "a load in Devanagari digits counts, and is then shown in 0 to 9" {
  tab = open_tab("/")
  enter(tab, "Load", each("१२०", "1२0"))
  expect (tab.value("Load"), effort(tab)) == ("120", "233 N")

  // It's respelled even if it's the number that was there already.
  enter(tab, "Load", "१२०")
  expect tab.value("Load") == "120" and tab.count(css(".dial [role=alert]")) == 0
}

test "Devanagari digits don't let in a number that would be refused" {
  tab = open_tab("/")
  for text in ["९", "६०१", "120.5", "१२०.५", "-१२०", "१२ ०", "१२०।"] {
    enter(tab, "Load", text)
    expect tab.texts(css(".dial [role=alert]"))
      == ["Enter a whole number from 10 to 600. It's still 180."]
    expect (tab.value("Load"), effort(tab)) == ("180", "349 N")
  }
}
