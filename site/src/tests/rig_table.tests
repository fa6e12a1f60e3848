import test_tabs { BrowserTab, css, open_tab }
import ./helpers/reading { figures, number_in }
import ./helpers/steps { enter }

with test_tabs

fn row(tab: BrowserTab, index: Int) -> Text {
  tab.texts(css("tbody td"))[index * 8..index * 8 + 8].join(" | ")
}

fn column(tab: BrowserTab, number: Int) -> List<Text> {
  tab.texts(css("tbody td:nth-child({number})"))
}

test "the table has each rig's figures, from the simplest" {
  tab = open_tab("/")
  expect row(tab, 0) == "1:1 Direct pull | 1:1 | 1:1 | 1,677 N | 0 | 31 m | 0 | Too heavy"
  expect row(tab, 2) == "3:1 Z-rig | 3:1 | 2.66:1 | 630 N | 2 | 47 m | 2 | Too heavy"
  expect row(tab, 3) == "2:1 on 2:1 | 4:1 | 3.51:1 | 478 N | 2 | 63 m | 4 | Recommended"
  expect row(tab, 4) == "4:1 Tackle | 4:1 | 3.27:1 | 512 N | 3 | 63 m | 2 | Works"

  // The gain is 3.7054 × 1.9375.
  expect row(tab, 20) == "5:1 on 5:1 | 25:1 | 7.17:1 | 234 N | 8 | 95 m | 12 | 3 pulleys short"

  // 1,677 N is off the scale, and 883 N is 1.47 times the team's pull.
  expect tab.attribute(css("tbody tr:has([aria-label='Show the 2:1 C-rig']) .fill"), "style")
    == "width: 73%;"
  expect tab.count(css(".fill.over")) == 3
}

test "with zero friction, every rig shows its exact whole-number advantage" {
  tab = open_tab("/")
  tab.click("Redirect to pull downhill")
  tab.click("Zero friction")
  promised = [1, 2, 3, 4, 4, 6, 6, 5, 8, 9, 8, 10, 12, 12, 10, 15, 16, 15, 20, 20, 25]
  expect column(tab, 3) == promised.map(number => "{number}:1")
  expect column(tab, 2) == column(tab, 3)
}

fn efforts(tab: BrowserTab) -> List<Int> { column(tab, 4).map(text => number_in(text, " N")) }

test "no effort in the table falls as the pulleys get worse" {
  tab = open_tab("/")
  var earlier = efforts(tab)
  for (letter, efficiency) in [("C", 79), ("A", 60), ("D", 30), ("E", 10), ("B", 10)] {
    enter(tab, "Pulley {letter}", "{efficiency}")
    later = efforts(tab)
    expect later != earlier and later.size == 21
    for i, effort in later { expect effort >= earlier[i] }

    earlier = later
  }
}

test "the table sorts by effort, and a rig's name shows that rig" {
  tab = open_tab("/")
  tab.click(css("th button", text: "Effort"))
  expect efforts(tab) == efforts(tab).sorted()
  tab.click("Show the 5:1 Tackle")
  expect figures(tab)[0] == "3.70:1"
  expect tab.texts(css(".rig-name[aria-current=true]")) == ["5:1 Tackle"]
}

test "a row counts the redirect, and a pull that's just enough is enough" {
  tab = open_tab("/")
  tab.click("Redirect to pull downhill")
  enter(tab, "Haulers", "4")
  enter(tab, "Each can pull", "252")
  expect tab.is_visible("About 26 kg. Allow for the altitude.")

  // 1,677 N / (0.9 × 1.85) = 1,007.2 N, and the team has 1,008 N.
  expect row(tab, 1) == "2:1 C-rig | 2:1 | 1.66:1 | 1,008 N | 2 | 55 m | 2 | Recommended"
  expect tab.count(css(".fill.over")) == 1
}

test "real advantages are sorted as numbers, however many digits they have" {
  tab = open_tab("/")
  tab.click("Zero friction")
  tab.click(css("#rigs th button", text: "Real"))
  gains = tab.texts(css("#rigs td:nth-child(3)")).filter_map(it => it.replace(":1", "").to_int())
  expect gains == [1, 2, 3, 4, 4, 5, 6, 6, 8, 8, 9, 10, 10, 12, 12, 15, 15, 16, 20, 20, 25]
}
