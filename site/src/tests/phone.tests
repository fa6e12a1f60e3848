// The page fits a phone, upright or on its side.
import test_tabs { BrowserTab, css, open_tab }
import ./helpers/opening { open_three_pitches }
import ./helpers/steps { enter }

with test_tabs

test "a phone keeps the effort in sight while the haul is changed" {
  tab = open_tab("/")
  tab.resize(390, 800)
  expect tab.texts(css(".pocket > *")) == ["2:1 on 3:1 gives 4.80:1", "349 N · Works"]
  enter(tab, "Haulers", "1")
  expect tab.texts(css(".pocket b")) == ["349 N · Too heavy"]
  expect not tab.overflows_horizontally(css("html"))
}

fn expect_verdicts_in_sight(tab: BrowserTab) {
  expect not tab.overflows_horizontally(css("html, :has(> table)"))
  for (table, rows) in [("#route", 3), ("#rigs", 21)] {
    panel = tab.bounding_box(css(table))
    verdicts = tab.bounding_boxes(css("{table} td:last-child :is(.status, .badge)"))
    expect verdicts.size == rows
    for box in verdicts {
      expect box.width > 0.0 and panel.x <= box.x and box.x + box.width <= panel.x + panel.width
    }
  }
}

test "both tables' verdicts show without scrolling sideways, however long they are" {
  set_time_limit(2m)
  tab = open_three_pitches()
  is_short_of_everything = each(false, true)
  if is_short_of_everything {
    for (label, text) in [("Haul length", "200"), ("Rope carried", "10"), ("Load", "600")] {
      enter(tab, label, text)
    }

    tab.click("Show the 5:1 on 5:1")
    tab.click("Zero friction")
    enter(tab, "Haulers", "1")
    enter(tab, "Each can pull", "50")
    expect tab.texts(css("#route .status"))[2] == "Too heavy, 4 pulleys short, 203 m of rope short"
  }

  for width in [320, 360, 390, 430, 540, 568, 667, 740, 844, 896, 932, 1024, 1220] {
    tab.resize(width, 800)
    expect_verdicts_in_sight(tab)
  }
}
