// A finger changes only what it was meant to.
import test_tabs { BoundingBox, BrowserTab, css, open_blank_tab, wait }
import ./helpers { advice_shown, lengths, totals }

with test_tabs

fn open_phone() -> BrowserTab {
  tab = open_blank_tab()
  tab.add_touch_screen()
  tab.resize(390, 800)
  tab.visit("/")
  tab
}

fn scrolled(tab: BrowserTab) -> F64 { -tab.bounding_box(css(".page")).y }

// Scrolls a control toward the middle of the screen, clear of the pocket summary.
fn bring_up(tab: BrowserTab, control: Str) -> BoundingBox {
  tab.scroll_by(css(".pocket"), 0.0, tab.bounding_box(control).y - 400.0)
  tab.bounding_box(control)
}

// Taps a point of the screen, whatever is there.
fn tap_at(tab: BrowserTab, x: F64, y: F64) {
  tab.finger_down(css(".page"), x, y + scrolled(tab))
  tab.finger_up()
}

test "a scroll that starts on the Load slider leaves the load alone" {
  tab = open_phone()
  x = bring_up(tab, "Load slider").width / 10.0
  tab.finger_down("Load slider", x, 10.0)
  start = scrolled(tab)
  tab.finger_move("Load slider", x, -240.0)
  tab.finger_up()
  expect scrolled(tab) > start + 200.0
  expect (tab.value("Load"), tab.value("Load slider")) == ("180", "180")
  tab.reload()
  expect (tab.value("Load"), advice_shown(tab)[0]) == ("180", "Recommended: 2:1 on 2:1")
}

test "a double tap near the top of a split button leaves the working space alone" {
  tab = open_phone()
  button = bring_up(tab, "Split into 4 pieces")
  for _ in 0..2 {
    tap_at(tab, button.x + button.width / 2.0, button.y + 6.0)
    wait(120ms)
  }

  expect (tab.value("Working space"), totals(tab)[1], totals(tab)[2]) == ("8", "4", "48 m")
  expect lengths(tab) == ["5", "5", "5", "5"]
}
