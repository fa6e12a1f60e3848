import test_tabs { BrowserTab, open_tab }
import ./helpers { effort, enter }

with test_tabs

// The part of the copied link that follows the site's name.
fn copied_address(tab: BrowserTab) -> Text {
  tab.click("Copy link")
  (_, query) = (tab.copied() else panic("nothing was copied")).cut_text("/?")
  "/?{query else panic("the link has no query")}"
}

test "a link opens the same plan on another phone, where it can then be changed" {
  tab = open_tab("/")
  enter(tab, "Load", "90")
  enter(tab, "Pulley A", "50")
  phone = open_tab(copied_address(tab), browser: "phone")
  expect effort(phone) == "222 N" and phone.address() == "/"
  enter(phone, "Load", "180")
  phone.reload()
  expect effort(phone) == "442 N"
}

test "the plan that a link replaced can be brought back" {
  tab = open_tab("/")
  address = copied_address(tab)
  enter(tab, "Load", "90")
  tab.visit(address)
  expect effort(tab) == "349 N"
  tab.click("Undo")
  expect effort(tab) == "175 N"
}

test "a link that's been cut short changes nothing" {
  tab = open_tab("/")
  address = copied_address(tab)
  enter(tab, "Load", "90")
  tab.visit(address.first_bytes(60))
  expect tab.is_visible("That link is damaged, so the plan hasn't changed.")
  expect effort(tab) == "175 N"
}

test "starting over can be undone" {
  tab = open_tab("/")
  enter(tab, "Load", "90")
  tab.click("Start over")
  expect effort(tab) == "349 N" and tab.is_disabled("Start over")
  tab.click("Undo")
  expect effort(tab) == "175 N"
}
