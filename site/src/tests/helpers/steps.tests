// What an instructor does on the page, where that takes more than one click or key.
import test_tabs { BrowserTab }

// Types into a number's field, and finishes the entry.
pub fn enter(tab: BrowserTab, label: Str, text: Str) {
  tab.type(label, text)
  tab.press("enter")
}

// Adds a pitch of each of these lengths above the selected one.
pub fn add_pitches(tab: BrowserTab, meters: [Int]) {
  for length in meters {
    tab.click("Add a pitch")
    enter(tab, "Haul length", "{length}")
  }
}

// The part of the copied link that follows the site's name.
pub fn copied_address(tab: BrowserTab) -> Text {
  tab.click("Copy link")
  (_, query) = (tab.copied() else panic("nothing was copied")).cut_text("/?")
  "/?{query else panic("the link has no query")}"
}
