import test_tabs { BrowserTab, css }

// Types into a number's field, and finishes the entry.
pub fn enter(tab: BrowserTab, label: Str, text: Str) {
  tab.type(label, text)
  tab.press("enter")
}

// The real advantage, the effort, each hauler's effort, the resets, the rope and the pulleys.
pub fn figures(tab: BrowserTab) -> List<Text> { tab.texts(css(".figure .amount"))[..6] }

// The drawing fades its labels out in a reset.
pub fn legible_labels(tab: BrowserTab) -> List<Text> {
  tab.texts(css("svg:not(.resetting) .tension text"))
}

pub fn effort(tab: BrowserTab) -> Text { figures(tab)[1] }
