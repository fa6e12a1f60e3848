import test_tabs { BrowserTab, css }

// Types into a number's field, and finishes the entry.
pub fn enter(tab: BrowserTab, label: Str, text: Str) {
  tab.type(label, text)
  tab.press("enter")
}

// The real advantage, the effort, each hauler's effort, the resets, the rope and the pulleys.
pub fn figures(tab: BrowserTab) -> List<Text> { tab.texts(css(".figure .amount"))[..6] }

// The drawing fades a label out while its strand is too short for it, and all of them in a reset.
pub fn legible_labels(tab: BrowserTab) -> List<Text> {
  tab.texts(css("svg:not(.resetting) .tension:not(.squeezed) text"))
}

pub fn effort(tab: BrowserTab) -> Text { figures(tab)[1] }
