import test_tabs { BrowserTab, css, open_tab }
import ./helpers { enter }

with test_tabs

// The drawing fades a label out while its strand is too short for it, and all of them in a reset.
fn legible_labels(tab: BrowserTab) -> List<Text> {
  tab.texts(css("svg:not(.resetting) .tension:not(.squeezed) text"))
}

test "a sheet that's printed in a reset, or at the top, has every strand's tension" {
  tab = open_tab("/")
  enter(tab, "Haul length", "16")
  tab.type("Progress of the haul", each("2500", "17700"))
  expect not legible_labels(tab).has("314 N")
  tab.set_printing(true)
  expect legible_labels(tab) == ["1,677 N", "451 N", "564 N", "663 N", "0 N", "314 N", "349 N"]
}
