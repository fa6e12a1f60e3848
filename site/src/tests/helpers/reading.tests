// Reads back what the page shows.
import test_tabs { BrowserTab, css }

// The real advantage, the effort, each hauler's effort, the resets, the rope and the pulleys.
pub fn figures(tab: BrowserTab) -> List<Text> { tab.texts(css(".figure .amount"))[..6] }

// The drawing fades its labels out in a reset.
pub fn legible_labels(tab: BrowserTab) -> List<Text> {
  tab.texts(css("svg:not(.resetting) .tension text"))
}

pub fn effort(tab: BrowserTab) -> Text { figures(tab)[1] }

pub fn advice_shown(tab: BrowserTab) -> List<Text> { tab.texts(css(".advice h2, .advice p")) }

// The heading over the inputs, which says which pitch they're for.
pub fn selected(tab: BrowserTab) -> Text { tab.texts(css("#haul h2"))[0] }

// The length of each pitch. Reading them leaves the top one selected.
pub fn lengths(tab: BrowserTab) -> List<Text> {
  var found = List<Text>()
  for number in 1..=tab.count(css("[role=tab]")) {
    tab.click("Pitch {number}")
    found.push(tab.value("Haul length"))
  }

  if found.is_empty() { [tab.value("Haul length")] } else { found }
}

// The cells that a row has at every width.
pub fn pitch_rows(tab: BrowserTab) -> List<Text> {
  tab.texts(css("#route tbody td:not(.chosen)")).chunks(9).map(cells => cells.join(" | "))
}

pub fn recommended(tab: BrowserTab) -> List<Text> { tab.texts(css("#route td:nth-child(6)")) }

// The route's length, resets, rope, pulleys and hardest pitch.
pub fn totals(tab: BrowserTab) -> List<Text> { tab.texts(css(".totals dd")) }

pub fn route_advice(tab: BrowserTab) -> List<Text> {
  tab.texts(css(".route-advice h3, .route-advice p"))
}

// The letters of the pulleys that are marked as spare.
pub fn spares(tab: BrowserTab) -> List<Text> {
  tab.texts(css(".pulley label > span:first-child"))
    .filter(name => name.ends_with(" spare"))
    .map(name => name.replace("Pulley ", "").replace(" spare", ""))
}
