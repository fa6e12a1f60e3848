import test_tabs { BrowserTab, css, open_tab }

// Types into a number's field, and finishes the entry.
pub fn enter(tab: BrowserTab, label: Str, text: Str) {
  tab.type(label, text)
  tab.press("enter")
}

// The real advantage, the effort, each hauler's effort, the resets, the rope and the pulleys.
pub fn figures(tab: BrowserTab) -> List<Text> { tab.texts(css(".figure .amount"))[..6] }

// The drawing fades its labels out in a reset.
pub fn legible_labels(tab: BrowserTab) -> List<Text> {
  tab.texts(css("svg:not(.resetting) .tension text"))
}

pub fn effort(tab: BrowserTab) -> Text { figures(tab)[1] }

pub fn advice_shown(tab: BrowserTab) -> List<Text> { tab.texts(css(".advice h2, .advice p")) }

// The part of the copied link that follows the site's name.
pub fn copied_address(tab: BrowserTab) -> Text {
  tab.click("Copy link")
  (_, query) = (tab.copied() else panic("nothing was copied")).cut_text("/?")
  "/?{query else panic("the link has no query")}"
}

// The heading over the inputs, which says which pitch they're for.
pub fn selected(tab: BrowserTab) -> Text { tab.texts(css("#haul h2"))[0] }

// The length of each pitch. Reading them leaves the top one selected.
pub fn lengths(tab: BrowserTab) -> List<Text> {
  var found = List<Text>()
  for number in 1..=tab.count(css("[role=tab]")) {
    tab.click("Pitch {number}")
    found.push(tab.value("Haul length"))
  }

  if found.is_empty() { [tab.value("Haul length")] } else { found }
}

// Adds a pitch of each of these lengths above the selected one.
pub fn add_pitches(tab: BrowserTab, meters: [Int]) {
  for length in meters {
    tab.click("Add a pitch")
    enter(tab, "Haul length", "{length}")
  }
}

// One pitch of 100 m with a padded edge, and 50 m of rope.
pub fn open_long_pitch() -> BrowserTab {
  tab = open_tab("/")
  enter(tab, "Haul length", "100")
  tab.type("Edge", "padded")
  enter(tab, "Rope carried", "50")
  tab
}

// The example's pitch, then a short and steep one, and then a long and gentle one.
pub fn open_three_pitches() -> BrowserTab {
  tab = open_tab("/")
  for (length, ground, slope, space, edge) in [
    ("12", "scree", "70", "4", "padded"), ("45", "snow", "20", "10", "clear"),
  ] {
    tab.click("Add a pitch")
    enter(tab, "Haul length", length)
    tab.type("Ground", ground)
    enter(tab, "Slope", slope)
    enter(tab, "Working space", space)
    tab.type("Edge", edge)
  }

  tab.click("Redirect to pull downhill")
  tab
}

// The cells that a row has at every width.
pub fn pitch_rows(tab: BrowserTab) -> List<Text> {
  tab.texts(css("#route tbody td:not(.chosen)")).chunks(9).map(cells => cells.join(" | "))
}

pub fn recommended(tab: BrowserTab) -> List<Text> { tab.texts(css("#route td:nth-child(6)")) }

// The route's length, resets, rope, pulleys and hardest pitch.
pub fn totals(tab: BrowserTab) -> List<Text> { tab.texts(css(".totals dd")) }

pub fn route_advice(tab: BrowserTab) -> List<Text> {
  tab.texts(css(".route-advice h3, .route-advice p"))
}

// The letters of the pulleys that are marked as spare.
pub fn spares(tab: BrowserTab) -> List<Text> {
  tab.texts(css(".pulley label > span:first-child"))
    .filter(name => name.ends_with(" spare"))
    .map(name => name.replace("Pulley ", "").replace(" spare", ""))
}
