// Reads back what the page shows.
import test_tabs { BrowserTab, css }
import ./model { ModelRig }
import ../../rules/plan { Plan }

// The real advantage, the effort, each hauler's effort, the resets, the rope and the pulleys.
pub fn figures(tab: BrowserTab) -> List<Text> { tab.texts(css(".figure .amount"))[..6] }

// The drawing fades its labels out in a reset.
pub fn legible_labels(tab: BrowserTab) -> List<Text> {
  tab.texts(css("svg:not(.resetting) .tension text"))
}

pub fn effort(tab: BrowserTab) -> Text { figures(tab)[1] }

pub fn advice_shown(tab: BrowserTab) -> List<Text> { tab.texts(css(".advice h2, .advice p")) }

// The heading over the inputs, which says which pitch they're for.
pub fn selected(tab: BrowserTab) -> Text { tab.texts(css("#haul h2"))[0] }

// The length of each pitch. Reading them leaves the top one selected.
pub fn lengths(tab: BrowserTab) -> List<Text> {
  var found = List<Text>()
  for number in 1..=tab.count(css("[role=tab]")) {
    tab.click("Pitch {number}")
    found.push(tab.value("Haul length"))
  }

  if found.is_empty() { [tab.value("Haul length")] } else { found }
}

// Each row of the summary, with the cells that it has at every width.
pub fn pitch_rows(tab: BrowserTab) -> List<Text> {
  List.filled_by(tab.count(css("#route tbody tr")), index => {
    tab.texts(css("#route tr:nth-child({index + 1}) td:not(.column-chosen)")).join(" | ")
  })
}

// One column of the summary, by its name in views/pitch_table.stet.
pub fn pitch_column(tab: BrowserTab, name: Str) -> List<Text> {
  tab.texts(css("#route td.column-{name}"))
}

pub fn recommended(tab: BrowserTab) -> List<Text> { pitch_column(tab, "recommended") }

// The route's length, resets, rope, pulleys and hardest pitch.
pub fn totals(tab: BrowserTab) -> List<Text> { tab.texts(css(".totals dd")) }

pub fn route_advice(tab: BrowserTab) -> List<Text> {
  tab.texts(css(".route-advice h3, .route-advice p"))
}

// In the bag's order and with their badges, as in "Pulley E spare".
pub fn pulley_names(tab: BrowserTab) -> List<Text> {
  tab.texts(css(".pulley label > span:first-child"))
}

// The letters of the pulleys that are marked as spare.
pub fn spares(tab: BrowserTab) -> List<Text> {
  pulley_names(tab).filter_map(name => name.strip_suffix(" spare")?.replace("Pulley ", ""))
}

// The number in a text such as "1,677 N", which has to end with this unit.
pub fn number_in(text: Str, unit: Str) -> Int {
  text.strip_suffix(unit)?.replace(",", "").to_int() else panic("{text} isn't a number of{unit}")
}

// The haulers that the banner asks for, and the fewest that it or the line under it does. Advice
// that gives no number asks for no more than the team has.
pub fn haulers_asked_for(tab: BrowserTab, plan: Plan) -> (Int, Int) {
  in_banner = haulers_in(tab.texts(css(".advice p"))[0]) else plan.haulers
  line = tab.texts(css(".other-order p")).first() else return (in_banner, in_banner)
  (in_banner, haulers_in(line) else plan.haulers)
}

fn haulers_in(sentence: Str) -> Int? {
  sentence.strip_suffix(" haulers.")?.cut_last(' ').1?.to_int()
}

pub data Row { rig: ModelRig, cells: List<Text>, effort: Int }

// The rows of the table of rigs, from the simplest, however it's sorted on the page.
pub fn rows(tab: BrowserTab) -> List<Row> {
  cells = tab.texts(css("#rigs tbody td"))
  expect cells.size == 21 * 8
  model.rigs.map(rig => {
    start = cells.find(rig.title) else panic("the table has no {rig.title}")
    Row { rig, cells: cells[start..start + 8], effort: number_in(cells[start + 3], " N") }
  })
}
