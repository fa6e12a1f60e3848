// Compares all of the figures for one pitch with the plain model.
import test_tabs { BrowserTab, css }
import ./model { ModelRig }
import ./reading { Row, number_in, rows }
import ../../rules/plan { Plan }

fn is_cut_to_hundredths(text: Str, unit: Str, exact: F64) -> Bool {
  text.strip_suffix(unit)?.to_float() is some(shown) and exact - 0.010001 < shown <= exact + 1e-9
}

fn counted(number: Int, noun: Str) -> Text {
  if number == 1 { "1 {noun}" } else { "{number.with_commas()} {noun}s" }
}

pub fn verdict(rig: ModelRig, effort: Int, plan: Plan) -> Text {
  pulleys = rig.pulleys_on(plan) - plan.bag.pulleys.size
  meters = rig.rope_on(plan) - plan.rope
  var problems = List<Text>()
  if effort > plan.haulers * plan.pull_each { problems.push("Too heavy") }
  if pulleys > 0 { problems.push("{counted(pulleys, "pulley")} short") }
  if meters > 0 { problems.push("{meters} m of rope short") }
  if not problems.is_empty() { return problems.join(", ") }
  if plan.is_frictionless { "Works on paper" } else { "Works" }
}

// What's said of a rig that fits the rope, but not over the whole working space.
pub fn shortening(rig: ModelRig, plan: Plan) -> Text? {
  if rig.rope_on(plan) > plan.rope or rig.length_on(plan) == plan.working_space { return none }
  "rigged over {rig.length_on(plan)} m"
}

pub fn rig_to_recommend(table: [Row], plan: Plan) -> ModelRig? {
  working =
    table.filter(row => verdict(row.rig, row.effort, plan).starts_with("Works")).map(row => row.rig)
  if working.any(rig => rig == model.usual(plan)) { model.usual(plan) } else { working.first() }
}

// `pitch` is the selected pitch's number, if the route has several.
pub fn expect_page_to_show(tab: BrowserTab, plan: Plan, pitch: Int? = none) {
  load = number_in(tab.texts(css(".tension text"))[0], " N")
  sides = tab.texts(css(".edge-tensions dd")).map(text => number_in(text, " N"))
  below = sides.first() else load
  expect sides == if plan.edge == :clear { [] } else { [below, load] }
  expect load == model.above_edge(below, plan)

  // The sines have six places, which moves the heaviest load by less than 0.01 N.
  expect model.line_load(plan) - 0.01 <= F64(below) <= model.line_load(plan) + 1.01

  expect_paper_to_be_marked(tab, plan)
  table = rows(tab)
  expect_table(table, plan, load)
  expect_banner(tab, table, plan)
  chosen = table.first_where(row => row.rig == model.chosen(plan)) else panic("no such row")
  expect_figures(tab, chosen, plan, load, pitch)
  expect_drawing(tab, chosen, plan, load)
}

fn expect_table(table: [Row], plan: Plan, load: Int) {
  best = rig_to_recommend(table, plan)
  on_paper = if best == model.usual(plan) { "Usual, on paper" } else { "Simplest on paper" }
  badge = if plan.is_frictionless { on_paper } else { "Recommended" }
  for row in table {
    rig = row.rig
    expect row.cells[1] == "{rig.base * rig.top}:1"
    expect is_cut_to_hundredths(row.cells[2], ":1", rig.gain_on(plan).to_float())
    expect row.effort == rig.newtons_on(plan, load).last()
    expect row.cells[4..] == [
      "{rig.pulleys_on(plan)}",
      "{rig.rope_on(plan)} m{shortening(rig, plan).map(words => " {words}") else ""}",
      "{rig.resets_on(plan)}",
      if best == rig { badge } else { verdict(rig, row.effort, plan) },
    ]
  }
}

fn expect_banner(tab: BrowserTab, table: [Row], plan: Plan) {
  var lines = banner(table, plan)
  if table.first_where(row => row.rig == model.usual(plan)) is some(usual) {
    if rig_to_recommend(table, plan) == usual.rig {
      expect tab.count(css(".other-order")) == 0
    } else {
      lines.push(excuse(usual, plan))
    }
  }

  expect tab.texts(css(".advice h2, .advice p")) == lines
}

// Why the usual rig isn't recommended.
fn excuse(usual: Row, plan: Plan) -> Text {
  start = "Your usual rig, the {usual.rig.title}, is"
  problems = verdict(usual.rig, usual.effort, plan).replace(", ", " and ")
  if problems == "Too heavy" { return "{start} too heavy here." }
  gear = problems.strip_prefix("Too heavy and ") else return "{start} {problems} here."
  "{start} too heavy here. It's also {gear}."
}

// However it's worded, whatever tells the team that it can haul says so if it ignores friction.
fn expect_paper_to_be_marked(tab: BrowserTab, plan: Plan) {
  for text in tab.texts(css(".advice h2, .success, tbody .badge, .pocket:not(.short)")) {
    expect text.lower_ascii().contains("on paper") == plan.is_frictionless
  }
}

fn banner(table: [Row], plan: Plan) -> List<Text> {
  warning = "Friction is off, so don't plan a real haul by this."
  rig = rig_to_recommend(table, plan) else {
    if not plan.is_frictionless { return ["No rig will do", remedy(table, plan)] }
    return ["No rig will do, even on paper", "{warning} {remedy(table, plan)}"]
  }

  pulleys = counted(rig.pulleys_on(plan), "pulley")
  start = shortening(rig, plan).map(words => "It's {words}, and") else "It"
  needs = "{start} takes {pulleys}, {rig.rope_on(plan)} m of rope and {counted(rig.resets_on(plan), "reset")}."
  usual = if rig == model.usual(plan) { "It's your usual rig. " } else { "" }
  if plan.is_frictionless {
    return ["On paper only: {rig.title}", "{warning} {usual}{needs}"]
  }

  if usual != "" { return ["Recommended: {rig.title}", "{usual}{needs}"] }

  team = counted(plan.haulers, "hauler")
  ["Recommended: {rig.title}", "The simplest rig that {team} can pull with this gear. {needs}"]
}

fn remedy(table: [Row], plan: Plan) -> Text {
  easiest = table.filter(row => row.rig.can_be_built(plan)).min_by(row => row.effort)
  if easiest is some(row) {
    "The easiest that you have the gear for, the {row.rig.title}, needs {row.effort.ceil_div(plan.pull_each)} haulers."
  } else if plan.is_redirected and plan.bag.pulleys.is_empty() {
    "The redirect needs a pulley, and the bag is empty."
  } else {
    "Even a direct pull needs {model.rigs[0].rope_on(plan)} m of rope."
  }
}

// The figures and the pocket summary have to say just what the chosen rig's row does.
fn expect_figures(tab: BrowserTab, row: Row, plan: Plan, load: Int, pitch: Int?) {
  (rig, gain, effort) = (row.rig, row.cells[2], row.cells[3])
  amounts = tab.texts(css(".figure .amount"))
  expect amounts[..7] == [
    gain,
    effort,
    "{row.effort.ceil_div(plan.haulers).with_commas()} N",
    row.cells[6],
    "{rig.rope_on(plan)} m",
    row.cells[4],
    "{(load + (if plan.is_redirected { row.effort } else { 0 })).with_commas()} N",
  ]
  team_pull = plan.haulers * plan.pull_each
  delivered = model.rounded_up(rig.gain_on(plan).over * team_pull, rig.gain_on(plan).under)
  expect number_in(amounts[7], " N") == max(load, delivered)

  only = if rig.rope_on(plan) > plan.rope { "Only " } else { "" }
  so = shortening(rig, plan).map(words => ", so it's {words}") else ""
  expect tab.texts(css(".figure .hint"))[4] == "{only}{plan.rope} m carried{so}"

  var short = List<Text>()
  if row.effort > team_pull { short += ["Effort", "Each hauler"] }
  if rig.rope_on(plan) > plan.rope { short.push("Rope needed") }
  if rig.pulleys_on(plan) > plan.bag.pulleys.size { short.push("Pulleys needed") }
  expect tab.texts(css(".figure.short dt")) == short

  expect tab.texts(css(".playback span"))[0]
    .ends_with(" of {counted(rig.resets_on(plan), "reset")}")
  judged = verdict(rig, row.effort, plan)
  expect tab.texts(css("#rig h2, .verdict")) == [rig.title, judged]
  which = pitch.map(number => "Pitch {number} · ") else ""
  expect tab.texts(css(".pocket > *")) == ["{which}{rig.title} gives {gain}", "{effort} · {judged}"]
}

fn expect_drawing(tab: BrowserTab, row: Row, plan: Plan, load: Int) {
  labels = tab.texts(css(".tension text"))
  expect labels.map(label => number_in(label, " N")) == row.rig.newtons_on(plan, load)
  expect tab.texts(css(".tension.held text")) == [row.cells[3]]

  var wheels = List<Text>()
  for place in 0..row.rig.pulleys_on(plan) {
    letter = plan.bag.pulleys.get(place).map(it => "{Char("ABCDEFGHI"[it.tag])}") else "?"
    wheels.push("{letter} {model.efficiency_at(place, plan)}%")
  }

  drawn = tab.texts(css(".wheel text")).chunks(2).map(pair => pair.join(" "))
  expect drawn.sorted() == wheels.sorted()
}
