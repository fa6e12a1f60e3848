// Compares the summary with the plain model. A route here is a plan for each pitch.
import test_tabs { BrowserTab, css }
import ./comparing { shortening, verdict }
import ./model { ModelRig }
import ./reading { pitch_rows, route_advice, selected, spares, totals }
import ../../rules/forces { forces }
import ../../rules/plan { Plan }

// This comes from rules/, and comparing.tests compares such efforts with the model's.
pub fn calculated_effort(rig: ModelRig, plan: Plan) -> Int { forces(rig.as_rig(), plan).effort() }

pub fn works(rig: ModelRig, plan: Plan, haulers: Int) -> Bool {
  rig.can_be_built(plan) and calculated_effort(rig, plan) <= haulers * plan.pull_each
}

fn simplest_for(plans: [Plan], haulers: Int) -> ModelRig? {
  model.rigs.first_where(rig => plans.all(plan => works(rig, plan, haulers)))
}

// The usual rig, if the team can build it and pull it on all of these.
fn usual_for(plans: [Plan]) -> ModelRig? {
  rig = try model.usual(plans[0])
  if plans.all(plan => works(rig, plan, plan.haulers)) { rig } else { none }
}

pub fn expect_summary_to_show(tab: BrowserTab, plans: [Plan], index: Int) {
  expect_offer(tab, plans[index], plans.size)
  expect spares(tab) == unused_pulleys(plans)
  if plans.size == 1 {
    expect selected(tab) == "The haul" and tab.count(css("#route")) == 0
    return
  }

  expect selected(tab) == "Pitch {index + 1} of {plans.size}"
  expect tab.texts(css("#route [aria-current=true]")) == ["Pitch {index + 1}"]
  expect pitch_rows(tab) == List.filled_by(plans.size, i => "Pitch {i + 1} | {row(plans[i])}")
  expect route_advice(tab) == advice(plans)

  rig = model.chosen(plans[0])
  efforts = plans.map(plan => calculated_effort(rig, plan))
  expect totals(tab) == [
    "{plans.sum(plan => Int(plan.haul_length)).with_commas()} m",
    plans.sum(plan => rig.resets_on(plan)).with_commas(),
    "{most(plans.map(plan => rig.rope_on(plan)))} m",
    "{most(plans.map(plan => rig.pulleys_on(plan)))}",
    "Pitch {(efforts.find(most(efforts)) else panic("no pitch")) + 1}",
  ]
}

fn unused_pulleys(plans: [Plan]) -> List<Text> {
  var letters = List<Text>()
  for place, pulley in plans[0].bag.pulleys {
    if not plans.any(plan => place < model.chosen(plan).pulleys_on(plan)) {
      letters.push(pulley.letter())
    }
  }

  letters
}

fn most(numbers: [Int]) -> Int { numbers.sorted()[numbers.size - 1] }

fn row(plan: Plan) -> Text {
  rig = model.chosen(plan)
  effort = calculated_effort(rig, plan)
  on_paper = if plan.is_frictionless { ", on paper" } else { "" }
  advised = usual_for([plan]) else simplest_for([plan], plan.haulers)
  [
    "{plan.haul_length} m",
    "{plan.slope}°",
    Text(plan.ground.label),
    Text(plan.edge.label),
    advised.map(best => "{best.title}{on_paper}") else "No rig will do",
    "{effort.with_commas()} N",
    "{rig.resets_on(plan)}",
    verdict(rig, effort, plan) + (shortening(rig, plan).map(words => " {words}") else ""),
  ].join(" | ")
}

fn advice(plans: [Plan]) -> List<Text> {
  is_ideal = plans[0].is_frictionless
  warning = if is_ideal { "Friction is off, so don't plan a real haul by this. " } else { "" }
  usual = usual_for(plans)
  if (usual else simplest_for(plans, plans[0].haulers)) is some(rig) {
    reason = if usual is none { "It's the simplest rig that" } else { "It's your usual rig. It" }
    return [
      "For the whole route{if is_ideal { ", on paper only" } else { "" }}: {rig.title}",
      "{warning}{reason} works on every pitch.",
    ]
  }

  heading = "No one rig does every pitch{if is_ideal { ", even on paper" } else { "" }}"
  if not model.rigs.any(rig => plans.all(plan => rig.can_be_built(plan))) {
    return [heading, "{warning}No rig has the gear for every pitch."]
  }

  // The team calls in one more hauler at a time.
  var haulers: Int = plans[0].haulers
  loop {
    haulers += 1
    if simplest_for(plans, haulers) is some(rig) {
      return [heading, "{warning}The {rig.title} would with {haulers} haulers."]
    }
  }
}

fn expect_offer(tab: BrowserTab, plan: Plan, pitches: Int) {
  var helpful = List<Text>()
  if simplest_for([plan], plan.haulers) is none {
    for count in 2..=8 {
      pieces = model.pieces(plan, count, pitches) else continue
      if pieces.all(piece => simplest_for([piece], plan.haulers) is not none) {
        helpful.push("Split it into {count}")
      }
    }
  }

  helpful.truncate(1)
  expect tab.texts(css(".split-offer button")) == helpful
}
