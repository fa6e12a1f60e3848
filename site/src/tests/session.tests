// Generated changes, made with the page's own controls. A figure that lagged behind one, or a
// change that went to the wrong place, would break the rules with every calculation right.
import test_tabs { BrowserTab, css, open_tab }
import ./helpers/comparing { expect_page_to_show, rig_to_recommend }
import ./helpers/comparing_route { expect_summary_to_show }
import ./helpers/model
import ./helpers/opening { open_plan, open_plans }
import ./helpers/reading { rows }
import ./helpers/steps { enter }
import ../rules/bag { Bag, Pulley }
import ../rules/order { best_order }
import ../rules/plan {
  Degrees, Edge, Ground, HaulLength, HaulerPull, Haulers, Kilograms, Plan, RopeLength, WorkingSpace,
}
import ../rules/rig { Rig }
import ../rules/tension { Efficiency }

with test_tabs

// `pick` is counted round the pulleys in the bag.
type Step =
  | load(Kilograms)
  | slope(Degrees)
  | ground(Ground)
  | edge(Edge)
  | haul_length(HaulLength)
  | working_space(WorkingSpace)
  | haulers(Haulers)
  | pull_each(HaulerPull)
  | rope(RopeLength)
  | usual_rig(Rig?)
  | flip_redirect
  | flip_friction
  | slide_pulley(pick: u8, efficiency: Efficiency)
  | remove_pulley(pick: u8)
  | add_carabiner
  | use_best_order
  | choose(Rig)
  | follow_advice
  | sort_by_effort

type Steps = List<Step> where it.size <= 5

// Takes the step on the page, and makes the change that it should to a copy of the plan.
fn take_step(step: Step, tab: BrowserTab, edit plan: Plan) {
  var pulleys = copy plan.bag.pulleys
  match step {
    :load(number) => plan.load = entered(tab, "Load", number)
    :slope(number) => plan.slope = entered(tab, "Slope", number)
    :haul_length(number) => plan.haul_length = entered(tab, "Haul length", number)
    :working_space(number) => plan.working_space = entered(tab, "Working space", number)
    :haulers(number) => plan.haulers = entered(tab, "Haulers", number)
    :pull_each(number) => plan.pull_each = entered(tab, "Each can pull", number)
    :rope(number) => plan.rope = entered(tab, "Rope carried", number)
    :ground(ground) => {
      tab.type("Ground", ground.name)
      plan.ground = ground
    }
    :edge(edge) => {
      tab.type("Edge", edge.name)
      plan.edge = edge
    }
    :usual_rig(rig) => {
      plan.usual_rig = rig
      tab.type("Usual rig", model.usual(plan)?.title else "None")
    }
    :flip_redirect => {
      tab.click("Redirect to pull downhill")
      plan.is_redirected = not plan.is_redirected
    }
    :flip_friction => {
      tab.click("Zero friction")
      plan.is_frictionless = not plan.is_frictionless
    }
    :slide_pulley(pick, efficiency) => if not pulleys.is_empty() {
      edit pulley = pulleys[Int(pick) % pulleys.size]
      tab.type("Pulley {pulley.letter()} slider", "{efficiency}")
      pulley.efficiency = efficiency
    }
    :remove_pulley(pick) => if not pulleys.is_empty() {
      tab.click("Remove pulley {pulleys.remove(Int(pick) % pulleys.size).letter()}")
    }
    :add_carabiner => if pulleys.size < 9 {
      tab.click("Add a carabiner")
      var tag = 0
      while pulleys.any(pulley => pulley.tag == tag) { tag += 1 }

      pulleys.push(Pulley { tag, efficiency: 50 })
    }
    :use_best_order => {
      pulleys = best_order(plan.rig, plan).pulleys
      if pulleys != plan.bag.pulleys { tab.click("Use the best order") }
    }
    :choose(rig) => {
      plan.rig = rig
      tab.click("Show the {model.chosen(plan).title}")
    }
    :follow_advice => if rig_to_recommend(rows(tab), plan) is some(best) {
      if best != model.chosen(plan) { tab.click("Show this rig") }
      plan.rig = best.as_rig()
    }
    :sort_by_effort => tab.click(css("#rigs th button", text: "Effort"))
  }

  plan.bag = Bag { pulleys }
}

fn entered(tab: BrowserTab, label: Str, number: Int) -> Int {
  enter(tab, label, "{number}")
  number
}

test "the whole page keeps up with any run of changes" (steps: Steps) {
  var plan = Plan {}
  tab = open_plan(plan)
  for step in steps {
    take_step(step, tab, edit plan)
    expect_page_to_show(tab, plan)
  }
}

type Pieces = Int where 2 <= it <= 8

// `pick` is counted round the pitches.
type RouteStep =
  | change(Step)
  | select(pick: u8)
  | add
  | move_up
  | move_down
  | remove
  | split(Pieces)

type RouteSteps = List<RouteStep> where it.size <= 5

// Presses a control that should be there to press just if it's allowed, and says whether it was.
fn press_if(is_allowed: Bool, tab: BrowserTab, control: Str) -> Bool {
  expect (tab.is_visible(control) and tab.is_enabled(control)) == is_allowed
  if is_allowed { tab.click(control) }
  is_allowed
}

test "the summary keeps up with any run of changes to a route" (steps: RouteSteps) {
  var plans: List<Plan> = [Plan {}, Plan { haul_length: 7, slope: 70, edge: :padded }]
  var at = 0
  tab = open_plans(plans)
  for step in steps {
    plan = copy plans[at]
    match step {
      :change(change) => {
        take_step(change, tab, edit plans[at])
        plans = plans.map(other => model.sharing(other, plans[at]))
      }
      :select(pick) => {
        at = Int(pick) % plans.size
        _ = press_if(plans.size > 1, tab, "Select pitch {at + 1}")
      }
      :add => if press_if(plans.size < 8, tab, "Add a pitch") {
        at += 1
        plans.insert(at, plan)
      }
      :move_up => if press_if(at + 1 < plans.size, tab, "Move up") {
        plans.swap(at, at + 1)
        at += 1
      }
      :move_down => if press_if(at > 0, tab, "Move down") {
        plans.swap(at, at - 1)
        at -= 1
      }
      :remove => if press_if(plans.size > 1, tab, "Remove this pitch") {
        plans.remove(at)
        if at > 0 { at -= 1 }
      }
      :split(count) => {
        pieces = model.pieces(plan, count, plans.size)
        _ = press_if(pieces is not none, tab, "Split into {count} pieces")
        plans = plans[..at] + (pieces else [plan]) + plans[at + 1..]
      }
    }

    expect_summary_to_show(tab, plans, at)
  }

  expect_page_to_show(tab, plans[at], pitch: if plans.size > 1 { at + 1 } else { none })
}

test "no run of clicks and keys breaks the page" {
  set_time_limit(2m)
  open_tab("/").run_random_steps(80)
}
