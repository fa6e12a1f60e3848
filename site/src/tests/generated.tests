// The three rules, as the page shows them on generated plans.
import test_tabs { BrowserTab, css }
import ./helpers/comparing { expect_page_to_show }
import ./helpers/comparing_route { expect_summary_to_show }
import ./helpers/model
import ./helpers/opening { open_plan, open_plans }
import ./helpers/reading { figures, haulers_asked_for, number_in, rows }
import ./helpers/steps { enter }
import ../rules/bag { Bag }
import ../rules/plan { Edge, Plan }
import ../rules/rig { Rig }
import ../rules/tension { Efficiency }

with test_tabs

test "the page shows what the plain model works out" (plan: Plan) {
  expect_page_to_show(open_plan(plan), plan)
}

// A drawing's shape depends only on the rig and the redirect, so this draws every one that there
// is.
test "every rig is shown in full, with a redirect and without" {
  is_redirected = each(false, true)
  rig = model.rigs[each(0..21)].as_rig()
  bag = Bag.of([97, 89, 83, 79, 73, 71, 67, 61, 59])
  plan = Plan { rig, is_redirected, bag }
  expect_page_to_show(open_plan(plan), plan)
}

test "the page shows the hardest haul, with the least gear and with the most" {
  hardest = Plan {
    rig: Rig(:five, top: :five),
    load: 600,
    slope: 59,
    ground: :scree,
    haul_length: 200,
    is_redirected: true,
    edge: each(Edge.clear, :rock),
  }

  plan = each(
    Plan { ..hardest, working_space: 1, haulers: 1, pull_each: 50, rope: 10, bag: Bag.of([10]) },
    Plan {
      ..hardest,
      working_space: 50,
      haulers: 12,
      pull_each: 600,
      rope: 600,
      bag: Bag.of([100; 9]),
    },
  )
  expect_page_to_show(open_plan(plan), plan)
}

test "without friction, the page shows whole advantages everywhere" (plan: Plan, by_switch: Bool) {
  // An empty bag's stand-ins have friction, so a perfect bag holds at least one pulley.
  perfect = Bag.of(List.filled(max(1, plan.bag.pulleys.size), 100))
  tab = open_plan(Plan {
    ..plan,
    is_frictionless: false,
    bag: if by_switch { plan.bag } else { perfect },
  })

  if by_switch { tab.click("Zero friction") }

  for row in rows(tab) { expect row.cells[2] == "{row.rig.base * row.rig.top}:1" }

  rig = model.chosen(plan)
  promised = rig.base * rig.top
  expect figures(tab)[0] == "{promised}:1"
  expect tab.texts(css(".pocket span")) == ["{rig.title} gives {promised}:1"]
  expect tab.texts(css(".friction h2, .friction p"))
    == ["100% of the promised {promised}:1 survives", "No pulley takes any of it."]
  tab.click("× pull")
  expect tab.texts(css(".tension text"))
    == rig.strands_on(Plan { ..plan, is_frictionless: true })
      .map(share => "{share.to_float().to_fixed(2)}×")
}

type Margin = just_enough | a_meter_short | a_pulley_short

// Generated plans seldom have just enough of anything, so this fits the gear to the chosen rig, at
// its shortest or at its longest. The team is then given about the pull that this rig takes, so
// that the advice turns on the gear.
fn fitted(plan: Plan, efficiency: Efficiency, margin: Margin, is_shortest: Bool) -> Plan {
  rig = model.chosen(plan)
  pulleys = max(0, rig.pulleys_on(plan) - (if margin == :a_pulley_short { 1 } else { 0 }))

  // This leaves every rig's rope within what can be entered.
  var fit = Plan {
    ..plan,
    haul_length: max(7, plan.haul_length),
    working_space: min(39, plan.working_space),
  }

  meters = if is_shortest { 1 } else { fit.working_space }
  fit.rope = rig.rope_over(meters, fit) - (if margin == :a_meter_short { 1 } else { 0 })
  fit.bag = Bag.of(List.filled(pulleys, efficiency))

  load = model.above_edge(model.line_load(fit).ceil().to_int_clamped(0), fit)
  effort = (F64(load) / rig.gain_on(fit).to_float()).ceil().to_int_clamped(50, 12 * 600)
  fit.haulers = effort.ceil_div(600)
  fit.pull_each = effort.ceil_div(fit.haulers)
  fit
}

test "the page recommends no rig that the team lacks a meter or a pulley for" (
  generated: Plan,
  efficiency: Efficiency,
  margin: Margin,
  is_shortest: Bool,
) {
  plan = fitted(generated, efficiency, margin, is_shortest)
  tab = open_plan(plan)
  expect_page_to_show(tab, plan)

  // Whoever follows the advice is shown a rig that the gear is enough for.
  heading = tab.texts(css(".advice h2"))[0]
  if heading.starts_with("No rig will do") {
    expect tab.count(css(".advice button, tbody .badge")) == 0
    return
  }

  if tab.is_visible("Show this rig") { tab.click("Show this rig") }
  expect heading.ends_with(": {tab.texts(css("#rig h2"))[0]}")
  expect number_in(figures(tab)[4], " m") <= plan.rope
  expect number_in(figures(tab)[5], "") <= plan.bag.pulleys.size
  expect tab.texts(css(".verdict"))
    == [if plan.is_frictionless { "Works on paper" } else { "Works" }]
}

test "each rig is recommended as the usual one down to its last meter and pulley, and no further" {
  (rig, margin) = (model.rigs[each(0..21)].as_rig(), each(Margin.all))
  var plan = fitted(Plan { rig, usual_rig: rig, is_redirected: true }, 90, margin, true)
  (plan.haulers, plan.pull_each) = (12, 600)
  tab = open_plan(plan)
  expect_page_to_show(tab, plan)
  expect tab.texts(css(".advice p"))[0].starts_with("It's your usual rig.")
    == (margin == :just_enough)
}

// Every effort on the page and every count of haulers, in the same order whatever the pulleys are.
fn efforts_shown(tab: BrowserTab, plan: Plan) -> List<Int> {
  var efforts = rows(tab).map(row => row.effort)
  for text in figures(tab)[1..3] { efforts.push(number_in(text, " N")) }

  lifted = tab.texts(css(".figure .hint"))[2].replace("Like lifting ", "")
  efforts.push(number_in(lifted, " kg"))
  efforts.push(number_in(tab.texts(css(".pocket b"))[0].cut_text(" · ").0, " N"))
  for (choice, unit) in [("kg", " kg"), ("N", " N")] {
    tab.click(choice)
    efforts.push(number_in(tab.texts(css(".tension.held text"))[0], unit))
  }

  (in_banner, least) = haulers_asked_for(tab, plan)
  efforts + [in_banner, least]
}

test "turning any pulley down lowers no effort on the page" (
  generated: Plan,
  pick: u8,
  from: Efficiency,
  to: Efficiency,
) {
  var plan = Plan { ..generated, is_frictionless: false }
  if plan.bag.pulleys.is_empty() { plan.bag = Bag.of([from]) }
  pulley = plan.bag.pulleys[Int(pick) % plan.bag.pulleys.size]
  plan.bag = plan.bag.with_efficiency(pulley.tag, max(from, to))
  tab = open_plan(plan)
  earlier = efforts_shown(tab, plan)

  enter(tab, "Pulley {pulley.letter()}", "{min(from, to)}")
  for i, effort in efforts_shown(tab, plan) { expect effort >= earlier[i] }

  // The change was really made, and the rig on show is still the one that was chosen.
  expect_page_to_show(tab, Plan {
    ..plan,
    bag: plan.bag.with_efficiency(pulley.tag, min(from, to)),
  })
}

test "a rougher edge lowers no effort on the page" (generated: Plan, other: Edge) {
  // The edges are listed from the smoothest.
  [smooth, rough] = [generated.edge, other].sorted_by(edge => Int(edge)) else return
  plan = Plan { ..generated, edge: smooth, is_frictionless: false }
  tab = open_plan(plan)
  earlier = efforts_shown(tab, plan)
  tab.type("Edge", rough.name)
  for i, effort in efforts_shown(tab, plan) { expect effort >= earlier[i] }
}

type SeveralPlans = List<Plan> where 2 <= it.size <= 8

// A generated rope is seldom near a pitch's length, which is where the advice for a route turns.
type RopeBeyondHaul = Int where -60 <= it <= 14

test "the summary shows what the plain model works out" (
  generated: SeveralPlans,
  beyond: RopeBeyondHaul?,
) {
  var shared = generated[0]
  if beyond is some(meters) { shared.rope = max(10, shared.haul_length + meters) }
  plans = generated.map(plan => model.sharing(plan, shared))
  expect_summary_to_show(open_plans(plans), plans, 0)
}

test "the page shows the longest and hardest route, with the least gear and with the most" {
  set_time_limit(2m)
  hardest = Plan {
    rig: Rig(:five, top: :five),
    load: 600,
    slope: 59,
    ground: :scree,
    haul_length: 200,
    working_space: 1,
    is_redirected: true,
    edge: :rock,
    haulers: 1,
    pull_each: 50,
    usual_rig: each(none, some(Rig(:five, top: :five))),
  }

  plan = each(
    Plan { ..hardest, rope: 205, bag: Bag.of([10]) },
    Plan { ..hardest, rope: 600, bag: Bag.of([35, 97, 60, 88, 50, 93, 71, 80, 44]) },
  )
  plans = List.filled(8, plan)
  tab = open_plans(plans)
  tab.click("Select pitch 8")
  expect_summary_to_show(tab, plans, 7)
  expect_page_to_show(tab, plan, pitch: 8)
  expect tab.texts(css(".totals dd"))[..2] == ["1,600 m", "7,992"]
}
