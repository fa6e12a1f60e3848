// The advice shouldn't depend on the order in which the pulleys happened to be entered.
import test_tabs { css }
import ./helpers/model
import ./helpers/opening { open_plan }
import ./helpers/reading { effort, haulers_asked_for, number_in }
import ../rules/advice { recommend }
import ../rules/bag { Bag }
import ../rules/forces { forces }
import ../rules/plan { Plan }
import ../rules/rig { Rig }
import ../rules/tension { Efficiency }

with test_tabs

test "a team whose carabiner comes first is told that its pulleys would do" {
  tab = open_plan(Plan { haulers: 4, rope: 27, bag: Bag.of([50, 90, 90]) })
  expect tab.texts(css(".advice h2, .other-order p"))
    == ["No rig will do", "But with the pulleys in another order, the 3:1 Z-rig would work."]
  tab.click("Reorder and show it")

  // The gain is 1 + 0.9 + 0.81.
  expect tab.texts(css(".advice h2, #rig h2, .verdict, .other-order p"))
    == ["Recommended: 3:1 Z-rig", "3:1 Z-rig", "Works"]
  expect effort(tab) == "619 N"
}

test "a team is told if another order would let it use a simpler rig" {
  tab = open_plan(Plan { haulers: 4, bag: Bag.of([50, 90, 90]) })
  expect tab.texts(css(".advice h2, .other-order p")) == [
    "Recommended: 2:1 on 2:1",
    "But with the pulleys in another order, the simpler 3:1 Z-rig would work.",
  ]
}

test "a team that's too small in any order is told the fewest haulers that would do" {
  tab = open_plan(Plan { haulers: 1, bag: Bag.of([50, 90, 90]) })
  expect tab.texts(css(".advice p, .other-order p")) == [
    "The easiest that you have the gear for, the 2:1 on 3:1, needs 3 haulers.",
    "But with the pulleys in another order, the 3:1 on 2:1 would need 2 haulers.",
  ]
  tab.click("Reorder and show it")

  // The gain is 2.35 × 1.9.
  expect (tab.texts(css("#rig h2")), effort(tab)) == (["3:1 on 2:1"], "376 N")
  expect tab.texts(css(".advice p, .other-order p"))
    == ["The easiest that you have the gear for, the 3:1 on 2:1, needs 2 haulers."]
}

type SmallBag = List<Efficiency> where 2 <= it.size <= 5

// Each of the orders that begin with `placed`.
fn orders(placed: [Efficiency], rest: [Efficiency]) -> List<Bag> {
  if rest.is_empty() { return [Bag.of(placed)] }
  var bags = List<Bag>()
  for i, next in rest { bags += orders(placed + [next], rest[..i] + rest[i + 1..]) }

  bags
}

test "following the advice gives the simplest rig that works in any order" (
  rig: Rig,
  is_redirected: Bool,
  efficiencies: SmallBag,
) {
  // The team has about the pull that this rig takes with sorted pulleys, so that the order matters.
  var plan = Plan { is_redirected, haulers: 6, bag: Bag.of(efficiencies.sorted().reversed()) }
  plan.pull_each = forces(rig, plan).effort_each(6).clamp(50, 600)
  plan.bag = Bag.of(efficiencies)
  simplest = orders([], efficiencies)
    .filter_map(bag => recommend(Plan { ..plan, bag }))
    .min_by(it => it.complexity())

  tab = open_plan(plan)
  is_offered = tab.texts(css(".other-order p")).any(line => line.ends_with("would work."))
  expect is_offered == (simplest != recommend(plan))
  for button in ["Reorder and show it", "Show this rig"] {
    if tab.is_visible(button) { tab.click(button) }
  }

  if simplest is some(best) {
    expect tab.texts(css(".advice h2, #rig h2, .verdict"))
      == ["Recommended: {best.title()}", best.title(), "Works"]
  }
}

// With so little pull, no rig of five pulleys lets one hauler move 600 kg.
type WeakPull = Int where 50 <= it <= 450

// The longest of these is enough for every rig, and the shortest for only a few.
type ShortRope = Int where 26 <= it <= 33

test "the page asks for the fewest haulers that any rig needs in any order" (
  efficiencies: SmallBag,
  is_redirected: Bool,
  pull_each: WeakPull,
  rope: ShortRope,
) {
  plan = Plan { load: 600, haulers: 1, is_redirected, pull_each, rope, bag: Bag.of(efficiencies) }
  bags = orders([], efficiencies)

  // The model lists the simplest rig first, so that one is kept in a tie.
  var fewest = Int.max_value(), title = ""
  for listed in model.rigs.filter(it => it.can_be_built(plan)) {
    for bag in bags {
      haulers = forces(listed.as_rig(), Plan { ..plan, bag }).effort().ceil_div(pull_each)
      if haulers < fewest { (fewest, title) = (haulers, listed.title) }
    }
  }

  tab = open_plan(plan)
  (in_banner, least) = haulers_asked_for(tab, plan)
  expect least == fewest
  if in_banner == fewest {
    expect tab.count(css(".other-order")) == 0
    return
  }

  expect tab.texts(css(".other-order p"))
    == ["But with the pulleys in another order, the {title} would need {fewest} haulers."]
  tab.click("Reorder and show it")
  expect tab.texts(css("#rig h2, .other-order p")) == [title]
  expect number_in(effort(tab), " N") <= fewest * pull_each
  expect haulers_asked_for(tab, plan) == (fewest, fewest)
}
