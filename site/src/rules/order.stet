// Which pulley should go where in a rig, and when another order is worth offering.
must not panic

import ./advice { easiest_to_pull, haulers_needed, is_workable, recommend, shortfall }
import ./bag { Bag, Tag }
import ./by_hand
import ./forces { forces }
import ./places { Places }
import ./plan { Plan }
import ./rig { Rig, all_rigs }

// A rig that's worth moving the pulleys for, and what the team would get by that.
pub data Offer { rig: Rig, benefit: Benefit }
pub type Benefit = a_rig_that_works | a_simpler_rig | fewer_haulers(Int)

// `recommended` is what `recommend` gives for this plan. A team that can use its usual rig is left
// with that.
pub fn order_to_offer(plan: Plan, recommended: Rig?) -> Offer? {
  claim terminates

  spec is_the_advice = recommended == recommend(plan)
  claim if is_the_advice and plan.usual_rig is some(usual) and is_workable(usual, plan) {
    result is none
  }

  // It's the simplest rig that would work, or else the one that would need the fewest haulers.
  claim if result is some(offer) {
    if offer.benefit is :fewer_haulers(haulers) {
      simplest_in_any_order(plan) is none
        and offer.rig == fewer_haulers_in_another_order(plan)
        and haulers == haulers_in_best_order(offer.rig, plan)
    } else {
      offer.rig == simplest_in_any_order(plan)
        and (offer.benefit == :a_rig_that_works) == (recommended is none)
    }
  }

  // Nobody moves the pulleys for a rig that's no simpler than the one that they have.
  claim if is_the_advice and recommended is some(rig) and result is some(offer) {
    if works_in_its_best_order(rig, plan) returns _ { by_hand.is_simpler(offer.rig, rig) }
  }

  if recommended is some(rig) and rig == plan.usual_rig { return none }
  if simplest_in_any_order(plan) is some(rig) {
    if rig == recommended { return none }
    benefit: Benefit = if recommended is none { :a_rig_that_works } else { :a_simpler_rig }
    return Offer { rig, benefit }
  }

  fewest = try fewer_haulers_in_another_order(plan)
  Offer { rig: fewest, benefit: :fewer_haulers(haulers_in_best_order(fewest, plan)) }
}

// The simplest rig that the team can build and pull, if it may move its pulleys about.
fn simplest_in_any_order(plan: Plan) -> Rig? {
  claim terminates
  claim if result is some(rig) { works_in_its_best_order(rig, plan) }
  claim every other: Rig {
    if works_in_its_best_order(other, plan) {
      result is some(rig) and (rig == other or by_hand.is_simpler(rig, other))
    }
  }

  all_rigs.first_where(rig => works_in_its_best_order(rig, plan))
}

fn works_in_its_best_order(rig: Rig, plan: Plan) -> Bool {
  spec effort = forces(rig, in_best_order(rig, plan)).effort()
  claim result == (by_hand.has_the_gear(rig, plan) and effort <= plan.haulers * plan.pull_each)

  shortfall(rig, plan).can_be_built()
    and forces(rig, in_best_order(rig, plan)).effort() <= plan.team_pull()
}

// The simplest of the rigs that need the fewest haulers, if moving the pulleys about makes that
// fewer than any rig needs in the bag's order.
fn fewer_haulers_in_another_order(plan: Plan) -> Rig? {
  claim terminates
  claim if result is some(rig) { by_hand.has_the_gear(rig, plan) }

  // Nobody's asked to move a pulley unless that saves a hauler, and no such saving goes unsaid.
  claim (result is not none)
    == (easiest_to_pull(plan) is some(easiest) and any rig: Rig {
      by_hand.has_the_gear(rig, plan)
        and haulers_in_best_order(rig, plan) < haulers_needed(easiest, plan)
    })

  claim every other: Rig {
    if result is some(rig) and by_hand.has_the_gear(other, plan) and other != rig {
      spec (own, others) = (haulers_in_best_order(rig, plan), haulers_in_best_order(other, plan))
      own < others or (own == others and by_hand.is_simpler(rig, other))
    }
  }

  prove every other: Rig { all_rigs.has(other) }
  as_entered = haulers_needed(try easiest_to_pull(plan), plan)
  buildable = all_rigs.filter(rig => shortfall(rig, plan).can_be_built())
  prove every other: Rig { buildable.has(other) == by_hand.has_the_gear(other, plan) }
  best = try buildable.min_by(rig => (haulers_in_best_order(rig, plan), rig.complexity()))

  if haulers_in_best_order(best, plan) < as_entered { best } else { none }
}

fn haulers_in_best_order(rig: Rig, plan: Plan) -> Int {
  spec effort = forces(rig, in_best_order(rig, plan)).effort()
  claim (result - 1) * plan.pull_each < effort <= result * plan.pull_each

  haulers_needed(rig, in_best_order(rig, plan))
}

fn in_best_order(rig: Rig, plan: Plan) -> Plan {
  // The claims above call this too, so a slip here mustn't get past them.
  claim result.bag == best_order(rig, plan) and Plan { ..result, bag: plan.bag } == plan

  Plan { ..plan, bag: best_order(rig, plan) }
}

// The order of the bag in which this rig takes the least effort.
pub fn best_order(rig: Rig, plan: Plan) -> Bag {
  claim terminates
  claim is_permutation(result.pulleys, plan.bag.pulleys)

  // Nobody's asked to move a pulley unless that makes the haul easier.
  claim result == plan.bag
    or forces(rig, Plan { ..plan, bag: result }).effort() < forces(rig, plan).effort()

  var best = plan.bag, least = forces(rig, plan).effort()
  for tags in leading_tags(rig, plan) {
    invariant is_permutation(best.pulleys, plan.bag.pulleys)
    invariant least == forces(rig, Plan { ..plan, bag: best }).effort()
    invariant best == plan.bag or least < forces(rig, plan).effort()

    bag = plan.bag.led_by(tags)
    effort = forces(rig, Plan { ..plan, bag }).effort()
    if effort < least { (best, least) = (bag, effort) }
  }

  best
}

// The ways to fill the redirect and the top that are worth trying. A rig should have the best
// pulleys, with the best of all in the redirect, and each layer should have its best nearest the
// haulers. That leaves only the choice of which go in the top, and there are at most 70 of those.
fn leading_tags(rig: Rig, plan: Plan) -> List<List<Tag>> {
  places = Places(rig, plan.is_redirected)
  var tags = plan.bag.led_by([]).pulleys.map(pulley => pulley.tag)
  tags.truncate(places.count)
  redirects = min(tags.size, places.redirects())
  leading = min(tags.size, places.base_start)

  var ways: List<List<Tag>> = [tags[..redirects]]
  for tag in tags[redirects..] {
    ways += ways.filter(way => way.size < leading).map(way => way + [tag])
  }

  ways.filter(way => way.size == leading)
}
