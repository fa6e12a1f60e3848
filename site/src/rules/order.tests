import ./plan { Edge }
import ./tension { Efficiency }

type SmallBag = List<Efficiency> where it.size <= 6

// The least effort of all the orders that begin with `placed`.
fn least_effort(rig: Rig, plan: Plan, placed: [Efficiency], rest: [Efficiency]) -> Int {
  if rest.is_empty() {
    return forces(rig, Plan { ..plan, bag: Bag.of(placed) }).effort()
  }

  var least = Int.max_value()
  for i, next in rest {
    least = min(least, least_effort(rig, plan, placed + [next], rest[..i] + rest[i + 1..]))
  }

  least
}

test "no order at all is easier than the best" (generated: Plan, efficiencies: SmallBag) {
  plan = Plan { ..generated, bag: Bag.of(efficiencies) }
  for rig in rig.all_rigs {
    best = Plan { ..plan, bag: best_order(rig, plan) }
    expect forces(rig, best).effort() == least_effort(rig, plan, [], efficiencies)
  }
}

test "the largest rig has its nine pulleys in the best of all their orders" {
  set_time_limit(2m)
  efficiencies: List<Efficiency> = [35, 97, 60, 88, 50, 93, 71, 80, 44]
  plan = Plan { load: 600, is_redirected: true, bag: Bag.of(efficiencies) }
  largest = Rig(:five, top: :five)
  best = Plan { ..plan, bag: best_order(largest, plan) }
  expect forces(largest, best).effort() == least_effort(largest, plan, [], efficiencies)
}

test "a worse pulley never lowers the haulers that a rig needs in its best order" (
  plan: Plan,
  tag: Tag,
  first: Efficiency,
  second: Efficiency,
) {
  better = Plan { ..plan, bag: plan.bag.with_efficiency(tag, max(first, second)) }
  worse = Plan { ..plan, bag: plan.bag.with_efficiency(tag, min(first, second)) }
  for rig in all_rigs {
    expect haulers_in_best_order(rig, worse) >= haulers_in_best_order(rig, better)
  }
}

test "a rougher edge never lowers the haulers that a rig needs in its best order" (plan: Plan) {
  for rig in all_rigs {
    // The edges are listed from the smoothest.
    haulers = Edge.all.map(edge => haulers_in_best_order(rig, Plan { ..plan, edge }))
    expect haulers == haulers.sorted()
  }
}
