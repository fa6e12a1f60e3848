// What another order of the pulleys would spoil. An order is chosen for one rig on one pitch, but
// every rig on every pitch then has it.
must not panic

import ./advice { is_workable, shortfall }
import ./bag { Bag }
import ./rig { Rig }
import ./route { Route }
import ./whole_route { effort_on, rig_for_route }

// The rigs that the team is counting on, each once.
fn rigs_at_stake(route: Route) -> List<Rig> {
  claim every rig: Rig { result.has(rig) == is_at_stake(rig, route) }
  claim every i, rig in result { not result[..i].has(rig) }

  named = if route.pitches.size > 1 { rig_for_route(route) } else { none }
  var rigs: List<Rig> = [route.rig]
  if route.usual_rig is some(rig) and not rigs.has(rig) { rigs.push(rig) }
  if named is some(rig) and not rigs.has(rig) { rigs.push(rig) }

  rigs
}

// With one pitch there's no summary, so no rig is named for the whole route.
spec fn is_at_stake(rig: Rig, route: Route) -> Bool {
  rig == route.rig
    or rig == route.usual_rig
    or (route.pitches.size >= 2 and rig == rig_for_route(route))
}

// A rig that works on the pitch at `index`, and would be too heavy there in another order.
pub data Spoiled { rig: Rig, index: Size }

pub fn spoiled_by(order: Bag, route: Route) -> List<Spoiled> {
  claim terminates
  claim every one: Spoiled {
    result.has(one) == (is_at_stake(one.rig, route) and spoils(order, route, one))
  }

  rigs = rigs_at_stake(route)
  var spoiled = List<Spoiled>()
  for done, rig in rigs {
    invariant every one: Spoiled {
      spoiled.has(one) == (rigs[..done].has(one.rig) and spoils(order, route, one))
    }

    spoiled += on_each_pitch(rig, route).filter(one => spoils(order, route, one))
  }

  spoiled
}

fn on_each_pitch(rig: Rig, route: Route) -> List<Spoiled> {
  claim every one: Spoiled {
    result.has(one) == (one.rig == rig and one.index < route.pitches.size)
  }

  List.filled_by(route.pitches.size, index => Spoiled { rig, index })
}

fn spoils(order: Bag, route: Route, one: Spoiled) -> Bool {
  claim result
    == (route.pitches.get(one.index) is some(pitch)
      and is_workable(one.rig, route.plan_on(pitch))
      and effort_on(one.rig, Route { ..route, bag: order }, pitch)
        > route.haulers * route.pull_each)

  pitch = route.pitches.get(one.index) else return false
  shortfall(one.rig, route.plan_on(pitch)).is_nothing()
    and shortfall(one.rig, Route { ..route, bag: order }.plan_on(pitch)).newtons > 0
}

// A team that moves its pulleys keeps each rig that it was counting on, except where it was warned.
pub proof fn no_rig_is_lost_unawares(order: Bag, route: Route, rig: Rig, index: Size) {
  require is_permutation(order.pulleys, route.bag.pulleys)
  require is_at_stake(rig, route) and index < route.pitches.size
  require is_workable(rig, route.plan_on(route.pitches[index]))
  claim spoiled_by(order, route).has(Spoiled { rig, index })
    or is_workable(rig, Route { ..route, bag: order }.plan_on(route.pitches[index]))
}
