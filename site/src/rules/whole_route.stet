// What a rig takes over the whole route, and which rig would do for all of it.
must not panic

import ./advice { haulers_needed, is_workable, shortfall }
import ./bag { Bag, Pulley, is_no_better }
import ./by_hand
import ./forces {
  a_rougher_edge_never_lowers_the_effort, forces, worse_pulleys_never_lower_the_effort,
}
import ./needs { pulleys_needed, resets, rope_needed }
import ./rig { Rig, all_rigs }
import ./route { Pitch, Route }

// Rigging again at the top of a pitch isn't a reset.
pub fn total_resets(rig: Rig, route: Route) -> Int {
  route.pitches.sum(pitch => resets(rig, route.plan_on(pitch)))
}

pub fn rope_to_carry(rig: Rig, route: Route) -> Int {
  claim every pitch in route.pitches { rope_needed(rig, route.plan_on(pitch)) <= result }
  claim any pitch in route.pitches { rope_needed(rig, route.plan_on(pitch)) == result }

  route.pitches.map(pitch => rope_needed(rig, route.plan_on(pitch))).max() else panic("no pitch")
}

pub fn pulleys_to_carry(rig: Rig, route: Route) -> Int {
  claim every pitch in route.pitches { by_hand.pulleys(rig, route.plan_on(pitch)) <= result }
  claim any pitch in route.pitches { by_hand.pulleys(rig, route.plan_on(pitch)) == result }

  route.pitches.map(pitch => pulleys_needed(rig, route.plan_on(pitch))).max() else panic("no pitch")
}

// The pulleys that the chosen rig uses on no pitch.
pub fn spare_pulleys(route: Route) -> List<Pulley> {
  // They're the last in the bag. The others are enough for every pitch, and one pitch uses them
  // all.
  spec used = route.bag.pulleys.size - result.size
  claim used >= 0 and result == route.bag.pulleys[used..]
  claim result.is_empty()
    or every pitch in route.pitches { by_hand.pulleys(route.rig, route.plan_on(pitch)) <= used }

  claim any pitch in route.pitches { by_hand.pulleys(route.rig, route.plan_on(pitch)) >= used }

  route.bag.pulleys[min(pulleys_to_carry(route.rig, route), route.bag.pulleys.size)..]
}

// A team that leaves the spares behind has the same effort and the same verdict on every pitch.
pub proof fn the_spares_can_stay_behind(route: Route, packed: Bag, pitch: Pitch) {
  require route.pitches.has(pitch)
  require packed.pulleys + spare_pulleys(route) == route.bag.pulleys

  spec planned = route.plan_on(pitch)
  spec lighter = Route { ..route, bag: packed }.plan_on(pitch)
  claim forces(route.rig, lighter).effort() == forces(route.rig, planned).effort()
  claim shortfall(route.rig, lighter) == shortfall(route.rig, planned)
}

pub fn effort_on(rig: Rig, route: Route, pitch: Pitch) -> Int {
  forces(rig, route.plan_on(pitch)).effort()
}

// The index of the pitch that takes the greatest effort, and the lowest of them in a tie.
pub fn hardest_pitch(rig: Rig, route: Route) -> Size {
  claim result < route.pitches.size
  claim every i, pitch in route.pitches {
    spec (own, hardest) =
      (effort_on(rig, route, pitch), effort_on(rig, route, route.pitches[result]))
    own < hardest or (own == hardest and result <= i)
  }

  var hardest = 0
  for i, pitch in route.pitches {
    if effort_on(rig, route, pitch) > effort_on(rig, route, route.pitches[hardest]) { hardest = i }
  }

  hardest
}

spec fn works_throughout(rig: Rig, route: Route) -> Bool {
  every pitch in route.pitches { is_workable(rig, route.plan_on(pitch)) }
}

spec fn has_the_gear_throughout(rig: Rig, route: Route) -> Bool {
  every pitch in route.pitches { by_hand.has_the_gear(rig, route.plan_on(pitch)) }
}

fn works_on_every_pitch(rig: Rig, route: Route) -> Bool {
  claim result == works_throughout(rig, route)

  route.pitches.all(pitch => shortfall(rig, route.plan_on(pitch)).is_nothing())
}

fn can_be_built_on_every_pitch(rig: Rig, route: Route) -> Bool {
  claim result == has_the_gear_throughout(rig, route)

  route.pitches.all(pitch => shortfall(rig, route.plan_on(pitch)).can_be_built())
}

// The usual rig if the team can build and pull it on every pitch, in the bag's order, or else the
// simplest rig that it can.
pub fn rig_for_route(route: Route) -> Rig? {
  claim terminates
  claim if result is some(rig) { works_throughout(rig, route) }

  spec usual_works = route.usual_rig is some(usual) and works_throughout(usual, route)
  claim if usual_works { result == route.usual_rig }
  claim every other: Rig {
    if not usual_works and works_throughout(other, route) {
      result is some(rig) and (rig == other or by_hand.is_simpler(rig, other))
    }
  }

  // A team that takes this rig is never stranded partway up, whatever it would have to carry.
  claim if result is some(rig) {
    rope_to_carry(rig, route) <= route.rope
      and pulleys_to_carry(rig, route) <= route.bag.pulleys.size
      and haulers_for_route(rig, route) <= route.haulers
  }

  if route.usual_rig is some(usual) and works_on_every_pitch(usual, route) { return usual }

  prove every other: Rig { all_rigs.has(other) }
  working = all_rigs.filter(rig => works_on_every_pitch(rig, route))
  working.min_by(rig => rig.complexity())
}

pub fn haulers_for_route(rig: Rig, route: Route) -> Int {
  // That many can pull it on every pitch, and one fewer couldn't.
  claim every pitch in route.pitches { effort_on(rig, route, pitch) <= result * route.pull_each }
  claim any pitch in route.pitches {
    effort_on(rig, route, pitch) > (result - 1) * route.pull_each
  }

  haulers_needed(rig, route.plan_on(route.pitches[hardest_pitch(rig, route)]))
}

// Of the rigs that have the gear for every pitch, the simplest that needs the fewest haulers. This
// says what to change when no one rig will do.
pub fn rig_for_fewest_haulers(route: Route) -> Rig? {
  claim terminates
  claim if result is some(rig) { has_the_gear_throughout(rig, route) }
  claim every other: Rig {
    if has_the_gear_throughout(other, route) {
      result is some(rig) and {
        spec (own, others) = (haulers_for_route(rig, route), haulers_for_route(other, route))
        own < others or (own == others and (rig == other or by_hand.is_simpler(rig, other)))
      }
    }
  }

  prove every other: Rig { all_rigs.has(other) }
  buildable = all_rigs.filter(rig => can_be_built_on_every_pitch(rig, route))
  prove every other: Rig {
    buildable.has(other) == has_the_gear_throughout(other, route)
  }

  buildable.min_by(rig => (haulers_for_route(rig, route), rig.complexity()))
}

// The routes differ only in their pulleys and their edges, and none of those is better in `worse`.
spec fn has_more_friction(worse: Route, better: Route) -> Bool {
  worse == Route { ..better, bag: worse.bag, pitches: worse.pitches }
    and is_no_better(worse.bag, better.bag)
    and worse.pitches.size == better.pitches.size
    and every i, pitch in worse.pitches {
      pitch == Pitch { ..better.pitches[i], edge: pitch.edge }
        and by_hand.passed_on_by(pitch.edge) <= by_hand.passed_on_by(better.pitches[i].edge)
    }
}

// Rougher edges and less efficient pulleys never lower the effort on any pitch.
pub proof fn more_friction_never_eases_a_pitch(rig: Rig, worse: Route, better: Route, index: Size) {
  require has_more_friction(worse, better) and index < worse.pitches.size
  claim effort_on(rig, worse, worse.pitches[index]) >= effort_on(rig, better, better.pitches[index])

  spec between = better.plan_on(worse.pitches[index])
  worse_pulleys_never_lower_the_effort(rig, worse.plan_on(worse.pitches[index]), between)
  a_rougher_edge_never_lowers_the_effort(rig, between, better.plan_on(better.pitches[index]))
}

// Nor do they lower the haulers that the summary asks for, though they may change its rig.
pub proof fn more_friction_never_needs_fewer_haulers(worse: Route, better: Route) {
  require has_more_friction(worse, better)
  claim if rig_for_fewest_haulers(worse) is some(rig) {
    rig_for_fewest_haulers(better) is some(other)
      and haulers_for_route(rig, worse) >= haulers_for_route(other, better)
  }

  if rig_for_fewest_haulers(worse) is some(rig) {
    more_friction_never_eases_a_pitch(rig, worse, better, hardest_pitch(rig, better))
  }
}

// If the usual rig won't do for the whole route, the summary names the rig that it would without.
pub proof fn the_usual_rig_is_the_only_new_rig_for_route(route: Route, usual: Rig) {
  require route.usual_rig is none

  spec drilled = Route { ..route, usual_rig: usual }
  claim rig_for_route(drilled)
    == if works_throughout(usual, route) { some(usual) } else { rig_for_route(route) }

  prove every rig: Rig {
    works_throughout(rig, drilled) == works_throughout(rig, route)
  }
}
