// What a rig asks of the team on a planned haul: pulleys, rope and resets.
import ./by_hand
import ./places { Places }
import ./plan { Plan, WorkingSpace }
import ./rig { Rig }

// Meters of rope for the knots, and for a tail that the haulers can hold.
pub const rope_for_knots = 3

pub fn pulleys_needed(rig: Rig, plan: Plan) -> Int {
  claim result == by_hand.pulleys(rig, plan)

  Places(rig, plan.is_redirected).count
}

// How many times the rope runs the length of the rig when it's stretched out. The stretcher's line
// does so once, each traveling pulley has a strand on either side, and a redirect adds one.
pub fn crossings(rig: Rig, plan: Plan) -> Int {
  1 + 2 * rig.traveling_pulleys() + Places(rig, plan.is_redirected).redirects()
}

// The meters that the rig is stretched over: as much of the working space as the rope allows. One
// that doesn't fit at all is taken at 1 m, so that its shortage is the least rope to add.
pub fn rigged_length(rig: Rig, plan: Plan) -> WorkingSpace {
  claim result <= plan.working_space
  claim result == 1 or by_hand.rope(rig, plan, result) <= plan.rope
  claim every longer: WorkingSpace {
    if result < longer <= plan.working_space { by_hand.rope(rig, plan, longer) > plan.rope }
  }

  longest = (plan.rope - plan.haul_length - rope_for_knots) / crossings(rig, plan)
  longest.clamp(1, plan.working_space)
}

// The most rope is out at the start, when the stretcher is a whole haul below the rig.
pub fn rope_needed(rig: Rig, plan: Plan) -> Int {
  claim result == by_hand.rope(rig, plan, rigged_length(rig, plan))

  plan.haul_length + crossings(rig, plan) * rigged_length(rig, plan) + rope_for_knots
}

// The length of a rig that fits the rope, but not over the whole working space.
pub fn shortened_to(rig: Rig, plan: Plan) -> WorkingSpace? {
  claim (result is not none)
    == (by_hand.rope(rig, plan, 1) <= plan.rope < by_hand.rope(rig, plan, plan.working_space))
  claim if result is some(meters) { meters == rigged_length(rig, plan) }

  meters = rigged_length(rig, plan)
  if meters < plan.working_space and rope_needed(rig, plan) <= plan.rope { meters } else { none }
}

// The meters of rope that pass through the haulers' hands.
pub fn rope_pulled(rig: Rig, plan: Plan) -> Int {
  claim result == plan.haul_length * by_hand.advantage(rig)

  plan.haul_length * rig.promised()
}

// How far the pulleys that meet first have to travel, over the whole haul. Those of a plain rig
// move with the stretcher. Those of a stacked rig's top ride on the base's last strand, which runs
// as many times faster as the base has strands.
pub fn pulley_travel(rig: Rig, plan: Plan) -> Int {
  // No rope is made or lost. Each strand of the layer that the haulers hold shortens by this much,
  // and all of that passes through their hands.
  claim result * by_hand.strands_held(rig) == plan.haul_length * by_hand.advantage(rig)

  // The pulleys that move with the stretcher never meet sooner.
  claim result >= plan.haul_length

  plan.haul_length * (if rig.is_stacked() { rig.base.strands } else { 1 })
}

// Each reset slides every traveling pulley back out. None is needed after the last stroke.
pub fn resets(rig: Rig, plan: Plan) -> Int {
  claim never panics
  claim terminates
  claim if rig.base == :direct { result == 0 }

  // The strokes bring the stretcher all the way, and one fewer wouldn't.
  claim if rig.base != :direct {
    spec stroke = rigged_length(rig, plan)
    result * stroke < pulley_travel(rig, plan) <= (result + 1) * stroke
  }

  // The same from the haulers' side, without that travel: they're never left with rope to pull and
  // no room to pull it, and they never reset for nothing.
  claim if rig.base != :direct {
    spec to_pull = plan.haul_length * by_hand.advantage(rig)
    spec in_a_stroke = rigged_length(rig, plan) * by_hand.strands_held(rig)
    result * in_a_stroke < to_pull <= (result + 1) * in_a_stroke
  }

  if rig.base == :direct { return 0 }
  pulley_travel(rig, plan).ceil_div(rigged_length(rig, plan)) - 1
}
