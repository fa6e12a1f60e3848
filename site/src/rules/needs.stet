// What a rig asks of the team on a planned haul: pulleys, rope and resets.
import ./by_hand
import ./plan { Plan, WorkingSpace }
import ./rig { Rig }

// Meters of rope for the knots, and for a tail that the haulers can hold.
pub const spare_rope = 3

pub fn pulleys_needed(rig: Rig, plan: Plan) -> Int {
  claim result == by_hand.pulleys(rig, plan)

  rig.pulleys() + (if plan.is_redirected { 1 } else { 0 })
}

// How many times the rope crosses the working space when the rig is stretched out. The stretcher's
// line crosses once, each traveling pulley has a strand on either side, and a redirect adds one.
pub fn crossings(rig: Rig, plan: Plan) -> Int {
  1 + 2 * rig.traveling_pulleys() + (if plan.is_redirected { 1 } else { 0 })
}

// The most rope is out at the start, when the stretcher is a whole haul below the working space.
pub fn rope_needed(rig: Rig, plan: Plan) -> Int {
  claim result == by_hand.rope(rig, plan, plan.working_space)

  plan.haul_length + crossings(rig, plan) * plan.working_space + spare_rope
}

// The largest working space in which the rig would fit the team's rope, if there's any.
pub fn space_that_fits(rig: Rig, plan: Plan) -> Int? {
  claim if result is some(largest) {
    largest >= 1 and by_hand.rope(rig, plan, largest) <= plan.rope
  }

  claim every other: WorkingSpace {
    (by_hand.rope(rig, plan, other) <= plan.rope) == (result is some(largest) and other <= largest)
  }

  space = (plan.rope - plan.haul_length - spare_rope) / crossings(rig, plan)
  if space >= 1 { space } else { none }
}

// The meters of rope that pass through the haulers' hands.
pub fn rope_pulled(rig: Rig, plan: Plan) -> Int {
  claim result == plan.haul_length * by_hand.advantage(rig)

  plan.haul_length * rig.promised()
}

// How far the pulleys that meet first have to travel, over the whole haul. Those of a plain rig
// move with the stretcher. Those of a stacked rig's top ride on the base's last strand, which runs
// as many times faster as the base has strands.
pub fn pulley_travel(rig: Rig, plan: Plan) -> Int {
  // No rope is made or lost. Each strand of the layer that the haulers hold shortens by this much,
  // and all of that passes through their hands.
  claim result * by_hand.strands_held(rig) == plan.haul_length * by_hand.advantage(rig)

  // The pulleys that move with the stretcher never meet sooner.
  claim result >= plan.haul_length

  plan.haul_length * (if rig.is_stacked() { rig.base.strands } else { 1 })
}

// Each reset slides every traveling pulley back out. None is needed after the last stroke.
pub fn resets(rig: Rig, plan: Plan) -> Int {
  claim never panics
  claim terminates
  claim if rig.base == :direct { result == 0 }

  // The strokes bring the stretcher all the way, and one fewer wouldn't.
  claim if rig.base != :direct {
    result * plan.working_space < pulley_travel(rig, plan) <= (result + 1) * plan.working_space
  }

  // The same from the haulers' side, without that travel: they're never left with rope to pull and
  // no room to pull it, and they never reset for nothing.
  claim if rig.base != :direct {
    spec to_pull = plan.haul_length * by_hand.advantage(rig)
    spec in_a_stroke = plan.working_space * by_hand.strands_held(rig)
    result * in_a_stroke < to_pull <= (result + 1) * in_a_stroke
  }

  if rig.base == :direct { return 0 }
  pulley_travel(rig, plan).ceil_div(plan.working_space) - 1
}
