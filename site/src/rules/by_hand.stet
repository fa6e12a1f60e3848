// What each rig gives and takes, counted by hand from its drawing. Only claims use this.
//
// It repeats what rig.stet, plan.stet and needs.stet say, on purpose. It calls none of them and
// uses no column of their tables, so a slip there can't change the claims too. Don't merge them.
import ./plan { Edge, Plan }
import ./rig { Arrangement, Rig }

pub spec fn advantage_of(arrangement: Arrangement) -> Int {
  match arrangement {
    :direct => 1
    :two => 2
    :three => 3
    :four => 4
    :five => 5
  }
}

pub spec fn advantage(rig: Rig) -> Int { advantage_of(rig.base) * advantage_of(rig.top) }

// The strands of the layer that the haulers hold, which is the top one if there are two.
pub spec fn strands_held(rig: Rig) -> Int {
  advantage_of(if rig.top == :direct { rig.base } else { rig.top })
}

spec fn pulleys_in(arrangement: Arrangement) -> Int {
  match arrangement {
    :direct => 0
    :two => 1
    :three => 2
    :four => 3
    :five => 4
  }
}

pub spec fn pulleys(rig: Rig, plan: Plan) -> Int {
  pulleys_in(rig.base) + pulleys_in(rig.top) + (if plan.is_redirected { 1 } else { 0 })
}

// The crossings of the working space that an arrangement adds to the line that it hauls. That line
// is one of the strands of a 3:1 or a 5:1, while a 2:1 or a 4:1 lies beside it.
spec fn crossings_added_by(arrangement: Arrangement) -> Int {
  match arrangement {
    :direct => 0
    :two | :three => 2
    :four | :five => 4
  }
}

// The haul, the rig's length for each crossing, and 3 m for knots.
pub spec fn rope(rig: Rig, plan: Plan, length: Int) -> Int {
  redirect = if plan.is_redirected { 1 } else { 0 }
  crossings = 1 + crossings_added_by(rig.base) + crossings_added_by(rig.top) + redirect
  plan.haul_length + crossings * length + 3
}

// A rig can be built as short as 1 m.
pub spec fn has_the_gear(rig: Rig, plan: Plan) -> Bool {
  pulleys(rig, plan) <= plan.bag.pulleys.size and rope(rig, plan, 1) <= plan.rope
}

// The percentage of the tension above an edge that's left below it.
pub spec fn passed_on_by(edge: Edge) -> Int {
  match edge {
    :clear => 100
    :roller => 90
    :padded => 70
    :rock => 50
  }
}

// Simpler means fewer pulleys, then not stacked, then the smaller rig underneath.
pub spec fn is_simpler(rig: Rig, other: Rig) -> Bool {
  own = pulleys_in(rig.base) + pulleys_in(rig.top)
  others = pulleys_in(other.base) + pulleys_in(other.top)
  if own != others { return own < others }
  if (rig.top == :direct) != (other.top == :direct) { return rig.top == :direct }
  advantage_of(rig.base) < advantage_of(other.base)
}
