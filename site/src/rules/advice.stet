// Which rigs the team can use, and which one it should.
//
// The next line covers the files that this one imports too, so all of the arithmetic is proved
// safe.
must not panic

import ./bag { is_no_better }
import ./by_hand
import ./forces {
  a_rougher_edge_never_lowers_the_effort, forces, worse_pulleys_never_lower_the_effort,
}
import ./needs { pulleys_needed, resets, rigged_length, rope_needed }
import ./plan { Plan }
import ./rig { Rig, all_rigs }

// How far the team falls short of what a rig needs. Each is zero if the team has enough.
pub data Shortfall { pulleys: Int, meters_of_rope: Int, newtons: Int }

pub fn shortfall(rig: Rig, plan: Plan) -> Shortfall {
  claim result.pulleys == max(0, by_hand.pulleys(rig, plan) - plan.bag.pulleys.size)
  claim result.meters_of_rope == max(0, by_hand.rope(rig, plan, 1) - plan.rope)
  claim result.newtons == max(0, forces(rig, plan).effort() - plan.haulers * plan.pull_each)
  claim result.can_be_built() == by_hand.has_the_gear(rig, plan)
  claim result.is_nothing() == is_workable(rig, plan)

  Shortfall {
    pulleys: max(0, pulleys_needed(rig, plan) - plan.bag.pulleys.size),
    meters_of_rope: max(0, rope_needed(rig, plan) - plan.rope),
    newtons: max(0, forces(rig, plan).effort() - plan.team_pull()),
  }
}

pub fn Shortfall.can_be_built(self) -> Bool { @pulleys == 0 and @meters_of_rope == 0 }

pub fn Shortfall.is_nothing(self) -> Bool { @can_be_built() and @newtons == 0 }

pub spec fn is_workable(rig: Rig, plan: Plan) -> Bool {
  by_hand.has_the_gear(rig, plan) and forces(rig, plan).effort() <= plan.haulers * plan.pull_each
}

// The usual rig if the team can build and pull it, or else the simplest that it can, if there's
// one.
pub fn recommend(plan: Plan) -> Rig? {
  claim never panics
  claim terminates
  claim if result is some(rig) { is_workable(rig, plan) }

  spec usual_works = plan.usual_rig is some(usual) and is_workable(usual, plan)
  claim if usual_works { result == plan.usual_rig }

  // Otherwise it's simpler than every other rig that works, so there's only one right answer.
  claim every other: Rig {
    if not usual_works and is_workable(other, plan) {
      result is some(rig) and (rig == other or by_hand.is_simpler(rig, other))
    }
  }

  // However ties are broken, no rig that works then has fewer pulleys.
  claim every other: Rig {
    if not usual_works and is_workable(other, plan) {
      result is some(rig)
        and rig.base.strands + rig.top.strands <= other.base.strands + other.top.strands
    }
  }

  // Nobody who follows the advice runs out of pulleys or rope. As a check on by_hand.stet, this
  // counts another way. Each bend takes a pulley and starts a strand, and a layer that's tied to
  // the anchor lies beside the line that it hauls, so it has one strand more.
  claim if result is some(rig) {
    spec redirects = if plan.is_redirected { 1 } else { 0 }
    spec bends = rig.base.strands + rig.top.strands - 2 + redirects
    spec tied_off = [rig.base, rig.top].count(layer => layer is :two | :four)
    bends <= plan.bag.pulleys.size
      and plan.haul_length + (1 + bends + tied_off) * rigged_length(rig, plan) + 3 <= plan.rope
  }

  if plan.usual_rig is some(usual) and shortfall(usual, plan).is_nothing() { return usual }

  prove every other: Rig { all_rigs.has(other) } by { rig.every_rig_is_listed(other) }
  all_rigs.filter(rig => shortfall(rig, plan).is_nothing()).min_by(rig => rig.complexity())
}

// Of the rigs that the team has the gear for, the one that takes the least effort. This says what
// to change when nothing can be recommended.
pub fn easiest_to_pull(plan: Plan) -> Rig? {
  claim terminates
  claim if result is some(rig) { by_hand.has_the_gear(rig, plan) }
  claim every other: Rig {
    if by_hand.has_the_gear(other, plan) {
      result is some(rig) and forces(rig, plan).effort() <= forces(other, plan).effort()
    }
  }

  prove every other: Rig { all_rigs.has(other) }
  all_rigs
    .filter(rig => shortfall(rig, plan).can_be_built())
    .min_by(rig => forces(rig, plan).effort())
}

pub fn haulers_needed(rig: Rig, plan: Plan) -> Int {
  claim (result - 1) * plan.pull_each < forces(rig, plan).effort() <= result * plan.pull_each

  forces(rig, plan).effort().ceil_div(plan.pull_each)
}

// When no rig works, the banner says how many haulers the easiest would need. That's an effort too,
// and though a worse pulley may change which rig is easiest, it never lowers that number.
pub proof fn worse_pulleys_never_need_fewer_haulers(worse: Plan, better: Plan) {
  require worse == Plan { ..better, bag: worse.bag } and is_no_better(worse.bag, better.bag)
  claim if easiest_to_pull(worse) is some(rig) {
    easiest_to_pull(better) is some(other)
      and haulers_needed(rig, worse) >= haulers_needed(other, better)
  }

  if easiest_to_pull(worse) is some(rig) {
    worse_pulleys_never_lower_the_effort(rig, worse, better)
  }
}

// Nor does a rougher edge lower it.
pub proof fn a_rougher_edge_never_needs_fewer_haulers(rough: Plan, smooth: Plan) {
  require rough == Plan { ..smooth, edge: rough.edge }
  require by_hand.passed_on_by(rough.edge) <= by_hand.passed_on_by(smooth.edge)
  claim if easiest_to_pull(rough) is some(rig) {
    easiest_to_pull(smooth) is some(other)
      and haulers_needed(rig, rough) >= haulers_needed(other, smooth)
  }

  if easiest_to_pull(rough) is some(rig) {
    a_rougher_edge_never_lowers_the_effort(rig, rough, smooth)
  }
}

// More working space or more rope never stops a rig from working, and never adds a reset.
pub proof fn more_room_or_rope_never_hurts(rig: Rig, less: Plan, more: Plan) {
  require more == Plan { ..less, working_space: more.working_space, rope: more.rope }
  require less.working_space <= more.working_space and less.rope <= more.rope
  claim if shortfall(rig, less).is_nothing() { shortfall(rig, more).is_nothing() }
  claim if recommend(less) is not none { recommend(more) is not none }
  claim resets(rig, more) <= resets(rig, less)

  // The pulleys travel as far, in strokes that are no shorter.
  prove needs.pulley_travel(rig, more) == needs.pulley_travel(rig, less)
  prove rigged_length(rig, more) >= rigged_length(rig, less)
}

// The usual rig changes which rig is recommended, and nothing about any rig.
pub proof fn the_usual_rig_changes_no_figure(rig: Rig, plan: Plan, usual_rig: Rig?) {
  spec drilled = Plan { ..plan, usual_rig }
  claim forces(rig, drilled) == forces(rig, plan)
  claim pulleys_needed(rig, drilled) == pulleys_needed(rig, plan)
  claim rigged_length(rig, drilled) == rigged_length(rig, plan)
  claim rope_needed(rig, drilled) == rope_needed(rig, plan)
  claim resets(rig, drilled) == resets(rig, plan)
  claim shortfall(rig, drilled) == shortfall(rig, plan)
}

// A team that names its usual rig is never left without a rig, or sent to some third one.
pub proof fn the_usual_rig_is_the_only_new_advice(plan: Plan, usual: Rig) {
  require plan.usual_rig is none

  spec advice = recommend(Plan { ..plan, usual_rig: usual })
  claim advice == if is_workable(usual, plan) { some(usual) } else { recommend(plan) }
  claim (advice is none) == (recommend(plan) is none)
}
