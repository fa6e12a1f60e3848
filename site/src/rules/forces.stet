// The forces in a rig on a planned haul, in newtons. They're rounded up, so none is understated.
import ./bag { Tag, is_no_better, lowering_a_pulley_worsens_the_bag, worse_bag_gives_worse_lineup }
import ./by_hand
import ./plan { Haulers, Plan, RigLoad, TeamPull }
import ./rig { Rig }
import ./tension { Efficiency, Share, Tensions, delivered, tensions, whole_pull }

pub data Forces {
  // The tension in the stretcher's line, above any edge.
  load: RigLoad,
  shares: Tensions,
  // The share of the haulers' pull that reaches the stretcher, which is the real advantage.
  gain: Share,
} where gain >= whole_pull / 10

pub fn forces(rig: Rig, plan: Plan) -> Forces {
  claim never panics
  claim terminates
  claim result.load == plan.rig_load()
  claim result.gain == delivered(rig, plan.is_redirected, plan.lineup())
  claim result.shares == tensions(rig, plan.is_redirected, plan.lineup())

  shares = tensions(rig, plan.is_redirected, plan.lineup())
  Forces { load: plan.rig_load(), gain: shares.on_load(), shares }
}

// The tension in a strand that has this share of the haulers' pull.
pub fn Forces.newtons(self, share: Share) -> Int {
  claim (result - 1) * @gain < @load * share <= result * @gain

  scaled(@load, share, @gain)
}

// `force` × `share` ÷ `whole`, rounded up unless it's exactly whole.
fn scaled(force: RigLoad, share: Share, whole: Share) -> Int {
  require whole >= whole_pull / 10

  Int((force * share + whole - 1) / whole)
}

// What the haulers have to pull between them.
pub fn Forces.effort(self) -> Int {
  // It's enough to move the load, and a newton less wouldn't be.
  claim (result - 1) * @gain < @load * whole_pull <= result * @gain

  @newtons(whole_pull)
}

pub fn Forces.effort_each(self, haulers: Haulers) -> Int {
  // If each pulls this much the load moves, and with a newton less each it doesn't.
  claim (result - 1) * haulers < @effort() <= result * haulers

  @effort().ceil_div(haulers)
}

// The anchor holds the whole load whenever the team lets go. A redirect adds the team's own pull.
pub fn Forces.on_anchor(self, is_redirected: Bool) -> Int {
  @load + (if is_redirected { @effort() } else { 0 })
}

// The tension in the line if the team gives this pull while the stretcher is caught on a rock.
pub fn Forces.on_snag(self, pull: TeamPull) -> Int {
  // It's no less than the line holds anyway, or than the team can put on it, and it's one of those.
  claim result >= @load and result * whole_pull >= pull * @gain
  claim result == @load or (result - 1) * whole_pull < pull * @gain

  max(@load, scaled(pull, @gain, whole_pull))
}

// A gain such as "2.71:1". Only one that's exactly whole is shown as whole.
pub fn gain_text(gain: Share) -> Text {
  if gain % whole_pull == 0 { "{gain / whole_pull}:1" } else { "{hundredths_text(gain)}:1" }
}

// A share such as "0.90", rounded down.
pub fn hundredths_text(share: Share) -> Text {
  "{share / whole_pull}.{Int(share % whole_pull * 100 / whole_pull).zero_pad(2)}"
}

// The percentage of the promised advantage that survives, rounded down.
pub fn Forces.surviving_percent(self, rig: Rig) -> Int {
  Int(@gain * 100 / (rig.promised() * whole_pull))
}

// Friction is zero if it's switched off, or if the bag holds only perfect pulleys.
spec fn has_no_friction(plan: Plan) -> Bool {
  plan.is_frictionless
    or (plan.bag.pulleys.size > 0 and every pulley in plan.bag.pulleys { pulley.efficiency == 100 })
}

// With friction set to zero, every rig shows its exact whole-number advantage.
pub proof fn no_friction_keeps_the_promise(rig: Rig, plan: Plan) {
  require has_no_friction(plan)

  spec promised = by_hand.advantage(rig)
  claim rig.promised() == promised
  claim forces(rig, plan).gain == promised * whole_pull
  claim gain_text(forces(rig, plan).gain) == "{promised}:1"
  claim forces(rig, plan).surviving_percent(rig) == 100

  tension.perfect_pulleys_deliver_the_promise(rig, plan.is_redirected, plan.lineup())
}

// Making any pulley less efficient, or several at once, never lowers the effort shown.
pub proof fn worse_pulleys_never_lower_the_effort(rig: Rig, worse: Plan, better: Plan) {
  require worse == Plan { ..better, bag: worse.bag } and is_no_better(worse.bag, better.bag)
  claim forces(rig, worse).gain <= forces(rig, better).gain
  claim forces(rig, worse).effort() >= forces(rig, better).effort()
  claim forces(rig, worse).effort_each(worse.haulers)
    >= forces(rig, better).effort_each(better.haulers)

  // The stand-ins for missing pulleys get no better either, so no place in the rig does.
  worse_bag_gives_worse_lineup(worse.bag, better.bag)
  tension.worse_pulleys_deliver_no_more(rig, better.is_redirected, worse.lineup(), better.lineup())
}

// The same, for the very change that a pulley's dial makes.
pub proof fn turning_a_pulley_down_never_lowers_the_effort(
  rig: Rig,
  plan: Plan,
  tag: Tag,
  efficiency: Efficiency,
) {
  require every pulley in plan.bag.pulleys {
    if pulley.tag == tag { efficiency <= pulley.efficiency }
  }

  spec worse = Plan { ..plan, bag: plan.bag.with_efficiency(tag, efficiency) }
  claim forces(rig, worse).effort() >= forces(rig, plan).effort()
  claim forces(rig, worse).effort_each(plan.haulers) >= forces(rig, plan).effort_each(plan.haulers)

  // The dial gives a bag that's no better, so the rule above applies.
  lowering_a_pulley_worsens_the_bag(plan.bag, tag, efficiency)
  worse_pulleys_never_lower_the_effort(rig, worse, plan)
}

// A rougher edge never lowers the effort shown, and no edge changes a rig's real advantage.
pub proof fn a_rougher_edge_never_lowers_the_effort(rig: Rig, rough: Plan, smooth: Plan) {
  require rough == Plan { ..smooth, edge: rough.edge }
  require by_hand.passed_on_by(rough.edge) <= by_hand.passed_on_by(smooth.edge)
  claim forces(rig, rough).gain == forces(rig, smooth).gain
  claim forces(rig, rough).effort() >= forces(rig, smooth).effort()
  claim forces(rig, rough).effort_each(rough.haulers)
    >= forces(rig, smooth).effort_each(smooth.haulers)
}
