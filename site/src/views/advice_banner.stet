// The recommendation. It gives no effort, since a worse pulley can change it to a stronger rig, and
// the effort on the page would then fall.
import icons { Icon }
import ../planner
import ../rules/advice { easiest_to_pull, haulers_needed, recommend, shortfall }
import ../rules/needs { pulleys_needed, resets, rope_needed, shortened_to }
import ../rules/plan { Plan }
import ../rules/rig { Rig }
import ./offers { OtherOrderOffer, SplitOffer }
import ./words { missing_gear, rigged_over }

pub view AdviceBanner(plan: Plan) {
  live best = recommend(plan)

  <section
    class="advice"
    class.stuck={@best is none}
    class.ideal={plan.is_frictionless}
    aria-label="Recommendation"
  >
    <Icon name={if @best is none { icons.triangle_alert } else { icons.mountain_snow }}/>
    <div role="status">
      if planner.has_several_pitches { <small>{planner.selected_name}</small> }
      <h2>{heading(@best, plan)}</h2>
      <p>
        if plan.is_frictionless { "Friction is off, so don't plan a real haul by this. " }
        if @best is some(rig) { {reason_for(rig, plan)} } else { {what_to_change(plan)} }
      </p>
      if plan.usual_rig is some(usual) and @best != usual { <p>{why_not(usual, plan)}</p> }
    </div>
    if @best is some(rig) {
      <button disabled={rig == plan.rig} on.click={planner.choose(rig)}>
        if rig == plan.rig { "Shown below" } else { "Show this rig" }
      </button>
    }
  </section>
  <OtherOrderOffer plan={plan} recommended={@best}/>
  <SplitOffer plan={plan}/>
}

fn heading(best: Rig?, plan: Plan) -> Text {
  match (best, plan.is_frictionless) {
    (some(rig), false) => "Recommended: {rig.title()}"
    (some(rig), true) => "On paper only: {rig.title()}"
    (none, false) => "No rig will do"
    (none, true) => "No rig will do, even on paper"
  }
}

fn reason_for(rig: Rig, plan: Plan) -> Text {
  pulleys = pulleys_needed(rig, plan).with_noun("pulley", "pulleys")
  pauses = resets(rig, plan).with_noun("reset", "resets")
  start = shortened_to(rig, plan).map(meters => "It's {rigged_over(meters)}, and") else "It"
  needs = "{start} takes {pulleys}, {rope_needed(rig, plan)} m of rope and {pauses}."
  if rig == plan.usual_rig { return "It's your usual rig. {needs}" }
  if plan.is_frictionless { return needs }
  "The simplest rig that {plan.haulers.with_noun("hauler", "haulers")} can pull with this gear. {needs}"
}

// What stops the team from using its usual rig.
fn why_not(usual: Rig, plan: Plan) -> Text {
  short = shortfall(usual, plan)
  start = "Your usual rig, the {usual.title()}, is"
  gear = missing_gear(short).join(" and ")
  if short.newtons == 0 { return "{start} {gear} here." }
  "{start} too heavy here.{if short.can_be_built() { "" } else { " It's also {gear}." }}"
}

fn what_to_change(plan: Plan) -> Text {
  if easiest_to_pull(plan) is some(rig) {
    "The easiest that you have the gear for, the {rig.title()}, needs {haulers_needed(rig, plan)} haulers."
  } else if shortfall(Rig(:direct), plan).pulleys > 0 {
    "The redirect needs a pulley, and the bag is empty."
  } else {
    "Even a direct pull needs {rope_needed(Rig(:direct), plan)} m of rope."
  }
}
