// The figures that the instructor plans by, for the rig that's chosen.
import ../rules/advice { shortfall }
import ../rules/forces { forces, gain_text }
import ../rules/needs { pulleys_needed, resets, rope_needed, rope_pulled, shortened_to }
import ../rules/plan { Plan }
import ./words { kilograms, newtons, rigged_over }

pub view EffortFigures(plan: Plan) {
  live found = forces(plan.rig, plan)
  live short = shortfall(plan.rig, plan)
  live effort_each = @found.effort_each(plan.haulers)

  <dl class="headline">
    <Figure name="Real advantage" value={gain_text(@found.gain)}>
      "{plan.rig.promised()}:1 on paper"
    </Figure>
    <Figure name="Effort" value={newtons(@found.effort())} is_short={@short.newtons > 0}>
      if @short.newtons > 0 { "Over" } else { "Within" }
      " the team's {newtons(plan.team_pull())}"
    </Figure>
    <Figure name="Each hauler" value={newtons(@effort_each)} is_short={@short.newtons > 0}>
      "Like lifting {kilograms(@effort_each)}"
    </Figure>
    <Figure name="Resets" value={resets(plan.rig, plan).with_commas()}>
      "{rope_pulled(plan.rig, plan).with_commas()} m of rope to pull"
    </Figure>
  </dl>
}

pub view GearFigures(plan: Plan) {
  live found = forces(plan.rig, plan)
  live short = shortfall(plan.rig, plan)

  <dl>
    <Figure
      name="Rope needed"
      value="{rope_needed(plan.rig, plan)} m"
      is_short={@short.meters_of_rope > 0}
    >
      if @short.meters_of_rope > 0 { "Only " }
      "{plan.rope} m carried"
      if shortened_to(plan.rig, plan) is some(meters) { ", so it's {rigged_over(meters)}" }
    </Figure>
    <Figure
      name="Pulleys needed"
      value="{pulleys_needed(plan.rig, plan)}"
      is_short={@short.pulleys > 0}
    >
      if @short.pulleys > 0 { "Only " }
      "{plan.bag.pulleys.size} carried"
    </Figure>
    <Figure name="On the anchor" value={newtons(@found.on_anchor(plan.is_redirected))}>
      "At most, in a steady haul"
    </Figure>
    <Figure name="If it snags" value={newtons(@found.on_snag(plan.team_pull()))}>
      "On the line, at full pull"
    </Figure>
  </dl>
}

view Figure(name: Str, value: Str, children: view(), is_short: Bool = false) {
  <div class="figure" class.short={is_short}>
    <dt>{name}</dt>
    <dd class="amount">{value}</dd>
    <dd class="hint">children()</dd>
  </div>
}
