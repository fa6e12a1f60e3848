// On a phone the controls are a long way below the drawing, so this keeps their effect in sight.
import ../planner
import ../rules/advice { shortfall }
import ../rules/forces { forces, gain_text }
import ../rules/plan { Plan }
import ./words { newtons, verdict }

pub view PocketSummary(plan: Plan) {
  live found = forces(plan.rig, plan)
  live short = shortfall(plan.rig, plan)

  <p class="pocket" class.short={not @short.is_nothing()}>
    <span>
      if planner.has_several_pitches { "Pitch {planner.selected + 1} · " }
      "{plan.rig.title()} gives {gain_text(@found.gain)}"
    </span>
    <b>"{newtons(@found.effort())} · {verdict(@short, plan)}"</b>
  </p>
}
