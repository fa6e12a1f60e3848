// A bar as long as the promised advantage, which shows the part that each pulley takes.
import ../rules/forces { forces }
import ../rules/losses { losses }
import ../rules/plan { Plan }
import ../rules/tension { Share, whole_pull }

pub view FrictionBar(plan: Plan) {
  live found = forces(plan.rig, plan)
  live lost = losses(plan.rig, plan)
  live promised: Share = plan.rig.promised() * whole_pull

  <div class="friction">
    <h2>
      "{@found.surviving_percent(plan.rig)}% of the promised {plan.rig.promised()}:1 survives"
    </h2>
    <div class="bar" aria-hidden="true">
      <span class="kept" style.width="{percent(@found.gain, @promised)}%">"Survives"</span>
      for place, loss in @lost if loss > 0 key place {
        <span class="lost" style.width="{percent(loss, @promised)}%">{letter_at(place, plan)}</span>
      }
    </div>
    <p class="hint">{describe(@lost, plan)}</p>
  </div>
}

fn percent(share: Share, whole: Share) -> F64 { (F64(share) * 100.0 / F64(whole)).round_to(2) }

fn letter_at(place: Int, plan: Plan) -> Text { plan.bag.pulleys.get(place)?.letter() else "?" }

fn describe(lost: [Share], plan: Plan) -> Text {
  var parts = List<Text>()
  for place, loss in lost {
    if loss > 0 {
      parts.push("{letter_at(place, plan)} takes {(F64(loss) / F64(whole_pull)).to_fixed(2)}")
    }
  }

  if parts.is_empty() { "No pulley takes any of it." } else { "Pulley {parts.join(", ")}." }
}
