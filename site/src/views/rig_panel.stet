// The chosen rig: its picker, its drawing and a few words on how to build it.
import ../planner
import ../player
import ../rules/advice { shortfall }
import ../rules/plan { Plan }
import ../rules/rig { Arrangement }
import ./diagram { Diagram }
import ./figures { EffortFigures }
import ./playback { Playback }
import ./rig_picker { RigPicker }
import ./words { Unit, verdict }

pub view RigPanel(plan: Plan) {
  var unit = Unit.newtons
  live short = shortfall(plan.rig, plan)

  <section class="panel" id="rig">
    <RigPicker/>
    <header>
      <h2>{plan.rig.title()}</h2>
      if planner.has_several_pitches { <span class="badge">"Pitch {planner.selected + 1}"</span> }
      <span
        class="badge verdict"
        class.success={@short.is_nothing()}
        class.danger={not @short.is_nothing()}
      >
        {verdict(@short, plan)}
      </span>
      <div class="segmented" role="group" aria-label="Show tension in">
        for choice in Unit.all {
          <button class="small" aria-pressed={@unit == choice} on.click={@unit = choice}>
            {choice.label}
          </button>
        }
      </div>
    </header>
    <EffortFigures plan={plan}/>
    <div class="on-screen"><Diagram plan={plan} unit={@unit} now={player.now}/></div>
    // A reset hides the labels, so a printed rig is always stretched out and ready.
    <div class="in-print"><Diagram plan={plan} unit={@unit} now={player.timeline.at(0)}/></div>
    <Playback/>
    <p class="hint how-to">{how_to_build(plan)}</p>
  </section>
}

table reeving(arrangement: Arrangement) -> Str {
  :direct => "Haul straight on the stretcher's line."
  :two    => "Tie a rope to the anchor, and lead it through a pulley on a rope grab."
  :three  => "Lead the line through a pulley on the anchor, and back through one on a rope grab."
  :four   => "Tie a rope to the anchor, and weave it through two pulleys on a rope grab and one on the anchor."
  :five   => "Weave the line through two pulleys on the anchor and two on a rope grab."
}

fn how_to_build(plan: Plan) -> Text {
  var sentences: List<Text> = [reeving(plan.rig.base)]
  if plan.rig.is_stacked() {
    sentences.push("Then build a {plan.rig.top.ratio()} on its last strand.")
  }

  if plan.is_redirected {
    sentences.push("One more pulley on the anchor turns the pull downhill.")
  }

  if plan.edge != :clear {
    sentences.push("The tensions here are those above the edge.")
  }

  sentences.join(" ")
}
