// The whole route at a glance: the rig for all of it, and what the chosen rig would take.
import ../planner
import ../rules/route { Route }
import ../rules/whole_route {
  hardest_pitch, haulers_for_route, pulleys_to_carry, rig_for_fewest_haulers, rig_for_route,
  rope_to_carry, total_resets,
}
import ./pitch_table { PitchTable }
import ./route_profile { RouteProfile }

pub view RouteSummary(route: Route) {
  <section class="panel" id="route" aria-label="The route">
    <h2>"The route"</h2>
    <div class="overview">
      <RouteProfile pitches={route.pitches} selected={planner.selected}/>
      <div class="findings"><RouteAdvice route={route}/><Totals route={route}/></div>
    </div>
    <PitchTable route={route}/>
  </section>
}

// Like the banner, this gives no effort, since more friction can change it to a stronger rig.
view RouteAdvice(route: Route) {
  live best = rig_for_route(route)

  <div class="route-advice" class.stuck={@best is none} class.ideal={route.is_frictionless}>
    <div role="status">
      <h3>
        match (@best, route.is_frictionless) {
          (some(rig), false) => "For the whole route: {rig.title()}"
          (some(rig), true) => "For the whole route, on paper only: {rig.title()}"
          (none, false) => "No one rig does every pitch"
          (none, true) => "No one rig does every pitch, even on paper"
        }
      </h3>
      <p>
        if route.is_frictionless { "Friction is off, so don't plan a real haul by this. " }
        if @best is none {
          {what_to_change(route)}
        } else if @best == route.usual_rig {
          "It's your usual rig. It works on every pitch."
        } else {
          "It's the simplest rig that works on every pitch."
        }
      </p>
    </div>
    if @best is some(rig) {
      <button class="primary" disabled={rig == route.rig} on.click={planner.choose(rig)}>
        if rig == route.rig { "Chosen" } else { "Choose this rig" }
      </button>
    }
  </div>
}

fn what_to_change(route: Route) -> Text {
  rig = rig_for_fewest_haulers(route) else return "No rig has the gear for every pitch."
  "The {rig.title()} would with {haulers_for_route(rig, route)} haulers."
}

view Totals(route: Route) {
  live rope = rope_to_carry(route.rig, route)
  live pulleys = pulleys_to_carry(route.rig, route)

  <div class="totals">
    <h3>"With the {route.rig.title()}"</h3>
    <dl>
      <div><dt>"Total length"</dt><dd>"{route.length().with_commas()} m"</dd></div>
      <div><dt>"Total resets"</dt><dd>{total_resets(route.rig, route).with_commas()}</dd></div>
      <div class.short={@rope > route.rope}><dt>"Rope to carry"</dt><dd>"{@rope} m"</dd></div>
      <div class.short={@pulleys > route.bag.pulleys.size}>
        <dt>"Pulleys to carry"</dt><dd>"{@pulleys}"</dd>
      </div>
      <div><dt>"Hardest"</dt><dd>"Pitch {hardest_pitch(route.rig, route) + 1}"</dd></div>
    </dl>
  </div>
}
