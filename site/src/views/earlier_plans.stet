// The routes that have been replaced, any of which can be brought back.
import icons { Icon }
import widgets/toasts
import ../planner
import ../rules/route { Route }

pub view EarlierPlans() {
  if not planner.earlier_routes.is_empty() {
    <section class="panel earlier" tabindex="-1">
      <h2>"Earlier plans"</h2>
      <p class="hint">"Choose one to bring it back. The plan on the page is then kept here."</p>
      <ul>
        for i, route in planner.earlier_routes key i { <EarlierRoute route={route}/> }
      </ul>
    </section>
  }
}

view EarlierRoute(route: Route) {
  live name = match route.pitches {
    [only] => "{route.load} kg, {only.haul_length} m at {only.slope}°"
    else => "{route.load} kg, {route.length()} m in {route.pitches.size} pitches"
  }

  <li>
    <button
      class="ghost bring-back"
      aria-label="Bring back {@name}"
      on.click={_ = planner.open(route)}
    >
      <b>{@name}</b>
      <span class="hint">
        "{route.rig.title()}, {route.haulers.with_noun("hauler", "haulers")}"
      </span>
    </button>
    <button class="ghost icon small" aria-label="Forget {@name}" on.click={forget(route)}>
      <Icon name={icons.x}/>
    </button>
  </li>
}

action forget(route: Route) {
  overlap if running

  planner.forget(route)
  if await toasts.show_with_button("Forgot that plan.", "Undo") { planner.shelve(route) }
}
