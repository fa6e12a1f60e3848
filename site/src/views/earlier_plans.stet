// The plans that have been replaced, any of which can be brought back.
import icons { Icon }
import widgets/toasts
import ../planner
import ../rules/route { Route }

pub view EarlierPlans() {
  if not planner.earlier_plans.is_empty() {
    <section class="panel earlier" tabindex="-1">
      <h2>"Earlier plans"</h2>
      <p class="hint">"Choose one to bring it back. The plan on the page is then kept here."</p>
      <ul>
        for i, plan in planner.earlier_plans key i { <EarlierPlan plan={plan}/> }
      </ul>
    </section>
  }
}

view EarlierPlan(plan: Route) {
  live name = match plan.pitches {
    [only] => "{plan.load} kg, {only.haul_length} m at {only.slope}°"
    else => "{plan.load} kg, {plan.length()} m in {plan.pitches.size} pitches"
  }

  <li>
    <button
      class="ghost bring-back"
      aria-label="Bring back {@name}"
      on.click={_ = planner.open(plan)}
    >
      <b>{@name}</b>
      <span class="hint">"{plan.rig.title()}, {plan.haulers.with_noun("hauler", "haulers")}"</span>
    </button>
    <button class="ghost icon small" aria-label="Forget {@name}" on.click={forget(plan)}>
      <Icon name={icons.x}/>
    </button>
  </li>
}

action forget(plan: Route) {
  overlap if running

  planner.forget(plan)
  if await toasts.show_with_button("Forgot that plan.", "Undo") { planner.shelve(plan) }
}
