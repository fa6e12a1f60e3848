import ../planner
import ../rules/rig { Arrangement, Rig }

pub view RigPicker() {
  live chosen = planner.plan.rig

  <div class="picker">
    <div role="group" aria-label="Arrangement">
      <span>"Arrangement"</span>
      <div class="segmented">
        for base in Arrangement.all {
          <button
            aria-label="{base.ratio()} {base.nickname}"
            aria-pressed={@chosen.base == base}
            on.click={planner.change(it => it.rig = Rig(base, top: it.rig.top))}
          >
            {base.ratio()}
          </button>
        }
      </div>
    </div>
    <div role="group" aria-label="Stacked on it">
      <span>"Stacked on it"</span>
      <div class="segmented">
        for top in Arrangement.all {
          <button
            aria-label={if top == :direct { "Stack none" } else { "Stack {top.ratio()}" }}
            aria-pressed={@chosen.top == top}
            disabled={@chosen.base == :direct and top != :direct}
            on.click={planner.change(it => it.rig = Rig(it.rig.base, top: top))}
          >
            if top == :direct { "None" } else { {top.ratio()} }
          </button>
        }
      </div>
    </div>
  </div>
}
