// The controls that select a pitch, and that change which pitches the route has.
import icons { Icon }
import widgets/tabs
import ../planner
import ./replacing { remove_pitch }

pub view AddPitch() {
  <button
    class="small"
    disabled={planner.route.adding(planner.selected) is none}
    on.click={planner.add_pitch()}
  >
    <Icon name={icons.plus}/>"Add a pitch"
  </button>
}

// The tabs are for the panel whose id is "pitches".
pub view PitchTabs() {
  <div class="pitch-controls">
    <tabs.Tabs
      id="pitches"
      aria-label="Pitches, from the bottom"
      items={List.filled_by(planner.route.pitches.size, index => index)}
      selected={planner.selected}
      on.select={planner.select(value)}
    >
      view label(index) { <span class="sr-only">"Pitch "</span>"{index + 1}" }
    </tabs.Tabs>
    <div class="buttons">
      <MoveButton step={-1}>"Move down"</MoveButton>
      <MoveButton step={1}>"Move up"</MoveButton>
      <button class="small" aria-label="Remove this pitch" on.click={remove_pitch()}>
        "Remove"
      </button>
    </div>
  </div>
}

view MoveButton(step: Int, children: view()) {
  <button
    class="small"
    disabled={planner.route.moving(planner.selected, planner.selected + step) is none}
    on.click={planner.move_pitch(step)}
  >
    children()
  </button>
}
