// The controls that select a pitch, and that change which pitches the route has.
import icons { Icon }
import widgets/tabs
import ../planner
import ../rules/route { most_pitches }
import ../rules/split { can_split }
import ./replacing { remove_pitch, split_pitch }

pub view AddPitch() {
  <button
    class="small"
    disabled={planner.route.adding(planner.selected) is none}
    on.click={planner.add_pitch()}
  >
    <Icon name={icons.plus}/>"Add a pitch"
  </button>
}

// The tabs are for the panel whose id is "pitches".
pub view PitchTabs() {
  <div class="pitch-controls">
    <tabs.Tabs
      id="pitches"
      aria-label="Pitches, from the bottom"
      items={List.filled_by(planner.route.pitches.size, index => index)}
      selected={planner.selected}
      on.select={planner.select(value)}
    >
      view label(index) { <span class="sr-only">"Pitch "</span>"{index + 1}" }
    </tabs.Tabs>
    <div class="buttons">
      <MoveButton step={-1}>"Move down"</MoveButton>
      <MoveButton step={1}>"Move up"</MoveButton>
      <button class="small" aria-label="Remove this pitch" on.click={remove_pitch()}>
        "Remove"
      </button>
    </div>
  </div>
}

view MoveButton(step: Int, children: view()) {
  <button
    class="small"
    disabled={planner.route.moving(planner.selected, planner.selected + step) is none}
    on.click={planner.move_pitch(step)}
  >
    children()
  </button>
}

pub view SplitButtons() {
  <div class="pitch-controls" role="group" aria-label="Split this pitch">
    <span>"Split this pitch into"</span>
    <div class="buttons">
      for count in 2..=most_pitches {
        <button
          class="small"
          aria-label="Split into {count} pieces"
          disabled={not can_split(planner.route, planner.selected, count)}
          on.click={split_pitch(count)}
        >
          "{count}"
        </button>
      }
    </div>
  </div>
}
