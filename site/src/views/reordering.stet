// What the buttons that reorder the pulleys have in common.
import widgets/toasts
import ../planner
import ../rules/order { best_order }
import ../rules/rig { Rig }
import ../rules/spoiling { Spoiled, spoiled_by }
import ./press

// Shows this rig in its best order. `spoiled` is what the warning beside it says.
pub view ReorderButton(rig: Rig, spoiled: List<Spoiled>, children: view(), ...button) {
  // A typed number counts just before the click, and can change the warning.
  live warned_of = press.snapshot(spoiled)

  <button
    ...
    on.mousedown={@warned_of.remember()}
    on.click={reorder_for(rig, @warned_of.before(event))}
  >
    children()
  </button>
}

fn reorder_for(rig: Rig, warned_of: [Spoiled]) {
  (route, index) = planner.latest()
  order = best_order(rig, route.plan_on(route.pitches[index]))
  spoiled = spoiled_by(order, route)
  if spoiled.all(one => warned_of.has(one)) {
    planner.change(it => (it.bag, it.rig) = (order, rig))
  } else {
    toasts.show("The pulleys weren't moved. {warning(spoiled)}")
  }
}

pub view OrderWarning(spoiled: List<Spoiled>) {
  if not spoiled.is_empty() { <strong class="spoils">{warning(spoiled)}</strong> }
}

fn warning(spoiled: [Spoiled]) -> Text {
  var pitches = Map<Text, List<Text>>()
  for one in spoiled {
    pitches.get_or_insert(one.rig.title(), []).push("{one.index + 1}")
  }

  harms = pitches.map((title, numbers) => "the {title} too heavy{on_pitches(numbers)}")
  "That would make {harms.join(", and ")}."
}

fn on_pitches(numbers: [Text]) -> Text {
  if not planner.has_several_pitches { return "" }
  last = numbers.size - 1
  if last == 0 { return " on pitch {numbers[0]}" }
  " on pitches {numbers[..last].join(", ")} and {numbers[last]}"
}
