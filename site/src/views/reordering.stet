// What the buttons that reorder the pulleys have in common.
import ../planner
import ../rules/spoiling { Spoiled }

pub view OrderWarning(spoiled: List<Spoiled>) {
  if not spoiled.is_empty() { <strong class="spoils">{warning(spoiled)}</strong> }
}

fn warning(spoiled: [Spoiled]) -> Text {
  var pitches = Map<Text, List<Text>>()
  for one in spoiled {
    pitches.get_or_insert(one.rig.title(), []).push("{one.index + 1}")
  }

  harms = pitches.map((title, numbers) => "the {title} too heavy{on_pitches(numbers)}")
  "That would make {harms.join(", and ")}."
}

fn on_pitches(numbers: [Text]) -> Text {
  if not planner.has_several_pitches { return "" }
  last = numbers.size - 1
  if last == 0 { return " on pitch {numbers[0]}" }
  " on pitches {numbers[..last].join(", ")} and {numbers[last]}"
}
