// The picture of the whole route, with the selected pitch picked out.
import ../drawing/profile { Leg, legs, sheet_height, sheet_width }
import ../rules/route { Pitch, Pitches }

pub view RouteProfile(pitches: Pitches, selected: Size) {
  live drawn = legs(pitches)

  <svg
    viewBox="0 0 {sheet_width} {sheet_height}"
    role="img"
    aria-label="The route's profile, from the bottom: {describe(pitches)}"
  >
    <path class="hillside" d={outline(@drawn)}/>
    for i, leg in @drawn key i { <path class="leg" d={line(leg)}/> }
    for i, leg in @drawn key i {
      <Marks leg={leg} pitch={pitches[i]} number={i + 1} is_selected={i == selected}/>
    }
    // This is drawn last, or the dots would hide a short pitch.
    if @drawn.get(selected) is some(leg) { <path class="highlight" d={line(leg)}/> }
  </svg>
}

// A pitch's number stands off from its middle, and a dot marks its top.
view Marks(leg: Leg, pitch: Pitch, number: Int, is_selected: Bool) {
  angle = F64(pitch.slope).to_radians()

  <circle cx={leg.top().0} cy={leg.top().1} r="3"/>
  if leg.has_room_for_a_number() {
    <text
      class.selected={is_selected}
      x={leg.x + leg.run / 2.0 - 12.0 * angle.sin()}
      y={leg.y - leg.rise / 2.0 - 12.0 * angle.cos()}
      dy="0.35em"
    >
      "{number}"
    </text>
  }
}

fn line(leg: Leg) -> Text { "M {leg.x} {leg.y} l {leg.run} {-leg.rise}" }

fn outline(drawn: [Leg]) -> Text {
  climb = drawn.map(leg => "l {leg.run} {-leg.rise}").join(" ")
  "M 0 {sheet_height} V {drawn[0].y} H {drawn[0].x} {climb} H {sheet_width} V {sheet_height} z"
}

fn describe(pitches: [Pitch]) -> Text {
  pitches.map(pitch => "{pitch.haul_length} m at {pitch.slope}°").join(", ")
}
