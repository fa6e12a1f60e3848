// The mountainside, at the slope that's planned, with the stretcher on its way up to the team.
import ../rules/plan { Edge, Plan }
import ./glyphs { Hauler, Stretcher }

// The slope turns about its middle, so both of its ends stay in the picture at any angle.
const middle_x = 118.0
const middle_y = 134.0
const half_slope = 74.0

// The rope runs this far above the ground, and the glyphs are shrunk to suit.
const rope_height = 7.0
const stretcher_scale = 0.7
const hauler_scale = 0.8

pub view Scene(plan: Plan, climbed: F64) {
  angle = F64(plan.slope).to_radians()
  (lip_x, lip_y) = (middle_x + half_slope * angle.cos(), middle_y - half_slope * angle.sin())
  (foot_x, foot_y) = (lip_x - 400.0 * angle.cos(), lip_y + 400.0 * angle.sin())
  below_lip = 6.0 + (1.0 - climbed) * 92.0
  over_edge = if plan.edge == :clear { "" } else { ". {plan.edge.label} at the top" }

  <svg
    viewBox="0 0 300 220"
    role="img"
    aria-label="A stretcher of {plan.load} kg on a slope of {plan.slope}°{over_edge}"
  >
    <Mountains/>
    <path
      class="ground ground-{plan.ground.name}"
      d="M {foot_x} {foot_y} L {lip_x} {lip_y} H 320 V 640 H {foot_x} z"
    />
    <g transform="translate({lip_x} {lip_y}) rotate({F64(-plan.slope) / 2.0})">
      <Lip edge={plan.edge}/>
    </g>
    <g class="slope" transform="translate({lip_x} {lip_y}) rotate({-plan.slope})">
      <path class="rope" d="M {-below_lip} {-rope_height} H 0"/>
      <g
        class="patient"
        transform="translate({-below_lip} {-rope_height}) scale({stretcher_scale})"
      >
        <Stretcher/>
      </g>
    </g>
    <path
      class="rope"
      d="M {lip_x - rope_height * angle.sin()} {lip_y - rope_height * angle.cos()} Q {lip_x - 4.0} {lip_y - 10.0} {lip_x + 12.0} {lip_y - 12.0}"
    />
    <g transform="translate({lip_x} {lip_y})">
      <Ledge haulers={plan.haulers} room={300.0 - lip_x} is_redirected={plan.is_redirected}/>
    </g>
    <text x="288" y="207">"{plan.slope}°"</text>
  </svg>
}

// What the rope runs over at the top of the slope.
view Lip(edge: Edge) {
  match edge {
    :clear => {}
    :roller => <g class="edge edge-roller">
      <path d="M -9 4 L 0 -2 L 9 4 z"/>
      <circle cy="-2" r="6"/>
      <circle cy="-2" r="1"/>
    </g>
    :padded => <path
      class="edge edge-padded"
      d="M -15 5 Q -14 -8 0 -8 Q 14 -8 15 5 Q 0 -1 -15 5 z"
    />
    :rock => <path
      class="edge edge-rock"
      d="M -15 9 L -11 -2 L -5 -3 L 0 -9 L 7 -5 L 13 0 L 14 10 L 0 15 z"
    />
  }
}

// The anchor and the team, drawn from the lip of the slope. The team stands beyond the anchor,
// unless a redirect has it pulling back toward the lip.
view Ledge(haulers: Int, room: F64, is_redirected: Bool) {
  hands = -22.0 * hauler_scale
  (stake, away) = if is_redirected { (room - 10.0, -1.0) } else { (18.0, 1.0) }
  first = stake + away * 18.0
  step = away * min(19.0, (room - 46.0) / F64(haulers))

  <path class="rope" d="M 12 -12 H {stake - 4.0} L {first} {hands} h {step * F64(haulers - 1)}"/>
  <path class="stake" d="M {stake} 2 V -20"/>
  <circle class="pulley" cx={stake - 4.0} cy="-12" r="4"/>
  for number in reverse 0..haulers key number {
    x = first + step * F64(number)
    <g transform="translate({x} {hands}) scale({away * hauler_scale} {hauler_scale})"><Hauler/></g>
  }
}

table FlagColor | fill: Literal {
  blue          | "#2f6fc4"
  white         | "#ffffff"
  red           | "#d12f3f"
  green         | "#2e9e5b"
  yellow        | "#f7b91e"
}

view Mountains() {
  <defs>
    <linearGradient id="sky" x2="0" y2="1">
      <stop class="zenith" offset="0"/>
      <stop class="horizon" offset="0.75"/>
    </linearGradient>
  </defs>
  <rect width="300" height="220" fill="url(#sky)"/>
  <path
    class="snow"
    d="M -5 105 L 28 72 L 42 84 L 78 40 L 92 58 L 101 52 L 138 96 L 172 66 L 190 78 L 236 28 L 262 62 L 274 54 L 305 90 V 220 H -5 z"
  />
  <path
    class="shade"
    d="M 78 40 L 72 74 L 86 92 L 76 140 H 160 L 138 96 L 101 52 L 92 58 z M 236 28 L 230 66 L 244 88 L 232 140 H 305 V 90 L 274 54 L 262 62 z M 28 72 L 22 104 L 34 140 H 56 L 42 84 z"
  />
  <path
    class="ridge"
    d="M -5 132 L 30 112 L 62 130 L 104 108 L 150 128 L 200 104 L 250 122 L 305 106 V 220 H -5 z"
  />

  // A string of prayer flags sags across the corner.
  <path class="string" d="M 0 34 Q 70 36 140 0"/>
  for number in 0..10 {
    along = (F64(number) + 0.3) / 10.5
    y = 34.0 * (1.0 - along) * (1.0 - along) + 72.0 * along * (1.0 - along)
    <rect
      width="9"
      height="11"
      fill={FlagColor.all[number % 5].fill}
      transform="translate({140.0 * along} {y}) skewY({-30.0 * along})"
    />
  }
}
