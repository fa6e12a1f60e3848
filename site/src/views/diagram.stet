// The drawing of the rig, with the tension on every strand.
import ../drawing/layout {
  Layout, Strand, Wheel, anchor_x, lane_y, lay_out, sheet_length, stretcher_x, wheel_radius,
}
import ../drawing/timeline { Instant }
import ../rules/forces { Forces, forces }
import ../rules/plan { Plan }
import ../rules/tension { Share }
import ./glyphs { Hauler, Stretcher }
import ./words { Unit }

// A narrow screen stands the drawing on end, with the anchor at the top.
var is_upright = false

task follow_screen_width {
  loop {
    @is_upright = Window.size().0 < 600
    await Window.wait_for(["resize"])
  }
}

pub view Diagram(plan: Plan, unit: Unit, now: Instant) {
  live found = forces(plan.rig, plan)
  live sheet = lay_out(plan.rig, plan.is_redirected, @found.shares, now.closed)

  <svg
    viewBox={frame(@sheet, @is_upright)}
    role="group"
    aria-label="{plan.rig.title()}, with each strand's tension"
    class.upright={@is_upright}
    class.resetting={now.phase == :resetting}
  >
    <g class="sheet">
      <Anchor sheet={@sheet} is_redirected={plan.is_redirected}/>
      for i, strand in @sheet.strands key i {
        <path
          class="rope rope-{strand.rope.name}"
          class.slack={strand.share == 0}
          d="M {strand.from} {lane_y(strand.lane)} H {strand.to}"
          stroke-width={thickness(strand.share, @found)}
        />
        if strand.to == anchor_x {
          <circle class="knot" cx={anchor_x} cy={lane_y(strand.lane)} r="6"/>
        }
      }
      for wheel in @sheet.wheels key wheel.place {
        <PulleyWheel wheel={wheel} plan={plan} rope_width={thickness(wheel.share, @found)}/>
      }
      for i, grab in @sheet.grabs key i {
        <path
          class="grab"
          transform="translate({grab.x} {lane_y(grab.lane)})"
          d="M -8 -7 l -2 14 M -2 -7 l -2 14 M 4 -7 l -2 14 M 10 -7 l -2 14"
        />
      }
      <g transform="translate({stretcher_x} 0)"><Stretcher/></g>
      <Team sheet={@sheet} plan={plan}/>
      for i, strand in @sheet.strands key i {
        <TensionLabel
          strand={strand}
          text={unit.tension(strand.share, @found)}
          is_held={i == @sheet.strands.size - 1}
        />
      }
    </g>
  </svg>
}

// The view box, which is never so small that a simple rig is blown up or the page jumps about.
fn frame(sheet: Layout, is_upright: Bool) -> Text {
  lanes = -lane_y(sheet.top_lane())
  breadth = max(lanes + 104.0, if is_upright { 380.0 } else { 304.0 })
  start = -(lanes + breadth) / 2.0
  if is_upright {
    "{start} {-sheet_length} {breadth} {sheet_length}"
  } else {
    "0 {start} {sheet_length} {breadth}"
  }
}

// A tighter strand is drawn thicker.
fn thickness(share: Share, found: Forces) -> F64 {
  2.5 + 5.5 * min(1.0, F64(share) / F64(found.gain))
}

// The haulers' strand passes the anchor by, unless it's redirected there.
view Anchor(sheet: Layout, is_redirected: Bool) {
  top = lane_y(sheet.top_lane()) + (if is_redirected { 0.0 } else { 14.0 })

  <rect class="rock" x={anchor_x} y={top} width="32" height={40.0 - top} rx="9"/>
  <text
    class="caption"
    transform="translate({anchor_x + 19.0} {top / 2.0 + 20.0}) rotate(90)"
    dy="0.35em"
  >
    if sheet.top_lane() > 0 { "ANCHOR" }
  </text>
}

view PulleyWheel(wheel: Wheel, plan: Plan, rope_width: F64) {
  carried = plan.bag.pulleys.get(wheel.place)
  (x, y, r) = (wheel.x, wheel.y(), wheel_radius)

  if wheel.grab is some(grab) {
    <path class="sling" d="M {grab.x} {lane_y(grab.lane)} Q {grab.x + 6.0} {y} {x - r} {y} H {x}"/>
  } else {
    <path class="sling" d="M {x} {y} H {anchor_x}"/>
    <circle class="knot" cx={anchor_x} cy={y} r="6"/>
  }
  <path
    class="rope rope-{wheel.rope.name}"
    stroke-width={rope_width}
    d="M {x} {y - r} A {r} {r} 0 0 {if wheel.grab is none { 1 } else { 0 }} {x} {y + r}"
  />
  <g transform="translate({x} {y})">
    <g class="wheel level" class.missing={carried is none}>
      <circle r={r - 3.0}/>
      <text class="letter" y="-2">{carried?.letter() else "?"}</text>
      <text y="12">"{plan.lineup()[wheel.place]}%"</text>
    </g>
  </g>
}

view Team(sheet: Layout, plan: Plan) {
  <g transform="translate({sheet.haulers_x} {lane_y(sheet.top_lane())})">
    <g class="level">
      <g transform="scale({if plan.is_redirected { -1.3 } else { 1.3 }} 1.3)"><Hauler/></g>
      <text class="head-count" x={if plan.is_redirected { -12 } else { 12 }} y="-32">
        "×{plan.haulers}"
      </text>
    </g>
  </g>
}

view TensionLabel(strand: Strand, text: Str, is_held: Bool) {
  <g transform="translate({strand.label_x(@is_upright)} {lane_y(strand.lane)})">
    <g
      class="tension level rope-{strand.rope.name}"
      class.held={is_held}
      class.slack={strand.share == 0}
    >
      <rect x="-35" y="-12" width="70" height="24" rx="12"/>
      <text dy="0.35em">{text}</text>
    </g>
  </g>
}
