import ../rules/needs { crossings, pulleys_needed }
import ../rules/plan { Plan }
import ../rules/rig { all_rigs }
import ../rules/tension { tensions }

fn layout_of(plan: Plan, closed: F64 = 0.0) -> Layout {
  lay_out(
    plan.rig,
    plan.is_redirected,
    tensions(plan.rig, plan.is_redirected, plan.lineup()),
    closed,
  )
}

test "the drawing has as many pulleys and lanes as the figures count" (plan: Plan) {
  layout = layout_of(plan)
  expect layout.wheels.map(wheel => wheel.place).sorted()
    == List.filled_by(pulleys_needed(plan.rig, plan), place => Int(place))
  expect layout.top_lane() + 1 == crossings(plan.rig, plan)
}

// The tension in the strand that has an end at this point, or 0 if none has.
fn tension_at(layout: Layout, lane: Int, x: F64) -> Share {
  layout.strands.first_where(it => it.lane == lane and (it.from == x or it.to == x))?.share else 0
}

test "each pulley that's drawn passes on its own share of the tension" (plan: Plan) {
  layout = layout_of(plan)
  for wheel in layout.wheels {
    pulled = tension_at(layout, wheel.lane + 1, wheel.x)
    expect pulled > 0
    expect tension_at(layout, wheel.lane, wheel.x) == pulled * plan.lineup()[wheel.place] / 100
  }
}

test "the forces on each grab that's drawn balance" (plan: Plan) {
  layout = layout_of(plan)
  for grab in layout.grabs {
    on_lane = layout.strands.filter(it => it.lane == grab.lane)
    downhill = on_lane.filter(it => it.to == grab.x).sum(it => it.share)
    beyond = on_lane.filter(it => it.from == grab.x).sum(it => it.share)
    through_pulleys = layout.wheels
      .filter(it => it.grab == grab)
      .sum(it => tension_at(layout, it.lane, it.x) + tension_at(layout, it.lane + 1, it.x))
    expect downhill == beyond + through_pulleys
  }
}

test "every strand has room for its label until the haul starts" (plan: Plan) {
  expect layout_of(plan).strands.all(it => it.to - it.from >= label_room)
  expect layout_of(plan, closed: 1.0).strands.all(it => it.to > it.from)
}

test "on end, each label is on its strand and clear of those beside it" (plan: Plan) {
  strands = layout_of(plan).strands
  for strand in strands {
    x = strand.label_x(true)
    expect strand.from < x < strand.to
    expect strands.all(
      other => other.lane != strand.lane + 1 or (other.label_x(true) - x).abs() > 24.0
    )
  }
}

test "the top of a stack runs three times as far as a 3:1 under it" {
  plan = Plan { rig: Rig(:three, top: :two) }
  (open, closed) = (layout_of(plan).grabs, layout_of(plan, closed: 1.0).grabs)
  expect (closed[1].x - open[1].x).is_near(3.0 * (closed[0].x - open[0].x), 1e-9)
}

test "the haulers' label doesn't cover the pulley as it closes" {
  layout = layout_of(Plan { rig: Rig(:two) }, closed: 1.0)
  held = layout.strands[layout.strands.size - 1]
  for is_upright in [false, true] { expect held.label_x(is_upright) - layout.wheels[0].x >= 50.0 }
}

// A label is 70 wide and 24 high, and what's written on a pulley is about 28 by 24. Both stay level
// when the sheet stands on end.
test "all through a stroke, no label covers another, or what's written on a pulley" {
  is_upright = each(false, true)
  plan = Plan { rig: each(all_rigs), is_redirected: each(false, true) }
  for step in 0..=300 {
    layout = layout_of(plan, closed: F64(step) / 300.0)
    labels = layout.strands.map(strand => (strand.label_x(is_upright), lane_y(strand.lane)))
    for i, label in labels {
      expect labels[..i].all(other => are_apart(label, other, is_upright, 70.0))
      expect layout.wheels.all(wheel => are_apart(label, (wheel.x, wheel.y()), is_upright, 49.0))
    }
  }
}

// Whether two things that are 24 high are clear of each other, if they'd touch at this distance
// side by side.
fn are_apart(a: (F64, F64), b: (F64, F64), is_upright: Bool, touching: F64) -> Bool {
  (along, across) = ((a.0 - b.0).abs(), (a.1 - b.1).abs())
  (sideways, upward) = if is_upright { (across, along) } else { (along, across) }
  sideways >= touching or upward >= 24.0
}
