// Lays a rig out for drawing. The stretcher is on the left and the anchor on the right, and each
// strand has a lane of its own, counted up from the stretcher's line.
import ../rules/places { Places, redirect_place }
import ../rules/rig { Arrangement, Rig }
import ../rules/tension { Share, Tensions, whole_pull }

pub const sheet_length = 700.0
pub const wheel_radius = 25.0
pub const stretcher_x = 76.0
pub const anchor_wheel_x = 552.0
pub const anchor_x = 594.0

const first_grab_x = 178.0
const uphill_haulers_x = 652.0
const downhill_haulers_x = 150.0

// From a grab to the hubs of its pulleys.
const sling_length = 62.0

// A strand needs this much room for its label to lie on it.
const label_room = 84.0

// A rope's color says which layer of the rig it belongs to.
pub type Rope = line | base | top

// `share` is the strand's tension, as a share of the haulers' pull.
pub data Strand { lane: Int, from: F64, to: F64, share: Share, rope: Rope }

// A pulley between `lane` and the one above. `place` is its place in rules/places.stet.
// `grab` is what it travels with, or none if it's on the anchor.
pub data Wheel { place: Int, lane: Int, x: F64, share: Share, rope: Rope, grab: Grab? }

pub data Grab { lane: Int, x: F64 }

// The last strand is the one that the haulers hold, at `haulers_x`.
pub data Layout {
  strands: List<Strand>,
  wheels: List<Wheel> = [],
  grabs: List<Grab> = [],
  haulers_x: F64 = uphill_haulers_x,
}

// `closed` runs from 0, when the rig is stretched out, to 1, when its pulleys meet.
pub fn lay_out(rig: Rig, is_redirected: Bool, shares: Tensions, closed: F64) -> Layout {
  rope: Rope = if rig.base.is_tied_off() { :line } else { :base }
  line = Strand { lane: 0, from: stretcher_x, to: uphill_haulers_x, share: shares.on_load(), rope }
  var layout = Layout { strands: [line] }

  (base_x, top_x) = grab_positions(rig, closed)
  places = Places(rig, is_redirected)
  layout.add_layer(rig.base, :base, base_x, shares.base, places.base_start)
  layout.add_layer(rig.top, :top, top_x, shares.top, places.top_start)
  if is_redirected { layout.add_redirect() }

  layout
}

// Where the grabs of the base and the top are. In a stack, the top's outruns the base's.
fn grab_positions(rig: Rig, closed: F64) -> (F64, F64) {
  last_x = anchor_wheel_x - wheel_radius - sling_length
  if not rig.is_stacked() {
    return (first_grab_x + (last_x - first_grab_x) * closed, last_x)
  }

  top_start = first_grab_x + sling_length + label_room + 20.0
  top_travel = (last_x - top_start) * closed
  (first_grab_x + top_travel / F64(rig.base.strands), top_start + top_travel)
}

// Ends the strand that the haulers held at `x`, and returns it.
fn Layout.end_strand(edit self, x: F64) -> Strand {
  edit last = @strands[@strands.size - 1]
  last.to = x
  last
}

// Puts a grab on the last strand, and weaves an arrangement from there.
fn Layout.add_layer(
  edit self,
  arrangement: Arrangement,
  rope: Rope,
  grab_x: F64,
  shares: [Share],
  first_place: Int,
) {
  if arrangement == :direct { return }

  hauled = @end_strand(grab_x)
  grab = Grab { lane: hauled.lane, x: grab_x }
  hub_x = grab_x + sling_length
  @grabs.push(grab)
  if arrangement.is_tied_off() {
    @strands.push(Strand { ..hauled, from: grab_x, to: anchor_x, share: 0 })
  }

  // Strands are numbered from the haulers, whose own is in the highest lane.
  top_lane = grab.lane + 2 * arrangement.traveling_pulleys()
  for number, share in reverse shares {
    lane = top_lane - number
    is_knotted = arrangement.is_tied_off() and number == shares.size - 1
    from = if lane == grab.lane { grab_x } else { hub_x }
    to = if number == 0 { uphill_haulers_x } else if is_knotted { anchor_x } else { anchor_wheel_x }
    @strands.push(Strand { lane, from, to, share, rope })
    if number == 0 { continue }

    place = first_place + number - 1
    travels = number % 2 == 1
    x = if travels { hub_x } else { anchor_wheel_x }
    @wheels.push(Wheel { place, lane, x, share, rope, grab: if travels { grab } else { none } })
  }
}

fn Layout.add_redirect(edit self) {
  turned = @end_strand(anchor_wheel_x)
  Strand { lane, share, rope, .. } = turned
  @wheels.push(Wheel { place: redirect_place, lane, x: anchor_wheel_x, share, rope, grab: none })
  @strands.push(Strand {
    lane: lane + 1,
    from: downhill_haulers_x,
    to: anchor_wheel_x,
    share: whole_pull,
    rope,
  })

  @haulers_x = downhill_haulers_x
}

pub fn Layout.top_lane(self) -> Int { @strands[@strands.size - 1].lane }

// The stretcher's line is at 0, and a pulley's hub is halfway between two lanes.
pub fn lane_y(lane: Int) -> F64 { F64(-lane) * 2.0 * wheel_radius }

pub fn Wheel.y(self) -> F64 { lane_y(@lane) - wheel_radius }

// Where a strand's label goes. Labels are wider than lanes, so when the drawing is on end, those of
// the strands that run side by side to the anchor form two rows.
pub fn Strand.label_x(self, is_upright: Bool) -> F64 {
  if is_upright and @to >= anchor_wheel_x {
    (row, row_on_anchor) = if @lane % 2 == 0 {
      (anchor_wheel_x - 48.0, anchor_x - 4.0)
    } else {
      (anchor_wheel_x - 78.0, anchor_x + 22.0)
    }

    // When a pulley closes in on a row, its labels move up their lanes, past the anchor's pulleys.
    return if @from + wheel_radius + 12.0 <= row { row } else { row_on_anchor }
  }

  // A pulley that's closing in pushes the label ahead of it.
  max((@from + min(@to, anchor_wheel_x)) / 2.0, @from + 2.0 * wheel_radius)
}
