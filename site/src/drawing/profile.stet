// The route from the side, to one scale in both directions, so that every slope is true.
import ../rules/route { Pitches }

pub const sheet_width = 300.0
pub const sheet_height = 180.0
const margin = 22.0

// One pitch on the sheet. It starts at (x, y), where y counts down from the top.
pub data Leg { x: F64, y: F64, run: F64, rise: F64 }

pub fn Leg.top(self) -> (F64, F64) { (@x + @run, @y - @rise) }

// The numbers of pitches that are drawn shorter than this could run into each other.
pub fn Leg.has_room_for_a_number(self) -> Bool { @run.hypot(@rise) >= 12.0 }

// The route is as large as fits, in the middle of the sheet.
pub fn legs(pitches: Pitches) -> List<Leg> {
  meters = pitches.map(pitch => {
    angle = F64(pitch.slope).to_radians()
    (F64(pitch.haul_length) * angle.cos(), F64(pitch.haul_length) * angle.sin())
  })

  (across, up) = (meters.sum(it => it.0), meters.sum(it => it.1))
  scale = 1.0 / max(across / (sheet_width - 2.0 * margin), up / (sheet_height - 2.0 * margin))

  var x = (sheet_width - across * scale) / 2.0, y = (sheet_height + up * scale) / 2.0
  var drawn = List<Leg>()
  for (run, rise) in meters {
    leg = Leg { x, y, run: run * scale, rise: rise * scale }
    drawn.push(leg)
    (x, y) = leg.top()
  }

  drawn
}
