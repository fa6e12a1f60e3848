// A haul as it's played back: a stroke, a reset, another stroke, and so on. Times are in
// milliseconds of playback, and say nothing about how long a real haul takes.
must not panic

import ../rules/needs { pulley_travel, resets, rigged_length }
import ../rules/plan { Plan }

const stroke_time = 2200
const reset_time = 900
const cycle_time = stroke_time + reset_time

// The top of a stack on a 5:1 runs five times the longest haul.
type Meters = Int where 1 <= it <= 1000

// Lengths are in meters. `travel` and `stroke` are those of the pulleys that meet first.
pub data Timeline { haul_length: Int, travel: Meters, stroke: Meters, resets: Size }
  where resets * stroke < travel <= (resets + 1) * stroke

pub fn Timeline.new(plan: Plan) -> Timeline {
  claim result.resets == resets(plan.rig, plan)
  claim if plan.rig.base != :direct { result.stroke == rigged_length(plan.rig, plan) }

  travel = pulley_travel(plan.rig, plan)

  // A direct pull has no pulleys to meet, so it's one long stroke.
  stroke = if plan.rig.base == :direct { travel } else { rigged_length(plan.rig, plan) }
  Timeline { haul_length: plan.haul_length, travel, stroke, resets: resets(plan.rig, plan) }
}

pub fn Timeline.duration(self) -> Int {
  last_stroke = @travel - @resets * @stroke
  @resets * cycle_time + (last_stroke * stroke_time).ceil_div(@stroke)
}

pub type Phase = ready | hauling | resetting | arrived

pub data Instant {
  phase: Phase,
  // A reset is counted as soon as the pulleys meet.
  resets: Int,
  // From 0 at the bottom to 1 at the top.
  climbed: F64,
  // From 0 when the rig is stretched out to 1 when its pulleys meet.
  closed: F64,
}

pub fn Timeline.at(self, elapsed: Size) -> Instant {
  // The count never passes the resets that were planned, and at the top it's just that many.
  claim 0 <= result.resets <= @resets
  claim (result.phase == :arrived) == (elapsed >= @duration())
  claim if result.phase == :arrived { result.resets == @resets }

  time = min(elapsed, @duration())
  (cycles, in_cycle) = (time / cycle_time, time % cycle_time)
  meters_left = F64(@travel - cycles * @stroke)
  meters_in = min(meters_left, F64(min(in_cycle, stroke_time) * @stroke) / F64(stroke_time))
  climbed = (F64(cycles * @stroke) + meters_in) / F64(@travel)

  if in_cycle >= stroke_time and time < @duration() {
    closed = F64(cycle_time - in_cycle) / F64(reset_time)
    return Instant { phase: :resetting, resets: cycles + 1, climbed, closed }
  }

  phase: Phase = if time == 0 { :ready } else if time == @duration() { :arrived } else { :hauling }
  Instant { phase, resets: cycles, climbed, closed: meters_in / F64(@stroke) }
}
