import ../rules/rig { Rig }

test "the stretcher waits while the pulleys are slid apart" {
  timeline = Timeline(Plan { rig: Rig(:three), haul_length: 20, working_space: 8 })
  expect timeline.at(0) == Instant { phase: :ready, resets: 0, climbed: 0.0, closed: 0.0 }
  expect timeline.at(1100) == Instant { phase: :hauling, resets: 0, climbed: 0.2, closed: 0.5 }
  expect timeline.at(2200) == Instant { phase: :resetting, resets: 1, climbed: 0.4, closed: 1.0 }
  expect timeline.at(2650) == Instant { phase: :resetting, resets: 1, climbed: 0.4, closed: 0.5 }
  expect timeline.at(7300) == Instant { phase: :arrived, resets: 2, climbed: 1.0, closed: 0.5 }
}

test "a haul ends at the top, after just the resets that were counted" (plan: Plan) {
  timeline = Timeline(plan)
  end = timeline.at(timeline.duration())
  expect (end.phase, end.resets, end.climbed) == (:arrived, resets(plan.rig, plan), 1.0)
  expect timeline.at(timeline.duration() - 1).climbed < 1.0
}

test "the stretcher never slips back" (plan: Plan, elapsed: u32, step: u16) {
  timeline = Timeline(plan)
  time = Int(elapsed) % timeline.duration()
  (earlier, later) = (timeline.at(time), timeline.at(time + step))
  expect earlier.climbed <= later.climbed and earlier.resets <= later.resets
  expect 0.0 <= later.closed <= 1.0
}
