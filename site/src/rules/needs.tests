const haul = Plan { haul_length: 20, working_space: 8, rope: 100 }

test "rope is needed for the haul, for each crossing of the working space, and for knots" {
  expect rope_needed(Rig(:direct), haul) == 20 + 8 + 3

  // A C-rig hauls on the stretcher's line, which still has to reach the anchor.
  expect rope_needed(Rig(:two), haul) == 20 + 24 + 3
  expect rope_needed(Rig(:three), haul) == 20 + 24 + 3
  expect rope_needed(Rig(:three, top: :two), haul) == 20 + 40 + 3
  expect rope_needed(Rig(:two, top: :two), haul) == 20 + 40 + 3
  expect rope_needed(Rig(:four, top: :five), haul) == 20 + 72 + 3
}

test "a redirect needs a pulley and a strand of its own" {
  redirected = Plan { ..haul, is_redirected: true }
  expect (pulleys_needed(Rig(:three), redirected), rope_needed(Rig(:three), redirected)) == (3, 55)
}

test "pulleys that meet just as the stretcher arrives aren't reset" {
  expect resets(Rig(:three), Plan { ..haul, haul_length: 8 }) == 0
  expect resets(Rig(:three), Plan { ..haul, haul_length: 16 }) == 1
  expect resets(Rig(:three), Plan { ..haul, haul_length: 17 }) == 2
}

test "the order of a stack changes its resets" {
  expect resets(Rig(:three, top: :two), haul) == 7
  expect resets(Rig(:two, top: :three), haul) == 4
}

test "a rig is stretched over the most meters that fit" (rig: Rig, plan: Plan) {
  fits = rope_needed(rig, plan) <= plan.rope
  for working_space in 1..=plan.working_space {
    needed = plan.haul_length + crossings(rig, plan) * working_space + 3
    expect (needed <= plan.rope) == (fits and working_space <= rigged_length(rig, plan))
  }
}

// Acts a haul out, a meter of rope at a time, and returns the rope that was pulled, the farthest
// that any grab traveled, and the resets. A grab moves by what's drawn from its layer, shared among
// that layer's strands. Distances count in 3,600ths of a meter, so that every share is whole.
fn act_out(rig: Rig, plan: Plan) -> (Int, Int, Int) {
  meter = 3600
  layers = [rig.top, rig.base].filter(layer => layer != :direct)
  var since_reset = List.filled(layers.size, 0), traveled = List.filled(layers.size, 0)
  var climbed = 0, pulled = 0, stops = 0
  while climbed < plan.haul_length * meter {
    if since_reset.any(run => run >= rigged_length(rig, plan) * meter) {
      since_reset.fill(0)
      stops += 1
    }

    var drawn = meter
    for i, layer in layers {
      drawn /= layer.strands
      since_reset[i] += drawn
      traveled[i] += drawn
    }

    climbed += drawn
    pulled += 1
  }

  (pulled, (traveled.max() else climbed) / meter, stops)
}

test "the rope pulled, the travel and the resets are those of a haul that's acted out" (
  plan: Plan,
) {
  rig = plan.rig
  expect (rope_pulled(rig, plan), pulley_travel(rig, plan), resets(rig, plan)) == act_out(rig, plan)
}

test "the longest haul in the least room has a reset for every meter but the last" {
  plan = Plan { haul_length: 200, working_space: 1 }
  expect act_out(Rig(:five, top: :five), plan) == (5000, 1000, 999)
  expect resets(Rig(:five, top: :five), plan) == 999
}
