const haul = Plan { haul_length: 20, working_space: 8, rope: 60 }

test "rope is needed for the haul, for each crossing of the working space, and for knots" {
  expect rope_needed(Rig(:direct), haul) == 20 + 8 + 3

  // A C-rig hauls on the stretcher's line, which still has to reach the anchor.
  expect rope_needed(Rig(:two), haul) == 20 + 24 + 3
  expect rope_needed(Rig(:three), haul) == 20 + 24 + 3
  expect rope_needed(Rig(:three, top: :two), haul) == 20 + 40 + 3
  expect rope_needed(Rig(:two, top: :two), haul) == 20 + 40 + 3
  expect rope_needed(Rig(:four, top: :five), haul) == 20 + 72 + 3
}

test "a redirect needs a pulley and a strand of its own" {
  redirected = Plan { ..haul, is_redirected: true }
  expect (pulleys_needed(Rig(:three), redirected), rope_needed(Rig(:three), redirected)) == (3, 55)
}

test "pulleys that meet just as the stretcher arrives aren't reset" {
  expect resets(Rig(:three), Plan { ..haul, haul_length: 8 }) == 0
  expect resets(Rig(:three), Plan { ..haul, haul_length: 16 }) == 1
  expect resets(Rig(:three), Plan { ..haul, haul_length: 17 }) == 2
}

test "the order of a stack changes its resets" {
  expect resets(Rig(:three, top: :two), haul) == 7
  expect resets(Rig(:two, top: :three), haul) == 4
}

test "the space that fits is the largest that does" (rig: Rig, plan: Plan) {
  fits = space_that_fits(rig, plan) else 0
  for working_space in 1..=50 {
    needed = rope_needed(rig, Plan { ..plan, working_space })
    expect (needed <= plan.rope) == (working_space <= fits)
  }
}
